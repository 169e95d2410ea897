fn phrase_of(gaps: [Int], notes: Int?) -> List<Known> {
  Call(Rhythm.from_gaps(gaps), repeats_every: notes).phrase
}

test "each gap of a phrase is the mean of those at its place, even if the last turn is cut short" {
  gaps = [140, 610, 1200, 160, 590]
  expect phrase_of(gaps, 3) == [150, 600, 1200]
  expect phrase_of(gaps, 1) == [540]
  expect phrase_of(gaps, 5) == [140, 610, 1200, 160, 590]
  expect phrase_of(gaps, none).is_empty()
}

test "a mean is rounded to the nearest millisecond" {
  expect phrase_of([100, 200, 100, 201, 101, 201], 2) == [100, 201]
  expect phrase_of([100, 200, 101], 2) == [101, 200]
}

const speeding_up = Rhythm.from_gaps([800, 640, 480, 320, 240, 160])

fn compare_gaps(gaps: [Int]) -> Comparison { compare(Rhythm.from_gaps(gaps), Call(speeding_up)) }

test "the same rhythm scores 100 at any tempo" {
  quarters = each(1, 2, 4, 5, 12)
  found = compare_gaps(speeding_up.gaps().map(gap => gap * quarters / 4))
  expect (found.score, found.slip) == (100, :clean)
}

test "an extra tap is found, and costs 8 points" {
  found = compare_gaps([800, 200, 440, 480, 320, 240, 160])
  expect (found.score, found.slip) == (92, :extra(2))
}

test "a missed tap is found, and costs 8 points" {
  found = compare_gaps([800, 640, 800, 240, 160])
  expect found.score == 92
  expect found.slip is :missed(2, _)
}

test "the first tap or the last can be the one that's missed" {
  pairs = Call(Rhythm.from_gaps([2000, 300, 900, 300, 900, 2500]))
  expect compare(Rhythm.from_gaps([300, 900, 300, 900, 2500]), pairs).slip == :missed_first
  expect compare(Rhythm.from_gaps([2000, 300, 900, 300, 900]), pairs).slip == :missed_last
}

test "other shapes aren't close, even with a slip" {
  expect compare_gaps([400, 400, 400, 400, 400, 400]).score < 50
  expect compare_gaps([160, 240, 320, 480, 640, 800]).score < 50
  expect compare_gaps([200, 600, 200, 600, 200, 600]).score < 50
}

test "the cost of a slip stops at the line between close and not" {
  expect [100, 78, 75, 70, 69, 5].map(score => less_slip_cost(score)) == [92, 70, 70, 70, 61, 0]
}

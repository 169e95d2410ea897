const speeding_up = Rhythm.from_gaps([800, 640, 480, 320, 240, 160])

fn compare_gaps(gaps: [Int]) -> Comparison { compare(Rhythm.from_gaps(gaps), Call(speeding_up)) }

test "the same rhythm scores 100 at any tempo" {
  quarters = each(1, 2, 4, 5, 12)
  found = compare_gaps(speeding_up.gaps().map(gap => gap * quarters / 4))
  expect (found.score, found.slip) == (100, :clean)
}

test "an extra tap is found, and costs 8 points" {
  found = compare_gaps([800, 200, 440, 480, 320, 240, 160])
  expect (found.score, found.slip) == (92, :extra(2))
}

test "a missed tap is found, and costs 8 points" {
  found = compare_gaps([800, 640, 800, 240, 160])
  expect found.score == 92
  expect found.slip is :missed(2, _)
}

test "the first tap or the last can be the one that's missed" {
  pairs = Call(Rhythm.from_gaps([2000, 300, 900, 300, 900, 2500]))
  expect compare(Rhythm.from_gaps([300, 900, 300, 900, 2500]), pairs).slip == :missed_first
  expect compare(Rhythm.from_gaps([2000, 300, 900, 300, 900]), pairs).slip == :missed_last
}

test "other shapes aren't close, even with a slip" {
  expect compare_gaps([400, 400, 400, 400, 400, 400]).score < 50
  expect compare_gaps([160, 240, 320, 480, 640, 800]).score < 50
  expect compare_gaps([200, 600, 200, 600, 200, 600]).score < 50
}

test "the cost of a slip stops at the line between close and not" {
  expect [100, 78, 75, 70, 69, 5].map(score => less_slip_cost(score)) == [92, 70, 70, 70, 61, 0]
}

const long_pairs = Rhythm.from_gaps(List.filled_by(15, at => [100, 900][at % 2]))

fn outcome(gaps: [Int], call: Call) -> (Int, Slip, Reading) {
  found = compare(Rhythm.from_gaps(gaps), call)
  (found.score, found.slip, found.reading)
}

test "a phrase takes six taps, and more than its own notes, once a slip is mended" {
  pairs = Call(long_pairs, repeats_every: 2)
  expect outcome([900, 100, 900, 100, 900], pairs) == (100, :clean, :repeating(1))
  expect outcome([900, 100, 900, 100], pairs) == (92, :missed(0, 0), :repeating(0))

  seven = Call(Rhythm.from_gaps([100, 900, 300, 2700, 100, 500, 1500]), repeats_every: 7)
  expect outcome([2700, 100, 500, 1500, 100, 900, 300], seven) == (100, :clean, :repeating(3))
  expect outcome([2700, 100, 500, 1500, 100, 900], seven) == (92, :missed(0, 0), :repeating(2))
  expect outcome([2700, 100, 500, 1500, 100], seven).0 < 70
}

test "the whole call is preferred to repeating, and the earliest run to a later one" {
  expect outcome(long_pairs.gaps(), Call(long_pairs, repeats_every: 2)) == (100, :clean, :whole)
  expect outcome([900, 100, 900, 100, 900], Call(long_pairs)) == (90, :clean, :part(1))
}

fn as_steady(gaps: [Int], supposed: Slip, reading: Reading) -> Int? {
  steady = Call(Rhythm.from_gaps(List.filled(20, 500)), repeats_every: 1)
  read_as(Rhythm.from_gaps(gaps), supposed, steady, reading).map(it => Int(it.score))
}

test "both score the lower of the two, and a run's 10 can take it under 70, though a slip can't" {
  // Spacing is 96, and acceleration is 76.
  expect as_steady([550, 550, 550, 450, 450, 450], :clean, :repeating(0)) == 76
  expect as_steady([550, 550, 550, 450, 450, 450], :clean, :part(0)) == 66

  // Acceleration is 86 here, with the extra tap or without it.
  expect as_steady([555, 555, 555, 475, 475, 475], :clean, :part(0)) == 76
  expect as_steady([555, 555, 30, 525, 475, 475, 475], :extra(3), :part(0)) == 70
}

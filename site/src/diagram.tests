const pattern = Rhythm.from_gaps([100, 300, 100, 300, 200])

fn draw(gaps: [Int]) -> Diagram {
  tapped = Rhythm.from_gaps(gaps)
  side_by_side(tapped, pattern, shape.compare(tapped, pattern))
}

// An extra tap is written with an x before it, a missed one with an o, and a faint note with a ~.
fn written(marks: [Mark]) -> Text {
  marks.map(mark => "{prefix(mark.role)}{mark.x.to_fixed(0)}").join(" ")
}

table prefix(role: Role) -> Str {
  :note   => ""
  :extra  => "x"
  :missed => "o"
  :faint  => "~"
}

test "the same rhythm at another tempo is drawn note over note" {
  drawn = draw([200, 600, 200, 600, 400])
  expect written(drawn.yours) == "0 10 40 50 80 100" and drawn.links.size == 6
  expect written(drawn.theirs) == "0 10 40 50 80 100"
}

test "a slip is drawn where it was made" {
  expect written(draw([200, 800, 600, 400]).yours) == "0 10 o40 50 80 100"
  expect written(draw([600, 200, 600, 400]).yours) == "o0 10 40 50 80 100"
  expect written(draw([200, 600, 200, 600]).yours) == "0 10 40 50 80 o100"
  expect written(draw([200, 300, 300, 200, 600, 400]).yours) == "0 10 x25 40 50 80 100"
}

test "a false start makes room for itself" {
  drawn = draw([1000, 100, 300, 100, 300, 200])
  expect written(drawn.yours) == "x0 50 55 70 75 90 100"
  expect written(drawn.theirs) == "50 55 70 75 90 100"
}

test "taps that stop early cover only the start of the pattern" {
  long = Rhythm.from_gaps([100, 300, 100, 300, 100, 100])
  tapped = Rhythm.from_gaps([200, 600, 200])
  drawn = side_by_side(tapped, long, shape.read_as(tapped, :clean, shape.lengths(long)))
  expect written(drawn.yours) == "0 10 40 50" and drawn.links.size == 4
}

test "every tap and note is drawn, in order and inside the picture" (
  ours: List<u8>,
  theirs: List<u8>,
) {
  (tapped, known) = (rhythm_of(ours), rhythm_of(theirs))
  drawn = side_by_side(tapped, known, shape.compare(tapped, known))
  expect drawn.yours.count(mark => mark.role != :missed) == tapped.size()
  expect drawn.theirs.size == known.size()
  for row in [drawn.yours, drawn.theirs] {
    expect row.all(mark => -0.001 <= mark.x <= 100.001)
    for i in 1..row.size { expect row[i - 1].x < row[i].x }
  }
}

fn rhythm_of(numbers: [u8]) -> Rhythm {
  gaps = numbers.map(number => 30 + Int(number) * 10) + [400, 500]
  Rhythm.from_gaps(gaps[..min(gaps.size, 39)])
}

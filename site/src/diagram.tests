const pattern = Call(Rhythm.from_gaps([100, 300, 100, 300, 200]))

fn draw(gaps: [Int]) -> Diagram {
  tapped = Rhythm.from_gaps(gaps)
  side_by_side(tapped, pattern, shape.compare(tapped, pattern))
}

// An extra tap is written with an x before it, a missed one with an o, and a faint note with a ~.
fn written(marks: [Mark]) -> Text {
  marks.map(mark => "{prefix(mark.role)}{mark.x.to_fixed(0)}").join(" ")
}

table prefix(role: Role) -> Str {
  :note   => ""
  :extra  => "x"
  :missed => "o"
  :faint  => "~"
}

test "the same rhythm at another tempo is drawn note over note" {
  drawn = draw([200, 600, 200, 600, 400])
  expect written(drawn.yours) == "0 10 40 50 80 100" and drawn.links.size == 6
  expect written(drawn.theirs) == "0 10 40 50 80 100"
}

test "a slip is drawn where it was made" {
  expect written(draw([200, 800, 600, 400]).yours) == "0 10 o40 50 80 100"
  expect written(draw([600, 200, 600, 400]).yours) == "o0 10 40 50 80 100"
  expect written(draw([200, 600, 200, 600]).yours) == "0 10 40 50 80 o100"
  expect written(draw([200, 300, 300, 200, 600, 400]).yours) == "0 10 x25 40 50 80 100"
}

test "a false start makes room for itself" {
  drawn = draw([1000, 100, 300, 100, 300, 200])
  expect written(drawn.yours) == "x0 50 55 70 75 90 100"
  expect written(drawn.theirs) == "50 55 70 75 90 100"
}

test "taps that stop early cover only the start of the pattern" {
  long = Call(Rhythm.from_gaps([100, 300, 100, 300, 100, 100]))
  tapped = Rhythm.from_gaps([200, 600, 200])
  as_tapped = shape.read_as(tapped, :clean, long, :whole) else panic("any taps can be read so")
  drawn = side_by_side(tapped, long, as_tapped)
  expect written(drawn.yours) == "0 10 40 50" and drawn.links.size == 4
}

const triplets = Call(Rhythm.from_gaps([100, 200, 700, 100]), repeats_every: 3)

test "a phrase is drawn from the note that she came in at, and as far as she tapped" {
  tapped = Rhythm.from_gaps([400, 1400, 200, 1800, 200])
  drawn = side_by_side(tapped, triplets, shape.compare(tapped, triplets))
  expect written(drawn.yours) == "0 10 45 50 o60 95 100" and drawn.links.size == 7
  expect written(drawn.theirs) == "0 10 45 50 60 95 100"
}

test "a phrase can be carried on for longer than any rhythm lasts" {
  slow = Call(Rhythm.from_gaps([260_000, 260_000, 260_000]), repeats_every: 1)
  tapped = Rhythm.from_gaps(List.filled(39, 300))
  longest = shape.read_as(tapped, :missed_last, slow, :repeating(0)) else panic("it repeats")
  drawn = side_by_side(tapped, slow, longest)
  expect drawn.theirs.size == 41 and drawn.links.size == 41
}

test "taps are drawn over the run that they matched, and the notes outside it are faint" {
  call = Call(Rhythm.from_gaps([1000, 2000, 400, 1200, 400, 800, 200, 3000, 1000]))
  tapped = Rhythm.from_gaps([200, 600, 200, 400, 100])
  drawn = side_by_side(tapped, call, shape.compare(tapped, call))
  expect written(drawn.yours) == "30 34 46 50 58 60"
  expect written(drawn.theirs) == "~0 ~10 30 34 46 50 58 60 ~90 ~100"
  expect drawn.links.map(link => link.to.to_fixed(0)).join(" ") == "30 34 46 50 58 60"

  slipped = Rhythm.from_gaps([200, 800, 400, 100])
  expect written(side_by_side(slipped, call, shape.compare(slipped, call)).yours)
    == "30 34 o46 50 58 60"
}

test "a long take is shared evenly among lines that are all at one scale" {
  tapped = Rhythm.from_gaps([100, 200, 700, 100, 200, 700, 100, 200])
  drawn = side_by_side(tapped, triplets, shape.compare(tapped, triplets)).wrapped(4)
  expect drawn.lines == 3 and drawn.yours.map(mark => mark.line) == [0, 0, 0, 1, 1, 1, 2, 2, 2]
  expect written(drawn.yours) == "0 10 30 0 10 30 0 10 30"
  expect written(drawn.theirs) == "0 10 30 0 10 30 0 10 30"
}

fn lit(from: Int) -> List<Int> {
  List.filled_by(9, note => lit_by(note, triplets, :repeating(from), 7))
}

test "as the call is played, each note lights one at its own place in the phrase" {
  expect lit(0) == [0, 1, 2, 3, 4, 5, 6, 4, 5]
  expect lit(1) == [2, 3, 4, 5, 6, 4, 5, 6, 4]
}

test "every tap and note is drawn, in order and inside the picture" (
  ours: List<u8>,
  theirs: List<u8>,
  phrase: u8?,
) {
  (tapped, known) = (rhythm_of(ours), rhythm_of(theirs))
  call = Call(known, repeats_every: phrase.map(notes => 1 + Int(notes) % (known.size() - 1)))
  found = shape.compare(tapped, call)
  drawn = side_by_side(tapped, call, found)
  expect drawn.yours.count(mark => mark.role != :missed) == tapped.size()
  meant = drawn.yours.count(mark => mark.role != :extra)
  expect drawn.theirs.size == if found.reading is :repeating(_) { meant } else { known.size() }
  expect drawn.wrapped(40) == drawn

  for shown in [drawn, drawn.wrapped(4), drawn.wrapped(12)] {
    expect (shown.yours + shown.theirs).map(it => it.role)
      == (drawn.yours + drawn.theirs).map(it => it.role)
    for row in [shown.yours, shown.theirs] {
      expect row.all(mark => -0.001 <= mark.x <= 100.001 and 0 <= mark.line < shown.lines)
      for i in 1..row.size { expect is_before(row[i - 1], row[i]) }
    }

    expect shown.links.size == drawn.links.size
    for link in shown.links {
      expect shown.yours.any(mark => mark.x == link.from and mark.line == link.line)
      expect shown.theirs.any(mark => mark.x == link.to and mark.line == link.line)
    }
  }
}

fn is_before(a: Mark, b: Mark) -> Bool {
  if a.line == b.line { a.x < b.x } else { a.line < b.line }
}

fn rhythm_of(numbers: [u8]) -> Rhythm {
  gaps = numbers.map(number => 30 + Int(number) * 10) + [400, 500]
  Rhythm.from_gaps(gaps[..min(gaps.size, 39)])
}

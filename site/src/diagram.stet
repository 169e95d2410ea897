// Where the marks go when rhythms are drawn. Each position is a percentage of the drawing's width.
import ./call { Call, Reading }
import ./fit { Known }
import ./rhythm { Rhythm, Time }
import ./shape { Comparison }
import ./slip

// A faint note is one that's only drawn to show what comes before or after the others.
pub type Role = note | extra | missed | faint
pub data Mark { x: F64, role: Role = :note, line: Int = 0 }

// A line from one of her taps to the note that it was taken for.
pub data Link { from: F64, to: F64, line: Int = 0 }

pub data Diagram { yours: List<Mark>, theirs: List<Mark>, links: List<Link>, lines: Int = 1 }

// Spreads taps over the whole width.
pub fn spread(times: [Time]) -> List<Mark> {
  first = times.first() else return []
  length = max(1, times[times.size - 1] - first)
  times.map(time => Mark { x: 100.0 * F64(time - first) / F64(length) })
}

fn spaced(gaps: [Known]) -> List<Mark> {
  List.filled_by(gaps.size + 1, at => Mark { x: 100.0 * total(gaps[..at]) / total(gaps) })
}

fn total(gaps: [Known]) -> F64 { gaps.sum(gap => F64(gap)) }

// A phrase's notes, and then the first of its next turn, so that the last gap shows.
pub fn one_turn(phrase: [Known]) -> List<Mark> {
  var marks = spaced(phrase)
  marks[phrase.size].role = :faint
  marks
}

// Draws both rhythms at one tempo, lined up in the way that earned the score.
pub fn side_by_side(tapped: Rhythm, call: Call, comparison: Comparison) -> Diagram {
  known = call.expected(comparison.reading, slip.mended_size(tapped.size(), comparison.slip))
  yours = with_slip(tapped, known, comparison)
  theirs = if comparison.reading is :part(from) {
    with_run(spaced(call.gaps), from, known.size + 1)
  } else {
    spaced(known)
  }

  (meant, matched) = (taken_for_notes(yours), taken_for_notes(theirs))
  is_note_for_note = comparison.fit.alignment == :from_start or meant.size == matched.size
  shared = if is_note_for_note { min(meant.size, matched.size) } else { 0 }
  (your_end, their_end) = if is_note_for_note {
    (meant[shared - 1].x, matched[shared - 1].x)
  } else {
    (meant[meant.size - 1].x, 100.0)
  }

  tempo = (their_end - matched[0].x) / (your_end - meant[0].x)
  lined_up = moved(yours, meant[0].x - matched[0].x / tempo, tempo)
  left = min(0.0, lined_up[0].x)
  zoom = 100.0 / (max(100.0, lined_up[lined_up.size - 1].x) - left)
  linked(moved(lined_up, left, zoom), moved(theirs, left, zoom), shared)
}

fn with_run(notes: [Mark], from: Int, size: Int) -> List<Mark> {
  List.filled_by(notes.size, at => Mark {
    x: notes[at].x,
    role: if from <= at < from + size { :note } else { :faint },
  })
}

fn taken_for_notes(marks: [Mark]) -> List<Mark> {
  marks.filter(mark => mark.role is :note | :missed)
}

// Carries a long take over several lines, all at one scale, with at most `room` of her taps on
// each.
pub fn Diagram.wrapped(self, room: Int) -> Diagram {
  lines = @yours.count(mark => mark.role != :missed).ceil_div(room)
  if lines == 1 { return self }
  meant = taken_for_notes(@yours)
  firsts = List.filled_by(lines - 1, line => (line + 1) * meant.size / lines)

  // Each row breaks at its own mark, so that no tap is parted from its note.
  your_breaks = firsts.map(at => meant[at].x)
  their_breaks = firsts.map(at => @links.get(at)?.to else meant[at].x)
  starts = [0.0] + List.filled_by(lines - 1, at => min(your_breaks[at], their_breaks[at]))
  ends = List.filled_by(lines - 1, at => max(your_breaks[at], their_breaks[at])) + [100.0]
  longest =
    List.filled_by(lines, line => ends[line] - starts[line]).max() else panic("there are lines")

  yours = broken(@yours, your_breaks, starts, 100.0 / longest)
  theirs = broken(@theirs, their_breaks, starts, 100.0 / longest)
  Diagram { ..linked(yours, theirs, @links.size), lines }
}

fn broken(marks: [Mark], breaks: [F64], starts: [F64], zoom: F64) -> List<Mark> {
  marks.map(mark => {
    line = breaks.count(x => x <= mark.x)
    Mark { ..mark, x: (mark.x - starts[line]) * zoom, line }
  })
}

// Which of the `drawn` notes lights up as this note of the pattern is played. It's one at the same
// place in the phrase, since a phrase is drawn from where she came in and for as long as she
// tapped.
pub fn lit_by(note: Int, call: Call, reading: Reading, drawn: Int) -> Int {
  :repeating(from) = reading else return note
  turn = call.phrase.size
  var at = note + (turn - from) % turn
  while at >= drawn { at -= turn }
  at
}

fn moved(marks: [Mark], origin: F64, zoom: F64) -> List<Mark> {
  marks.map(mark => Mark { ..mark, x: (mark.x - origin) * zoom })
}

fn linked(take yours: List<Mark>, take theirs: List<Mark>, shared: Int) -> Diagram {
  (meant, matched) = (taken_for_notes(yours), taken_for_notes(theirs))
  links =
    List.filled_by(shared, i => Link { from: meant[i].x, to: matched[i].x, line: meant[i].line })
  Diagram { yours, theirs, links }
}

// Her taps, with an extra one marked, or a missed one put where the pattern would have had it.
fn with_slip(tapped: Rhythm, known: [Known], comparison: Comparison) -> List<Mark> {
  var marks = spread(tapped.taps)
  expected = expected_gaps(tapped.size(), known, comparison)
  last = expected.size - 1

  match comparison.slip {
    :clean => {}
    :extra(tap) => marks[tap].role = :extra
    :missed(gap, _) => {
      share = expected[gap] / (expected[gap] + expected[gap + 1])
      marks.insert(gap + 1, missed_at(marks[gap].x + (marks[gap + 1].x - marks[gap].x) * share))
    }
    :missed_first => marks.insert(0, missed_at(-100.0 * expected[0] / expected[1..].sum()))
    :missed_last => marks.push(missed_at(100.0 + 100.0 * expected[last] / expected[..last].sum()))
  }

  marks
}

fn missed_at(x: F64) -> Mark { Mark { x, role: :missed } }

// The pattern's gap for each of hers. Past the pattern's end, its last gap goes on.
fn expected_gaps(count: Int, known: [Known], comparison: Comparison) -> List<F64> {
  List.filled_by(count, at => {
    F64(known[min(fit.source(at, count, known.size, comparison.fit.alignment), known.size - 1)])
  })
}

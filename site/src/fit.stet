// How well one list of gaps fits another. Only the proportions between gaps are ever looked at, so
// the tempo can't matter.
import ./rhythm { most_taps }

// A gap that was heard is known to lie in a range. That's a single length unless a tap was missed.
pub data Gap { least: Length, most: Length } where least <= most and most > 0
pub type Length = Int where 0 <= it <= 10_000_000

// The length of a gap in a caller's pattern.
pub type Known = Int where 1 <= it <= 10_000_000

pub type Percent = Int where 0 <= it <= 100
pub type Thousandths = Int where 0 <= it <= 1000

// Callers don't count their notes, so two rhythms of different sizes are lined up in both ways.
pub type Alignment =
  | stretched   // They cover the same call, in more notes or fewer.
  | from_start  // One of them stops early.

pub data Fit { spacing: Percent, acceleration: Percent, count: Percent, alignment: Alignment }

// No finger keeps perfect time, so two gaps may be out of balance by this many thousandths for
// nothing. That's one gap being about 8% too long beside the other.
const wobble = 20

// The points that are lost for each hundred thousandths that the average pair is off beyond that.
const strictness = 80

// The percentage that would be lost if one rhythm had none of the other's notes.
const count_cost = 75

pub fn Fit.score(self) -> Percent { (@spacing + @acceleration) * @count / 200 }

// A gap that's none could have been of any length.
pub fn best_fit(heard: [Gap?], known: [Known]) -> Fit {
  require 0 < heard.size <= most_taps and 0 < known.size <= most_taps
  claim never panics

  stretched = fit(heard, known, :stretched)
  from_start = fit(heard, known, :from_start)
  if from_start.score() > stretched.score() { from_start } else { stretched }
}

// Spacing weighs each gap against the next one. Acceleration weighs each gap in the first half of
// the call against the one that comes half a call later.
pub fn fit(heard: [Gap?], known: [Known], alignment: Alignment) -> Fit {
  require 0 < heard.size <= most_taps and 0 < known.size <= most_taps
  claim never panics

  (fewer, more) = (min(heard.size, known.size), max(heard.size, known.size))
  size = lined_up_size(heard.size, known.size, alignment)
  ours = line_up(heard, size, alignment)
  theirs = line_up(known, size, alignment)

  Fit {
    spacing: likeness(ours, theirs, 1),
    acceleration: likeness(ours, theirs, (size + 1) / 2),
    count: 100 - count_cost * (more - fewer) / more,
    alignment,
  }
}

pub fn note_for_note(heard: [Gap?], known: [Known]) -> Fit {
  require 0 < heard.size <= most_taps and heard.size == known.size
  claim never panics

  Fit {
    spacing: likeness(heard, known, 1),
    acceleration: likeness(heard, known, (heard.size + 1) / 2),
    count: 100,
    alignment: :from_start,
  }
}

pub fn lined_up_size(heard: Size, known: Size, alignment: Alignment) -> Size {
  if alignment == :stretched { max(heard, known) } else { min(heard, known) }
}

pub fn line_up<T: Copy + Owned>(gaps: [T], size: Size, alignment: Alignment) -> List<T> {
  List.filled_by(size, at => gaps[source(at, size, gaps.size, alignment)])
}

// Which of a rhythm's own gaps stands at this position, once it's been lined up to `size` gaps.
pub fn source(at: Int, size: Int, own_size: Int, alignment: Alignment) -> Int {
  require 0 <= at < size and own_size > 0
  claim 0 <= result and (alignment == :from_start or result < own_size)

  if alignment == :stretched { (2 * at + 1) * own_size / (2 * size) } else { at }
}

// How alike the two are in the balance of each pair of gaps that are `apart` places apart.
pub fn likeness(heard: [Gap?], known: [Known], apart: Int) -> Percent {
  require heard.size == known.size and 0 < apart <= heard.size <= most_taps
  claim never panics

  pairs = heard.size - apart
  total = errors(heard, known, apart).sum()
  max(0, 100 - total * strictness / (100 * max(pairs, 1)))
}

pub fn errors(heard: [Gap?], known: [Known], apart: Int) -> List<Thousandths> {
  require heard.size == known.size and 0 < apart <= heard.size
  claim never panics

  List.filled_by(heard.size - apart, at => {
    error(heard[at], heard[at + apart], balance(known[at], known[at + apart]))
  })
}

// How far the balance of two gaps is from what's expected, giving them the benefit of any doubt.
pub fn error(first: Gap?, second: Gap?, expected: Thousandths) -> Thousandths {
  (some(a), some(b)) = (first, second) else return 0
  lowest = balance(a.least, b.most)

  // Scoring spends most of its time dividing, and nearly all gaps are exact.
  highest = if a.least == a.most and b.least == b.most { lowest } else { balance(a.most, b.least) }
  max(0, max(lowest - expected, expected - highest) - wobble)
}

// The first gap's share of the two together, in thousandths.
pub fn balance(first: Length, second: Length) -> Thousandths {
  require first + second > 0

  1000 * first / (first + second)
}

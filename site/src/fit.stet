// How well one list of gaps fits another. Only the proportions between gaps are ever looked at, so
// the tempo can't matter.

// A gap that was heard is known to lie in a range. That's a single length unless a tap was missed.
pub data Gap { least: Length, most: Length } where least <= most and most > 0
pub type Length = Int where 0 <= it <= 10_000_000

pub type Percent = Int where 0 <= it <= 100

// Callers don't count their notes, so two rhythms of different sizes are lined up in both ways.
pub type Alignment =
  | stretched   // They cover the same call, in more notes or fewer.
  | from_start  // One of them stops early.

pub data Fit { spacing: Percent, acceleration: Percent, count: Percent, alignment: Alignment }

// No finger keeps perfect time, so two gaps may be out of balance by this many thousandths for
// nothing. That's one gap being about 8% too long beside the other.
const wobble = 20

// The points that are lost for each hundred thousandths that the average pair is off beyond that.
const strictness = 80

// The percentage that would be lost if one rhythm had none of the other's notes.
const count_cost = 75

pub fn Fit.score(self) -> Percent { (@spacing + @acceleration) * @count / 200 }

// A gap that's none could have been of any length.
pub fn best_fit(heard: [Gap?], known: [Length]) -> Fit {
  require heard.size > 0 and known.size > 0

  stretched = fit(heard, known, :stretched)
  from_start = fit(heard, known, :from_start)
  if from_start.score() > stretched.score() { from_start } else { stretched }
}

// Spacing weighs each gap against the next one. Acceleration weighs each gap in the first half of
// the call against the one that comes half a call later.
pub fn fit(heard: [Gap?], known: [Length], alignment: Alignment) -> Fit {
  (fewer, more) = (min(heard.size, known.size), max(heard.size, known.size))
  size = if alignment == :stretched { more } else { fewer }
  ours = List.filled_by(size, at => heard[source(at, size, heard.size, alignment)])
  theirs = List.filled_by(size, at => known[source(at, size, known.size, alignment)])

  Fit {
    spacing: likeness(ours, theirs, 1),
    acceleration: likeness(ours, theirs, (size + 1) / 2),
    count: 100 - count_cost * (more - fewer) / more,
    alignment,
  }
}

// Which of a rhythm's own gaps stands at this position, once it's been lined up to `size` gaps.
pub fn source(at: Int, size: Int, own_size: Int, alignment: Alignment) -> Int {
  require 0 <= at < size and own_size > 0

  if alignment == :stretched { (2 * at + 1) * own_size / (2 * size) } else { at }
}

// How alike the two are in the balance of each pair of gaps that are `apart` places apart.
pub fn likeness(heard: [Gap?], known: [Length], apart: Int) -> Percent {
  require heard.size == known.size and 0 < apart <= heard.size

  pairs = heard.size - apart
  errors = List.filled_by(pairs, at => {
    error(heard[at], heard[at + apart], balance(known[at], known[at + apart]))
  })

  max(0, 100 - errors.sum() * strictness / (100 * max(pairs, 1)))
}

// How far the balance of two gaps is from what's expected, giving them the benefit of any doubt.
pub fn error(first: Gap?, second: Gap?, expected: Int) -> Int {
  (some(a), some(b)) = (first, second) else return 0
  too_long = balance(a.least, b.most) - expected
  too_short = expected - balance(a.most, b.least)
  max(0, max(too_long, too_short) - wobble)
}

// The first gap's share of the two together, in thousandths.
pub fn balance(first: Length, second: Length) -> Int {
  require first + second > 0

  1000 * first / (first + second)
}

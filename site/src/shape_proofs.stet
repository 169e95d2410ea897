// The brief's rules for the shape score, proved for every rhythm and every pattern.
import ./call { Call, Reading }
import ./caller { Caller }
import ./fit_proofs { allows, allows_each, best_fit_grows, copy_fits_perfectly }
import ./rhythm { Rhythm, Time }
import ./shape { close_score, compare, read_as, slip_cost }
import ./slip { Slip, is_possible, mended, mended_gap, slots }

// Every gap in `a` is q/p times the same gap in `b`.
pub spec fn is_same_rhythm(a: Rhythm, p: Int, b: Rhythm, q: Int) -> Bool {
  p > 0 and q > 0 and a.taps.size == b.taps.size and every at in 0..a.taps.size - 1 {
    (a.taps[at + 1] - a.taps[at]) * p == (b.taps[at + 1] - b.taps[at]) * q
  }
}

// Tapping the same rhythm uniformly faster or slower leaves its shape score unchanged.
pub proof fn tempo_never_matters(a: Rhythm, p: Int, b: Rhythm, q: Int, call: Call) {
  require is_same_rhythm(a, p, b, q)
  claim compare(a, call).score == compare(b, call).score

  reading_ignores_tempo(a, p, b, q, call, compare(b, call).slip, compare(b, call).reading)
  reading_ignores_tempo(b, q, a, p, call, compare(a, call).slip, compare(a, call).reading)
}

proof fn reading_ignores_tempo(
  a: Rhythm,
  p: Int,
  b: Rhythm,
  q: Int,
  call: Call,
  supposed: Slip,
  reading: Reading,
) {
  require is_same_rhythm(a, p, b, q) and (supposed == :clean or is_possible(supposed, a.size()))
  claim if read_as(b, supposed, call, reading) is some(theirs) {
    read_as(a, supposed, call, reading) is some(ours) and ours.score >= theirs.score
  }

  (ours, theirs) = (mended(a, supposed), mended(b, supposed))
  prove every at in 0..ours.size { allows(ours[at], p, theirs[at], q) } by {
    gap_ignores_tempo(a, p, b, q, supposed, at)
  }

  best_fit_grows(ours, p, theirs, q, call.gaps)
}

proof fn gap_ignores_tempo(a: Rhythm, p: Int, b: Rhythm, q: Int, supposed: Slip, at: Int) {
  require is_same_rhythm(a, p, b, q) and (supposed == :clean or is_possible(supposed, a.size()))
  require 0 <= at < mended(a, supposed).size
  claim allows(mended_gap(a, supposed, at), p, mended_gap(b, supposed, at), q)

  if supposed is :missed(gap, slot) { prove a.gap(gap) * p == b.gap(gap) * q }
}

// `slipped` has one tap fewer than `meant`, or one more, and is otherwise the same.
pub spec fn differs_by_one_tap(slipped: Rhythm, meant: Rhythm, at: Int) -> Bool {
  (0 <= at < meant.taps.size and has_same_gaps(slipped.taps, meant.taps.without(at)))
    or (0 <= at < slipped.taps.size and has_same_gaps(meant.taps, slipped.taps.without(at)))
}

// The pad counts from a take's first tap, so a slip there moves all the other times.
spec fn has_same_gaps(a: [Time], b: [Time]) -> Bool {
  a.size == b.size and every i in 0..a.size { a[i] - a[0] == b[i] - b[0] }
}

// The score of the taps just as they are, with no slip supposed.
pub spec fn plain_score(tapped: Rhythm, call: Call) -> Int {
  call.readings().map(it => read_as(tapped, :clean, call, it)?.score else 0).max() else 0
}

// One missed or extra tap costs at most 8 points, and never takes a caller out of the close
// matches.
pub proof fn one_slip_is_forgiven(slipped: Rhythm, meant: Rhythm, at: Int, call: Call) {
  require differs_by_one_tap(slipped, meant, at)
  claim compare(slipped, call).score >= plain_score(meant, call) - 8
  claim if plain_score(meant, call) >= close_score { compare(slipped, call).score >= close_score }

  made = slip_made(slipped, meant, at)
  mending_allows_what_was_meant(slipped, meant, at)
  best_fit_grows(mended(slipped, made), 1, mended(meant, :clean), 1, call.gaps)
}

// The slip that was really made. It's among those that are tried, so the best does at least as
// well.
spec fn slip_made(slipped: Rhythm, meant: Rhythm, at: Int) -> Slip {
  require differs_by_one_tap(slipped, meant, at)

  if slipped.size() > meant.size() { return :extra(at) }
  if at == 0 { return :missed_first }
  if at == slipped.size() { return :missed_last }
  :missed(at - 1, meant.gap(at - 1) * slots / slipped.gap(at - 1))
}

proof fn mending_allows_what_was_meant(slipped: Rhythm, meant: Rhythm, at: Int) {
  require differs_by_one_tap(slipped, meant, at)

  spec made = slip_made(slipped, meant, at)
  claim is_possible(made, slipped.size())
  claim allows_each(mended(slipped, made), 1, mended(meant, :clean), 1)
}

// A caller's own rhythm scores 100 at any tempo, so the rules above aren't kept by refusing
// everyone.
pub proof fn own_rhythm_scores_100(tapped: Rhythm, p: Int, caller: Caller, q: Int) {
  require is_same_rhythm(tapped, p, caller.pattern, q)
  claim plain_score(tapped, caller.call()) == 100 and compare(tapped, caller.call()).score == 100

  copy_fits_perfectly(mended(tapped, :clean), p, caller.call().gaps, q * slots)
}

// The brief's rules for the shape score, proved for every rhythm and every call.
import ./call { Call, Reading }
import ./caller { Caller }
import ./fit { Gap }
import ./fit_proofs {
  allows, allows_each, best_fit_grows, copy_fits_note_for_note, copy_fits_perfectly,
  note_for_note_grows,
}
import ./rhythm { Rhythm, Time }
import ./shape { beats, ceiling, close_score, compare, less_slip_cost, score_as, scored }
import ./slip { Slip, is_possible, mended, mended_gap, missed_anywhere, slots }

// No reading of the taps, with any slip or none, beats the one that's given.
pub proof fn best_reading_counts(tapped: Rhythm, supposed: Slip, call: Call, reading: Reading) {
  require supposed == :clean or is_possible(supposed, tapped.size())
  claim beats(compare(tapped, call), tapped, supposed, call, reading)
}

// What these gaps score before any slip is paid for, or -1 if they can't be read in that way.
spec fn earned(heard: [Gap?], call: Call, reading: Reading) -> Int {
  require 0 < heard.size <= 40

  if scored(heard, :clean, call, reading) is some(found) { found.score } else { -1 }
}

// In every reading, allowing more lengths for the gaps, at any tempo, never lowers the score.
proof fn earned_grows(wide: [Gap?], p: Int, narrow: [Gap?], q: Int, call: Call, reading: Reading) {
  require allows_each(wide, p, narrow, q)
  claim earned(wide, call, reading) >= earned(narrow, call, reading)

  if reading == :whole {
    best_fit_grows(wide, p, narrow, q, call.gaps)
  } else if call.counts_for_score(reading, wide.size + 1) {
    note_for_note_grows(wide, p, narrow, q, call.expected(reading, wide.size + 1))
  }
}

// So the slots that the search passes over couldn't have won.
pub proof fn ceiling_holds(tapped: Rhythm, gap: Int, slot: Int, call: Call, reading: Reading) {
  require is_possible(:missed(gap, slot), tapped.size())
  claim score_as(tapped, :missed(gap, slot), call, reading)
    <= ceiling(missed_anywhere(tapped, gap), call, reading)

  earned_grows(
    missed_anywhere(tapped, gap),
    1,
    mended(tapped, :missed(gap, slot)),
    1,
    call,
    reading,
  )
}

// Every gap in `a` is q/p times the same gap in `b`.
pub spec fn is_same_rhythm(a: Rhythm, p: Int, b: Rhythm, q: Int) -> Bool {
  p > 0 and q > 0 and a.taps.size == b.taps.size and every at in 0..a.taps.size - 1 {
    (a.taps[at + 1] - a.taps[at]) * p == (b.taps[at + 1] - b.taps[at]) * q
  }
}

// Tapping the same rhythm uniformly faster or slower leaves its shape score unchanged.
pub proof fn tempo_never_matters(a: Rhythm, p: Int, b: Rhythm, q: Int, call: Call) {
  require is_same_rhythm(a, p, b, q)
  claim compare(a, call).score == compare(b, call).score

  reading_ignores_tempo(a, p, b, q, call, compare(b, call).slip, compare(b, call).reading)
  reading_ignores_tempo(b, q, a, p, call, compare(a, call).slip, compare(a, call).reading)
}

proof fn reading_ignores_tempo(
  a: Rhythm,
  p: Int,
  b: Rhythm,
  q: Int,
  call: Call,
  supposed: Slip,
  reading: Reading,
) {
  require is_same_rhythm(a, p, b, q) and (supposed == :clean or is_possible(supposed, a.size()))
  claim compare(a, call).score >= score_as(b, supposed, call, reading)

  (ours, theirs) = (mended(a, supposed), mended(b, supposed))
  prove every at in 0..ours.size { allows(ours[at], p, theirs[at], q) } by {
    gap_ignores_tempo(a, p, b, q, supposed, at)
  }

  earned_grows(ours, p, theirs, q, call, reading)
  best_reading_counts(a, supposed, call, reading)
}

proof fn gap_ignores_tempo(a: Rhythm, p: Int, b: Rhythm, q: Int, supposed: Slip, at: Int) {
  require is_same_rhythm(a, p, b, q) and (supposed == :clean or is_possible(supposed, a.size()))
  require 0 <= at < mended(a, supposed).size
  claim allows(mended_gap(a, supposed, at), p, mended_gap(b, supposed, at), q)

  if supposed is :missed(gap, slot) { prove a.gap(gap) * p == b.gap(gap) * q }
}

// `slipped` has one tap fewer than `meant`, or one more, and is otherwise the same.
pub spec fn differs_by_one_tap(slipped: Rhythm, meant: Rhythm, at: Int) -> Bool {
  (0 <= at < meant.taps.size and has_same_gaps(slipped.taps, meant.taps.without(at)))
    or (0 <= at < slipped.taps.size and has_same_gaps(meant.taps, slipped.taps.without(at)))
}

// The pad counts from a take's first tap, so a slip there moves all the other times.
spec fn has_same_gaps(a: [Time], b: [Time]) -> Bool {
  a.size == b.size and every i in 0..a.size { a[i] - a[0] == b[i] - b[0] }
}

// The score of the taps just as they are, with no slip supposed.
pub spec fn plain_score(tapped: Rhythm, call: Call, reading: Reading) -> Int {
  score_as(tapped, :clean, call, reading)
}

// In any reading, one missed or extra tap costs at most 8 points, and never takes a caller out of
// the close matches.
pub proof fn one_slip_is_forgiven(
  slipped: Rhythm,
  meant: Rhythm,
  at: Int,
  call: Call,
  reading: Reading,
) {
  require differs_by_one_tap(slipped, meant, at)
  claim compare(slipped, call).score >= plain_score(meant, call, reading) - 8
  claim if plain_score(meant, call, reading) >= close_score {
    compare(slipped, call).score >= close_score
  }

  made = slip_made(slipped, meant, at)
  mending_allows_what_was_meant(slipped, meant, at)
  earned_grows(mended(slipped, made), 1, mended(meant, :clean), 1, call, reading)
  best_reading_counts(slipped, made, call, reading)
}

// The slip that was really made. It's among those that are tried, so the best does at least as
// well.
pub spec fn slip_made(slipped: Rhythm, meant: Rhythm, at: Int) -> Slip {
  require differs_by_one_tap(slipped, meant, at)

  if slipped.size() > meant.size() { return :extra(at) }
  if at == 0 { return :missed_first }
  if at == slipped.size() { return :missed_last }
  :missed(at - 1, meant.gap(at - 1) * slots / slipped.gap(at - 1))
}

pub proof fn mending_allows_what_was_meant(slipped: Rhythm, meant: Rhythm, at: Int) {
  require differs_by_one_tap(slipped, meant, at)

  spec made = slip_made(slipped, meant, at)
  claim is_possible(made, slipped.size())
  claim allows_each(mended(slipped, made), 1, mended(meant, :clean), 1)
}

// A caller's own rhythm scores 100 at any tempo, so the rules above aren't kept by refusing
// everyone.
pub proof fn own_rhythm_scores_100(
  tapped: Rhythm,
  p: Int,
  pattern: Rhythm,
  q: Int,
  repeats_every: Int?,
) {
  require is_same_rhythm(tapped, p, pattern, q)
  require repeats_every is not some(notes) or 1 <= notes < pattern.size()

  spec call = Call(pattern, repeats_every: repeats_every)
  claim plain_score(tapped, call, :whole) == 100 and compare(tapped, call).score == 100

  copy_fits_perfectly(mended(tapped, :clean), p, call.gaps, q * slots)
  best_reading_counts(tapped, :clean, call, :whole)
}

// Reading the taps as a phrase or a run only ever adds to a score. It's never less than that of the
// whole pattern, with any slip or none.
pub proof fn whole_call_still_counts(tapped: Rhythm, supposed: Slip, caller: Caller) {
  require supposed == :clean or is_possible(supposed, tapped.size())

  spec whole = fit.best_fit(mended(tapped, supposed), Call(caller.pattern).gaps).score()
  claim compare(tapped, caller.call()).score
    >= if supposed == :clean { whole } else { less_slip_cost(whole) }

  best_reading_counts(tapped, supposed, caller.call(), :whole)
}

// Exact taps of a phrase score 100, from any of its notes and at any tempo.
pub proof fn own_phrase_scores_100(tapped: Rhythm, p: Int, call: Call, from: Int, q: Int) {
  require p > 0 and q > 0 and 0 <= from < call.phrase.size < tapped.size() and tapped.size() >= 6
  require every at in 0..tapped.size() - 1 {
    tapped.gap(at) * p == call.phrase[(from + at) % call.phrase.size] * q
  }

  claim plain_score(tapped, call, :repeating(from)) == 100 and compare(tapped, call).score == 100

  known = call.expected(:repeating(from), tapped.size())
  copy_fits_note_for_note(mended(tapped, :clean), p, known, q * slots)
  best_reading_counts(tapped, :clean, call, :repeating(from))
}

// Exact taps of six notes or more, from anywhere in a call and at any tempo, score at least 90.
pub proof fn own_run_scores_90(tapped: Rhythm, p: Int, call: Call, from: Int, q: Int) {
  require p > 0
    and q > 0
    and 6 <= tapped.size() < call.notes()
    and 0 <= from <= call.notes() - tapped.size()
  require every at in 0..tapped.size() - 1 { tapped.gap(at) * p == call.gaps[from + at] * q }
  claim plain_score(tapped, call, :part(from)) == 90 and compare(tapped, call).score >= 90

  copy_fits_note_for_note(
    mended(tapped, :clean),
    p,
    call.expected(:part(from), tapped.size()),
    q * slots,
  )
  best_reading_counts(tapped, :clean, call, :part(from))
}

// A few taps never pass for a phrase or a run, a part never passes for the whole, and only a call
// that a guide said repeats is taken to.
pub proof fn no_match_is_overstated(tapped: Rhythm, caller: Caller) {
  spec found = compare(tapped, caller.call())
  spec taps = slip.mended_size(tapped.size(), found.slip)
  claim found.reading == :whole or taps >= 6
  claim if found.reading is :repeating(_) { caller.repeats_every is some(notes) and taps > notes }
  claim if found.reading is :part(from) {
    found.score <= 90 and taps < caller.pattern.size() and 0 <= from <= caller.pattern.size() - taps
  }
}

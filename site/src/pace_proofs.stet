// The rules for pace, proved for every rhythm and every call.
import ./call { Call, Reading }
import ./fit { Alignment, Gap, Known }
import ./fit_proofs {
  allows_each, copy_fits_note_for_note, copy_fits_perfectly, fit_grows, note_for_note_grows,
}
import ./pace { as_read, can_be_in_time, difference, is_close_and_in_time, is_in_time, of_gap }
import ./rhythm { Rhythm, most_taps }
import ./shape { Comparison, is_reading_of }
import ./shape_proofs { differs_by_one_tap, mending_allows_what_was_meant, slip_made }
import ./slip { is_possible, mended, missed_anywhere, slots }

// Allowing more lengths for the gaps never puts them out of time.
proof fn in_time_grows(wide: [Gap?], narrow: [Gap?], call: Call) {
  require allows_each(wide, 1, narrow, 1)
  claim if can_be_in_time(narrow, call) { can_be_in_time(wide, call) }

  // Whichever reading was in time still is.
  reading_stays_in_time(wide, narrow, call, :whole, :stretched)
  prove every reading in call.readings() {
    not is_close_and_in_time(narrow, call, reading, :from_start)
      or is_close_and_in_time(wide, call, reading, :from_start)
  } by {
    reading_stays_in_time(wide, narrow, call, reading, :from_start)
  }
}

proof fn reading_stays_in_time(
  wide: [Gap?],
  narrow: [Gap?],
  call: Call,
  reading: Reading,
  alignment: Alignment,
) {
  require allows_each(wide, 1, narrow, 1)
  claim if is_close_and_in_time(narrow, call, reading, alignment) {
    is_close_and_in_time(wide, call, reading, alignment)
  }

  if call.counts_for_pace(reading, wide.size + 1) {
    known = call.expected(reading, wide.size + 1)
    fit_grows(wide, 1, narrow, 1, known, alignment)
    if reading != :whole { note_for_note_grows(wide, 1, narrow, 1, known) }
    difference_shrinks(wide, narrow, known, alignment)
  }
}

proof fn difference_shrinks(wide: [Gap?], narrow: [Gap?], known: [Known], alignment: Alignment) {
  require allows_each(wide, 1, narrow, 1) and 0 < known.size <= most_taps
  claim if difference(narrow, known, alignment) is none {
    difference(wide, known, alignment) is none
  }
}

// So the slots that the search passes over couldn't have been in time.
pub proof fn slot_is_no_better(tapped: Rhythm, gap: Int, slot: Int, call: Call) {
  require is_possible(:missed(gap, slot), tapped.size())
  claim if can_be_in_time(mended(tapped, :missed(gap, slot)), call) {
    can_be_in_time(missed_anywhere(tapped, gap), call)
  }

  in_time_grows(missed_anywhere(tapped, gap), mended(tapped, :missed(gap, slot)), call)
}

// A reading that's close enough to be scored is among those that can keep a caller.
pub proof fn close_reading_counts(tapped: Rhythm, call: Call, found: Comparison) {
  require is_reading_of(found, tapped, call)
  claim if found.score >= 70 and as_read(tapped, call, found) is none { is_in_time(tapped, call) }

  heard = mended(tapped, found.slip)
  if found.score >= 70 and as_read(tapped, call, found) is none {
    prove is_close_and_in_time(heard, call, found.reading, found.fit.alignment)
    prove can_be_in_time(heard, call)
  }
}

// One missed or extra tap never puts a caller off the pace.
pub proof fn one_slip_keeps_time(slipped: Rhythm, meant: Rhythm, at: Int, call: Call) {
  require differs_by_one_tap(slipped, meant, at) and can_be_in_time(mended(meant, :clean), call)
  claim is_in_time(slipped, call)

  mending_allows_what_was_meant(slipped, meant, at)
  in_time_grows(mended(slipped, slip_made(slipped, meant, at)), mended(meant, :clean), call)
}

// She tapped the whole pattern, a run of it or the phrase over and over, starting from that note,
// and each of her gaps is q/p times as long as the caller's.
pub spec fn is_own_notes(tapped: Rhythm, p: Int, call: Call, from: Int, q: Int) -> Bool {
  p > 0 and q > 0 and (is_run(tapped, p, call, from, q) or is_phrase(tapped, p, call, from, q))
}

spec fn is_run(tapped: Rhythm, p: Int, call: Call, from: Int, q: Int) -> Bool {
  0 <= from <= call.notes() - tapped.size()
    and every at in 0..tapped.size() - 1 { tapped.gap(at) * p == call.gaps[from + at] * q }
}

spec fn is_phrase(tapped: Rhythm, p: Int, call: Call, from: Int, q: Int) -> Bool {
  0 <= from < call.phrase.size and every at in 0..tapped.size() - 1 {
    tapped.gap(at) * p == call.phrase[(from + at) % call.phrase.size] * q
  }
}

// A caller's own notes are in time from half to twice its speed, however few of them there are.
pub proof fn own_notes_keep_time(tapped: Rhythm, p: Int, call: Call, from: Int, q: Int) {
  require is_own_notes(tapped, p, call, from, q) and p <= 2 * q and q <= 2 * p
  claim can_be_in_time(mended(tapped, :clean), call)

  if is_run(tapped, p, call, from, q) {
    copy_keeps_time(
      tapped,
      p,
      call,
      if tapped.size() < call.notes() { :part(from) } else { :whole },
      q,
    )
  } else {
    copy_keeps_time(tapped, p, call, :repeating(from), q)
  }
}

proof fn copy_keeps_time(tapped: Rhythm, p: Int, call: Call, reading: Reading, q: Int) {
  require 0 < p <= 2 * q and 0 < q <= 2 * p and call.counts_for_pace(reading, tapped.size())

  spec known = call.expected(reading, tapped.size())

  require known.size == tapped.size() - 1
  require every at in 0..known.size { tapped.gap(at) * p == known[at] * q }

  claim is_close_and_in_time(mended(tapped, :clean), call, reading, :from_start)

  heard = mended(tapped, :clean)
  copy_fits_perfectly(heard, p, known, q * slots)
  copy_fits_note_for_note(heard, p, known, q * slots)
  prove every at in 0..known.size { of_gap(heard[at], known[at]) is none } by {
    prove tapped.gap(at) <= 2 * known[at] and known[at] <= 2 * tapped.gap(at)
  }
}

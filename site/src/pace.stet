// Whether a caller is too fast or too slow to be the one that she kept time with.
import ./call { Call, Reading }
import ./fit { Alignment, Gap, Known }
import ./pace_proofs
import ./rhythm { Rhythm, most_taps }
import ./shape { Comparison, close_score }
import ./slip { Mendings, slots }

// How a caller differs from the taps, by more than a factor of two.
pub type Pace = faster | slower

// The best reading needn't be what she heard, since a call may have the same shape in two places
// and a slip may favor the wrong one. So any close reading that's in time keeps the caller.
pub fn mismatch(mendings: Mendings, call: Call, best: Comparison) -> Pace? {
  proved require shape.is_reading_of(best, mendings.tapped, call)
  claim never panics
  claim if is_in_time(mendings.tapped, call) { result is none }
  claim if not is_in_time(mendings.tapped, call) and best.score >= 70 { result is not none }
  claim result is none or result == as_read(mendings.tapped, call, best)

  proof pace_proofs.close_reading_counts(mendings.tapped, call, best)
  found = try as_read(mendings.tapped, call, best)
  if can_be_in_time(slip.mended(mendings.tapped, :clean), call) { return none }

  // No slot of a gap does better than all of them together, so most gaps' slots needn't be tried.
  is_worth_trying = mendings.blurred.map(gaps => can_be_in_time(gaps, call))

  for at, one in mendings.every_way {
    invariant every done in mendings.every_way[..at] { not can_be_in_time(done.gaps, call) }

    prove slip.all(mendings.tapped.size()).has(one.slip)
    if one.slip is :missed(gap, slot) and not is_worth_trying[gap] {
      proof pace_proofs.slot_is_no_better(mendings.tapped, gap, slot, call)
      continue
    }

    if can_be_in_time(one.gaps, call) { return none }
  }

  found
}

// What one reading alone says of the pace.
pub fn as_read(tapped: Rhythm, call: Call, found: Comparison) -> Pace? {
  proved require shape.is_reading_of(found, tapped, call)
  claim never panics

  heard = slip.mended(tapped, found.slip)
  difference(heard, call.expected(found.reading, heard.size + 1), found.fit.alignment)
}

pub spec fn is_in_time(tapped: Rhythm, call: Call) -> Bool {
  can_be_in_time(slip.mended(tapped, :clean), call) or any supposed in slip.all(tapped.size()) {
    can_be_in_time(slip.mended(tapped, supposed), call)
  }
}

pub fn can_be_in_time(heard: [Gap?], call: Call) -> Bool {
  require 0 < heard.size <= most_taps
  claim never panics

  // Only a whole call can have more notes than taps, or fewer, and be stretched to fit.
  is_close_and_in_time(heard, call, :whole, :stretched)
    or call.readings().any(reading => is_close_and_in_time(heard, call, reading, :from_start))
}

pub fn is_close_and_in_time(
  heard: [Gap?],
  call: Call,
  reading: Reading,
  alignment: Alignment,
) -> Bool {
  require 0 < heard.size <= most_taps
  claim never panics

  if not call.counts_for_pace(reading, heard.size + 1) { return false }
  known = call.expected(reading, heard.size + 1)
  if difference(heard, known, alignment) is not none { return false }
  found = shape.fit_as(heard, known, reading, alignment: alignment)
  shape.points(found, reading) >= close_score
}

// It goes by most of the gaps, so that one long pause can't outweigh the rest.
pub fn difference(heard: [Gap?], known: [Known], alignment: Alignment) -> Pace? {
  require 0 < heard.size <= most_taps and 0 < known.size <= most_taps
  claim never panics

  size = fit.lined_up_size(heard.size, known.size, alignment)
  (ours, theirs) = (fit.line_up(heard, size, alignment), fit.line_up(known, size, alignment))
  paces = List.filled_by(size, at => of_gap(ours[at], theirs[at]))
  if 2 * paces.count(it => it == :faster) > size { return :faster }
  if 2 * paces.count(it => it == :slower) > size { return :slower }
  none
}

// A gap that's in doubt gets the benefit of it. Half is rounded down, as the pad might round it.
pub fn of_gap(heard: Gap?, known: Known) -> Pace? {
  gap = try heard
  if gap.least > 2 * known * slots { return :faster }
  if gap.most < known / 2 * slots { return :slower }
  none
}

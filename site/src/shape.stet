// The shape score, which says how much a tapped rhythm is like a caller's.
import ./call { Call, Reading }
import ./fit { Alignment, Fit, Gap, Known, Percent }
import ./rhythm { Rhythm, most_taps }
import ./shape_proofs
import ./slip { Mendings, Slip }

// A caller whose shape score is at least this is a close match.
pub const close_score = 70

// Supposing a slip costs this much, so that a caller that fits without one comes first.
pub const slip_cost = 8

// A few notes of a call say less than all of them. Unlike a slip, this can make a caller not close.
const part_cost = 10

// The score, with the slip and the reading that earned it.
pub data Comparison { score: Percent, slip: Slip, reading: Reading, fit: Fit }

pub fn compare(tapped: Rhythm, call: Call) -> Comparison {
  claim never panics

  best_of(Mendings(tapped), call)
}

// They're tried in the order in which they're preferred, so the earlier wins a tie.
pub fn best_of(mendings: Mendings, call: Call) -> Comparison {
  claim never panics
  claim is_reading_of(result, mendings.tapped, call)
  claim every reading in call.readings() { beats(result, mendings.tapped, :clean, call, reading) }
  claim every reading in call.readings() {
    every supposed in slip.all(mendings.tapped.size()) {
      beats(result, mendings.tapped, supposed, call, reading)
    }
  }

  (tapped, readings) = (mendings.tapped, call.readings())
  var best = read_as(tapped, :clean, call, :whole) else panic("any taps can be read as a whole")
  for at, reading in readings {
    invariant is_reading_of(best, tapped, call) and best.slip == :clean
    invariant every later in readings[at..] { best.reading.order() <= later.order() }
    invariant every done in readings[..at] { beats(best, tapped, :clean, call, done) }

    found = read_as(tapped, :clean, call, reading) else continue
    if found.score > best.score { best = found }
  }

  for at, reading in readings {
    invariant best.slip == :clean
      or every later in readings[at..] { best.reading.order() <= later.order() }
    invariant every done in readings { beats(best, tapped, :clean, call, done) }
    invariant every done in readings[..at] {
      every supposed in slip.all(tapped.size()) { beats(best, tapped, supposed, call, done) }
    }

    best = best_with_slip(mendings, call, reading, best)
  }

  best
}

fn best_with_slip(
  mendings: Mendings,
  call: Call,
  reading: Reading,
  so_far: Comparison,
) -> Comparison {
  claim never panics
  claim result == so_far
    or (result.score > so_far.score
      and result.slip != :clean
      and result.reading == reading
      and is_reading_of(result, mendings.tapped, call))
  claim every supposed in slip.all(mendings.tapped.size()) {
    result.score >= score_as(mendings.tapped, supposed, call, reading)
  }

  taps = mendings.tapped.size()
  if not call.counts_for_score(reading, taps - 1) and not call.counts_for_score(reading, taps + 1) {
    return so_far
  }

  // No slot of a gap does better than all of them together, so most gaps' slots needn't be tried.
  ceilings = mendings.blurred.map(gaps => ceiling(gaps, call, reading))

  var best = so_far
  for at, one in mendings.every_way {
    invariant every done in mendings.every_way[..at] {
      best.score >= score_as(mendings.tapped, done.slip, call, reading)
    }

    prove slip.all(taps).has(one.slip)
    if one.slip is :missed(gap, slot) and ceilings[gap] <= best.score {
      proof shape_proofs.ceiling_holds(mendings.tapped, gap, slot, call, reading)
      continue
    }

    found = scored(one.gaps, one.slip, call, reading) else continue
    if found.score > best.score { best = found }
  }

  best
}

// The score of gaps that needed a slip. Every slip costs the same, so any will do.
pub fn ceiling(gaps: [Gap?], call: Call, reading: Reading) -> Percent {
  require 0 < gaps.size <= most_taps
  claim never panics

  scored(gaps, :missed_last, call, reading)?.score else 0
}

pub spec fn is_reading_of(found: Comparison, tapped: Rhythm, call: Call) -> Bool {
  (found.slip == :clean or slip.is_possible(found.slip, tapped.size()))
    and read_as(tapped, found.slip, call, found.reading) == found
}

// It's -1 if the taps can't be read in that way.
pub spec fn score_as(tapped: Rhythm, supposed: Slip, call: Call, reading: Reading) -> Int {
  if read_as(tapped, supposed, call, reading) is some(found) { found.score } else { -1 }
}

// `best` scores more than that slip and reading do, or ties with them and is no less preferred.
pub spec fn beats(
  best: Comparison,
  tapped: Rhythm,
  supposed: Slip,
  call: Call,
  reading: Reading,
) -> Bool {
  other = score_as(tapped, supposed, call, reading)
  if best.score != other { return best.score > other }
  if (best.slip == :clean) != (supposed == :clean) { return best.slip == :clean }
  best.reading.order() <= reading.order()
}

// Returns none if the taps are too few or too many for that reading.
pub fn read_as(tapped: Rhythm, supposed: Slip, call: Call, reading: Reading) -> Comparison? {
  require supposed == :clean or slip.is_possible(supposed, tapped.size())
  claim never panics

  scored(slip.mended(tapped, supposed), supposed, call, reading)
}

pub fn scored(heard: [Gap?], supposed: Slip, call: Call, reading: Reading) -> Comparison? {
  require 0 < heard.size <= most_taps
  claim never panics

  if not call.counts_for_score(reading, heard.size + 1) { return none }
  found = fit_as(heard, call.expected(reading, heard.size + 1), reading)
  earned = points(found, reading)
  score = if supposed == :clean { earned } else { less_slip_cost(earned) }
  Comparison { score, slip: supposed, reading, fit: found }
}

// A phrase or a run goes note for note. A whole call is lined up as it's told, or else in the way
// that fits best.
pub fn fit_as(
  heard: [Gap?],
  known: [Known],
  reading: Reading,
  alignment: Alignment? = none,
) -> Fit {
  require 0 < heard.size <= most_taps and 0 < known.size <= most_taps
  require reading == :whole or heard.size == known.size
  claim never panics

  if reading != :whole { return fit.note_for_note(heard, known) }
  if alignment is some(told) { fit.fit(heard, known, told) } else { fit.best_fit(heard, known) }
}

pub fn points(found: Fit, reading: Reading) -> Percent {
  match reading {
    :whole => found.score()
    :repeating(_) => min(found.spacing, found.acceleration)
    :part(_) => max(0, min(found.spacing, found.acceleration) - part_cost)
  }
}

// The cost of a slip stops short of taking a caller out of the close matches.
pub fn less_slip_cost(score: Percent) -> Percent {
  max(score - slip_cost, if score >= close_score { close_score } else { 0 })
}

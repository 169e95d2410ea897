// The shape score, which says how much a tapped rhythm is like a caller's.
import ./call { Call, Reading }
import ./fit { Fit, Gap, Percent }
import ./rhythm { Rhythm }
import ./slip { Mendings, Slip }

// A caller whose shape score is at least this is a close match.
pub const close_score = 70

// Supposing a slip costs this much, so that a caller that fits without one comes first.
pub const slip_cost = 8

// A few notes of a call say less than all of them. Unlike a slip, this can make a caller not close.
const part_cost = 10

// The score, with the slip and the reading that earned it.
pub data Comparison { score: Percent, slip: Slip, reading: Reading, fit: Fit }

pub fn compare(tapped: Rhythm, call: Call) -> Comparison { best_of(Mendings(tapped), call) }

// They're tried in the order in which they're preferred, so the earlier wins a tie.
pub fn best_of(mendings: Mendings, call: Call) -> Comparison {
  claim never panics

  tapped = mendings.tapped
  var best = read_as(tapped, :clean, call, :whole) else panic("any taps can be read as a whole")
  for reading in call.readings() {
    if read_as(tapped, :clean, call, reading) is some(found) and found.score > best.score {
      best = found
    }
  }

  for reading in call.readings() { best = best_with_slip(mendings, call, reading, best) }
  best
}

fn best_with_slip(
  mendings: Mendings,
  call: Call,
  reading: Reading,
  so_far: Comparison,
) -> Comparison {
  taps = mendings.tapped.size()
  if not call.admits(reading, taps - 1) and not call.admits(reading, taps + 1) { return so_far }

  // No slot of a gap does better than all of them together, so most gaps' slots needn't be tried.
  ceilings = mendings.blurred.map(gaps => scored(gaps, :missed_last, call, reading)?.score else 0)

  var best = so_far
  for one in mendings.every_way {
    if one.slip is :missed(gap, _) and ceilings[gap] <= best.score { continue }
    if scored(one.gaps, one.slip, call, reading) is some(found) and found.score > best.score {
      best = found
    }
  }

  best
}

// Returns none if the taps are too few or too many for that reading.
pub fn read_as(tapped: Rhythm, supposed: Slip, call: Call, reading: Reading) -> Comparison? {
  scored(slip.mended(tapped, supposed), supposed, call, reading)
}

fn scored(heard: [Gap?], supposed: Slip, call: Call, reading: Reading) -> Comparison? {
  if not call.admits(reading, heard.size + 1) { return none }
  known = call.expected(reading, heard.size + 1)
  found = if reading == :whole {
    fit.best_fit(heard, known)
  } else {
    fit.note_for_note(heard, known)
  }

  earned = points(found, reading)
  score = if supposed == :clean { earned } else { less_slip_cost(earned) }
  Comparison { score, slip: supposed, reading, fit: found }
}

fn points(found: Fit, reading: Reading) -> Percent {
  match reading {
    :whole => found.score()
    :repeating(_) => min(found.spacing, found.acceleration)
    :part(_) => max(0, min(found.spacing, found.acceleration) - part_cost)
  }
}

// The cost of a slip stops short of taking a caller out of the close matches.
pub fn less_slip_cost(score: Percent) -> Percent {
  max(score - slip_cost, if score >= close_score { close_score } else { 0 })
}

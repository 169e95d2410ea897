// The shape score, which says how much a tapped rhythm is like a caller's.
import ./call { Call, Reading }
import ./fit { Fit, Percent }
import ./rhythm { Rhythm }
import ./slip { Slip }

// A caller whose shape score is at least this is a close match.
pub const close_score = 70

// Supposing a slip costs this much, so that a caller that fits without one comes first.
pub const slip_cost = 8

// A few notes of a call say less than all of them. Unlike a slip, this can make a caller not close.
const part_cost = 10

// The score, with the slip and the reading that earned it.
pub data Comparison { score: Percent, slip: Slip, reading: Reading, fit: Fit }

// They're tried in the order in which they're preferred, so the earlier wins a tie.
pub fn compare(tapped: Rhythm, call: Call) -> Comparison {
  claim never panics

  var best = read_as(tapped, :clean, call, :whole) else panic("any taps can be read as a whole")
  for slips in [List.filled(1, Slip.clean), slip.all(tapped.size())] {
    for reading in call.readings() {
      for supposed in slips {
        found = read_as(tapped, supposed, call, reading) else continue
        if found.score > best.score { best = found }
      }
    }
  }

  best
}

// Returns none if the taps are too few or too many for that reading.
pub fn read_as(tapped: Rhythm, supposed: Slip, call: Call, reading: Reading) -> Comparison? {
  heard = slip.mended(tapped, supposed)
  if not call.admits(reading, heard.size + 1) { return none }
  known = call.expected(reading, heard.size + 1)
  found = if reading == :whole {
    fit.best_fit(heard, known)
  } else {
    fit.fit(heard, known, :from_start)
  }

  earned = points(found, reading)
  score = if supposed == :clean { earned } else { less_slip_cost(earned) }
  Comparison { score, slip: supposed, reading, fit: found }
}

fn points(found: Fit, reading: Reading) -> Percent {
  match reading {
    :whole => found.score()
    :repeating(_) => min(found.spacing, found.acceleration)
    :part(_) => max(0, min(found.spacing, found.acceleration) - part_cost)
  }
}

// The cost of a slip stops short of taking a caller out of the close matches.
pub fn less_slip_cost(score: Percent) -> Percent {
  max(score - slip_cost, if score >= close_score { close_score } else { 0 })
}

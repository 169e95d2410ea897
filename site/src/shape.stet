// The shape score, which says how much a tapped rhythm is like a caller's.
import ./fit { Fit, Known, Percent }
import ./rhythm { Rhythm }
import ./slip { Slip }

// A caller whose shape score is at least this is a close match.
pub const close_score = 70

// Supposing a slip costs this much, so that a caller that fits without one comes first.
pub const slip_cost = 8

// The score, with the reading of the taps that earned it.
pub data Comparison { score: Percent, slip: Slip, fit: Fit }

pub fn compare(tapped: Rhythm, pattern: Rhythm) -> Comparison {
  claim never panics
  claim result.slip == :clean or slip.is_possible(result.slip, tapped.size())
  claim result == read_as(tapped, result.slip, lengths(pattern))
  claim result.score >= read_as(tapped, :clean, lengths(pattern)).score
  claim every supposed in slip.all(tapped.size()) {
    result.score >= read_as(tapped, supposed, lengths(pattern)).score
  }

  known = lengths(pattern)
  var best = read_as(tapped, :clean, known)
  for supposed in slip.all(tapped.size()) {
    reading = read_as(tapped, supposed, known)
    if reading.score > best.score { best = reading }
  }

  best
}

pub fn lengths(pattern: Rhythm) -> List<Known> {
  List.filled_by(pattern.size() - 1, at => Known(pattern.gap(at)))
}

pub fn read_as(tapped: Rhythm, supposed: Slip, known: [Known]) -> Comparison {
  found = fit.best_fit(slip.mended(tapped, supposed), known)
  score = if supposed == :clean { found.score() } else { less_slip_cost(found.score()) }
  Comparison { score, slip: supposed, fit: found }
}

// The cost of a slip stops short of taking a caller out of the close matches.
pub fn less_slip_cost(score: Percent) -> Percent {
  max(score - slip_cost, if score >= close_score { close_score } else { 0 })
}

// A caller's rhythm, as taps are compared with it.
import ./fit { Known }
import ./rhythm { Rhythm, most_taps }

// The phrase is empty unless the call goes on repeating.
pub data Call { gaps: List<Known>, phrase: List<Known> }
  where 0 < gaps.size < most_taps and phrase.size <= gaps.size

pub fn Call.new(pattern: Rhythm, repeats_every: Int? = none) -> Call {
  require repeats_every is not some(notes) or 1 <= notes < pattern.size()
  claim never panics

  gaps = List.filled_by(pattern.size() - 1, at => Known(pattern.gap(at)))
  notes = repeats_every else return Call { gaps, phrase: [] }
  Call { gaps, phrase: List.filled_by(notes, place => mean(at_place(gaps, notes, place))) }
}

// The gaps that come at one place in a phrase of this many notes.
fn at_place(gaps: [Known], notes: Int, place: Int) -> List<Known> {
  require 0 <= place < notes <= gaps.size < most_taps
  claim never panics

  List.filled_by((gaps.size - 1 - place) / notes + 1, turn => gaps[turn * notes + place])
}

fn mean(gaps: [Known]) -> Known {
  require 0 < gaps.size < most_taps
  claim never panics

  // It's within half a millisecond of the true mean.
  claim 2 * (result * gaps.size - gaps.sum(gap => Int(gap))).abs() <= gaps.size

  (2 * gaps.sum(gap => Int(gap)) + gaps.size) / (2 * gaps.size)
}

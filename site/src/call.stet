// A caller's rhythm, and the ways in which taps can be read against it.
import ./fit { Known }
import ./rhythm { Rhythm, fewest_taps, most_taps }

// Fewer taps than this would fit almost any call somewhere, so they're only read as a whole one.
pub const fewest_to_place = 6

// What the taps are taken for. `from` is the note that they begin at, counting from 0.
pub type Reading =
  | whole
  | repeating(from: Int)  // The phrase, over and over.
  | part(from: Int)       // An unbroken run of the pattern's notes.

// In a tie the whole call is preferred, then repeating, then the earliest run.
pub spec fn Reading.order(self) -> Int {
  match self {
    :whole => 0
    :repeating(from) => 1 + from
    :part(from) => 1 + most_taps + from
  }
}

// The phrase is empty unless the call goes on repeating.
pub data Call { gaps: List<Known>, phrase: List<Known> }
  where 0 < gaps.size < most_taps and phrase.size <= gaps.size

pub fn Call.new(pattern: Rhythm, repeats_every: Int? = none) -> Call {
  require repeats_every is not some(notes) or 1 <= notes < pattern.size()
  claim never panics

  gaps = List.filled_by(pattern.size() - 1, at => Known(pattern.gap(at)))
  notes = repeats_every else return Call { gaps, phrase: [] }
  Call { gaps, phrase: List.filled_by(notes, place => mean(at_place(gaps, notes, place))) }
}

// The gaps that come at one place in a phrase of this many notes.
fn at_place(gaps: [Known], notes: Int, place: Int) -> List<Known> {
  require 0 <= place < notes <= gaps.size < most_taps
  claim never panics

  List.filled_by((gaps.size - 1 - place) / notes + 1, turn => gaps[turn * notes + place])
}

fn mean(gaps: [Known]) -> Known {
  require 0 < gaps.size < most_taps
  claim never panics

  // It's within half a millisecond of the true mean.
  claim 2 * (result * gaps.size - gaps.sum(gap => Int(gap))).abs() <= gaps.size

  (2 * gaps.sum(gap => Int(gap)) + gaps.size) / (2 * gaps.size)
}

pub fn Call.notes(self) -> Int { @gaps.size + 1 }

// The readings to try, in the order in which they're preferred.
pub fn Call.readings(self) -> List<Reading> {
  claim never panics
  claim every reading: Reading {
    every taps in 0..=most_taps + 1 { not @counts_for_pace(reading, taps) or result.has(reading) }
  }

  claim every later in 0..result.size {
    every earlier in 0..later { result[earlier].order() < result[later].order() }
  }

  turns = List.filled_by(@phrase.size, from => Reading.repeating(from))
  runs = List.filled_by(@gaps.size, from => Reading.part(from))
  [Reading.whole] + turns + runs
}

// Whether this many taps, once any slip has been mended, can show her pace when they're read in
// that way. The call only has to have the notes for it.
pub fn Call.counts_for_pace(self, reading: Reading, taps: Int) -> Bool {
  match reading {
    :whole => true
    :repeating(from) => taps >= fewest_taps and 0 <= from < @phrase.size
    :part(from) => fewest_taps <= taps < @notes() and 0 <= from <= @notes() - taps
  }
}

// A score also takes enough taps to tell that reading from a chance likeness.
pub fn Call.counts_for_score(self, reading: Reading, taps: Int) -> Bool {
  claim if result { @counts_for_pace(reading, taps) }

  fewest = match reading {
    :whole => return true
    :repeating(_) => max(fewest_to_place, @phrase.size + 1)
    :part(_) => fewest_to_place
  }

  taps >= fewest and @counts_for_pace(reading, taps)
}

// The gaps that the taps are compared with.
pub fn Call.expected(self, reading: Reading, taps: Int) -> List<Known> {
  require 1 < taps <= most_taps + 1 and @counts_for_pace(reading, taps)
  claim never panics

  match reading {
    :whole => @gaps
    :repeating(from) => List.filled_by(taps - 1, at => @phrase[(from + at) % @phrase.size])
    :part(from) => List.filled_by(taps - 1, at => @gaps[from + at])
  }
}

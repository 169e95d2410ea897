// A rhythm is the moments at which the notes of a call begin, whoever tapped them.
import json { Json }

pub const fewest_taps = 3
pub const most_taps = 40

// A moment in a rhythm, in milliseconds. Forty taps, twenty seconds apart, last thirteen minutes.
pub type Time = Int where 0 <= it <= 780_000

pub type Taps = List<Time>
  where fewest_taps <= it.size <= most_taps and is_in_order(it),
    "must be 3 to 40 times, each later than the last"

pub data Rhythm { taps: Taps }
pub Rhythm is Json

pub fn is_in_order(times: [Time]) -> Bool {
  claim result == every i in 1..times.size { times[i - 1] < times[i] }

  for i in 1..times.size {
    if times[i - 1] >= times[i] { return false }
  }

  true
}

// Returns none if there are too few times or too many, or if they're out of order.
pub fn Rhythm.from_times(take times: List<Time>) -> Rhythm? { Rhythm { taps: try Taps.of(times) } }

// Builds a rhythm that's written in the source, from the silences between its notes.
pub fn Rhythm.from_gaps(gaps: [Int]) -> Rhythm {
  var times: List<Time> = [0]
  for i, gap in gaps { times.push(times[i] + gap) }
  Rhythm.from_times(times) else panic("those gaps don't make a rhythm")
}

pub fn Rhythm.size(self) -> Int { @taps.size }

// The time from the tap at this position to the next.
pub fn Rhythm.gap(self, at: Int) -> Int { @taps[at + 1] - @taps[at] }

pub fn Rhythm.gaps(self) -> List<Int> { List.filled_by(@size() - 1, at => @gap(at)) }

// The time from the first tap to the one at this position.
pub fn Rhythm.time_to(self, at: Int) -> Int { @taps[at] - @taps[0] }

pub fn Rhythm.length(self) -> Int { @time_to(@size() - 1) }

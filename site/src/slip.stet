// The ways to read a tapped rhythm, if the person who tapped it may have slipped once.
import ./fit { Gap }
import ./rhythm { Rhythm, most_taps }

// Nobody knows just where in a gap a missed tap belonged, so each eighth of the gap is tried. Gaps
// are measured in eighths of a millisecond, so that nothing has to be rounded.
pub const slots = 8

pub type Slip =
  | clean
  | extra(tap: Int)              // The tap at this position wasn't a note of the call.
  | missed(gap: Int, slot: Int)  // A note in this gap wasn't tapped.
  | missed_first
  | missed_last

pub fn is_possible(slip: Slip, taps: Int) -> Bool {
  match slip {
    :clean => false
    :extra(tap) => 0 <= tap < taps
    :missed(gap, slot) => 0 <= gap < taps - 1 and 0 <= slot < slots
    :missed_first | :missed_last => true
  }
}

// Every slip that could have been made in this many taps. Where two explain the taps equally well,
// the earlier is the one that's reported.
pub fn all(taps: Int) -> List<Slip> {
  require 0 < taps <= most_taps
  claim never panics
  claim every slip: Slip { result.has(slip) == is_possible(slip, taps) }

  extras = List.filled_by(taps, tap => Slip.extra(tap))
  misses = List.filled_by((taps - 1) * slots, at => Slip.missed(at / slots, at % slots))
  slips = extras + misses + [:missed_last, :missed_first]

  // These steps show the prover where each slip is in the list.
  prove every tap in 0..taps { slips.has(:extra(tap)) } by { prove slips[tap] == :extra(tap) }
  prove every gap in 0..taps - 1 {
    every slot in 0..slots { slips.has(:missed(gap, slot)) }
  } by {
    prove slips[taps + gap * slots + slot] == :missed(gap, slot)
  }

  slips
}

// How many taps there would have been, but for the slip.
pub fn mended_size(taps: Int, slip: Slip) -> Int {
  match slip {
    :clean => taps
    :extra(_) => taps - 1
    else => taps + 1
  }
}

// The gaps that would have been tapped, but for the slip.
pub fn mended(tapped: Rhythm, slip: Slip) -> List<Gap?> {
  require slip == :clean or is_possible(slip, tapped.size())
  claim never panics
  claim 0 < result.size <= most_taps

  List.filled_by(mended_size(tapped.size(), slip) - 1, at => mended_gap(tapped, slip, at))
}

pub fn mended_gap(tapped: Rhythm, slip: Slip, at: Int) -> Gap? {
  match slip {
    :clean => exactly(tapped.gap(at))
    :extra(tap) => {
      if at + 1 == tap { return exactly(tapped.gap(at) + tapped.gap(tap)) }
      exactly(tapped.gap(if at < tap { at } else { at + 1 }))
    }
    :missed(gap, slot) => {
      if at == gap { return part_of(tapped.gap(gap), slot) }
      if at == gap + 1 { return part_of(tapped.gap(gap), slots - 1 - slot) }
      exactly(tapped.gap(if at < gap { at } else { at - 1 }))
    }
    :missed_first => if at == 0 { none } else { exactly(tapped.gap(at - 1)) }
    :missed_last => if at == tapped.size() - 1 { none } else { exactly(tapped.gap(at)) }
  }
}

pub data Mending { slip: Slip, gaps: List<Gap?> }

// A rhythm mended in every way. That's the same for all callers, so it's only done once.
pub type Mendings {
  pub readonly tapped: Rhythm,
  pub readonly every_way: List<Mending>,
  pub readonly blurred: List<List<Gap?>>,
}
  claim @every_way.map(it => it.slip) == all(@tapped.size())
  claim every one in @every_way { one.gaps == mended(@tapped, one.slip) }
  claim @blurred.size == @tapped.size() - 1
  claim every gap, gaps in @blurred { gaps == missed_anywhere(@tapped, gap) }

pub fn Mendings.new(tapped: Rhythm) -> Mendings {
  claim never panics
  claim result.tapped == tapped

  Mendings {
    tapped,
    every_way: all(tapped.size()).map(slip => Mending { slip, gaps: mended(tapped, slip) }),
    blurred: List.filled_by(tapped.size() - 1, gap => missed_anywhere(tapped, gap)),
  }
}

// The gaps if a note was missed in this one, whichever of the slots it was in.
pub fn missed_anywhere(tapped: Rhythm, gap: Int) -> List<Gap?> {
  require 0 <= gap < tapped.size() - 1
  claim never panics

  var gaps = mended(tapped, :missed(gap, 0))
  any_part = Gap { least: 0, most: tapped.gap(gap) * slots }
  gaps[gap] = any_part
  gaps[gap + 1] = any_part
  gaps
}

fn exactly(length: Int) -> Gap { Gap { least: length * slots, most: length * slots } }

// The part of a gap that comes before a moment in this slot.
fn part_of(length: Int, slot: Int) -> Gap {
  Gap { least: length * slot, most: length * (slot + 1) }
}

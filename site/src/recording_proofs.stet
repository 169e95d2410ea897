// Carries the brief's rules about tempo and about a slip back to the presses of the pad.
import ./call { Call }
import ./caller { Caller }
import ./recording { Press, Recording }
import ./rhythm { Rhythm }
import ./shape { compare }
import ./shape_proofs { differs_by_one_tap, own_phrase_scores_100, tempo_never_matters }

// The pad as it is after these presses.
pub spec fn after(pad: Recording, presses: [Press]) -> Recording {
  last = presses.last() else return pad
  pressed(after(pad, presses[..presses.size - 1]), last)
}

fn pressed(pad: Recording, now: Press) -> Recording {
  claim never panics

  var next = pad
  next.tap(now)
  next
}

// No take is under way, or she has paused for long enough to end it.
pub spec fn is_ready(pad: Recording, now: Press) -> Bool {
  pad.taps.is_empty() or now - pad.pressed_at > 20_000
}

spec fn has_gaps_up_to(presses: [Press], longest: Int) -> Bool {
  every i in 1..presses.size { 30 <= presses[i] - presses[i - 1] <= longest }
}

spec fn is_timed_as(taps: [rhythm.Time], presses: [Press]) -> Bool {
  taps.size == presses.size and every i in 0..taps.size { taps[i] == presses[i] - presses[0] }
}

// However many presses come 30 ms to twenty seconds apart, they make one take, which has the first
// forty of them as they were timed.
pub proof fn take_is_whole(pad: Recording, presses: [Press]) {
  require presses.size > 0 and has_gaps_up_to(presses, 20_000) and is_ready(pad, presses[0])
  claim is_timed_as(after(pad, presses).taps, presses[..min(presses.size, 40)])
  claim after(pad, presses).began_at == presses[0]
  claim after(pad, presses).pressed_at == presses[presses.size - 1]

  if presses.size > 1 { take_is_whole(pad, presses[..presses.size - 1]) }
}

// The same presses, uniformly faster or slower, give every call the same score.
pub proof fn tempo_never_matters_on_the_pad(
  pad: Recording,
  a: [Press],
  p: Int,
  b: [Press],
  q: Int,
  call: Call,
) {
  require 3 <= a.size <= 40 and a.size == b.size and is_ready(pad, a[0]) and is_ready(pad, b[0])
  require has_gaps_up_to(a, 20_000) and has_gaps_up_to(b, 20_000)
  require p > 0
    and q > 0
    and every i in 1..a.size { (a[i] - a[i - 1]) * p == (b[i] - b[i - 1]) * q }
  claim (after(pad, a).rhythm, after(pad, b).rhythm) is (some(ours), some(theirs))
    and compare(ours, call).score == compare(theirs, call).score

  take_is_whole(pad, a)
  take_is_whole(pad, b)
  if (after(pad, a).rhythm, after(pad, b).rhythm) is (some(ours), some(theirs)) {
    tempo_never_matters(ours, p, theirs, q, call)
  }
}

// However long she goes on, exact presses of a phrase score 100, from any note and at any tempo.
pub proof fn phrase_scores_100_on_the_pad(
  pad: Recording,
  presses: [Press],
  p: Int,
  caller: Caller,
  from: Int,
  q: Int,
) {
  require caller.repeats_every is some(notes) and 0 <= from < notes < presses.size
  require presses.size >= 6 and has_gaps_up_to(presses, 20_000) and is_ready(pad, presses[0])
  require p > 0 and q > 0 and every at in 0..presses.size - 1 {
    (presses[at + 1] - presses[at]) * p
      == caller.call().phrase[(from + at) % caller.call().phrase.size] * q
  }

  claim after(pad, presses).rhythm is some(tapped) and compare(tapped, caller.call()).score == 100

  take_is_whole(pad, presses)
  if after(pad, presses).rhythm is some(tapped) {
    own_phrase_scores_100(tapped, p, caller.call(), from, q)
  }
}

// A call whose notes are under ten seconds apart, with room for a tap fewer or a tap more.
pub spec fn is_call(meant: [Press]) -> Bool {
  4 <= meant.size <= 39 and has_gaps_up_to(meant, 9999)
}

// `slipped` is `meant` with the press at `at` left out, or added. Of two presses that are within 30
// ms of each other, the extra one is the second.
pub spec fn has_one_slip(slipped: [Press], meant: [Press], at: Int) -> Bool {
  if slipped.size < meant.size { return 0 <= at < meant.size and slipped == meant.without(at) }
  0 <= at < slipped.size
    and meant == slipped.without(at)
    and (at == 0 or slipped[at - 1] <= slipped[at])
    and (at == meant.size or slipped[at] + 30 <= slipped[at + 1])
}

// One slip of the finger is at most one slip in the rhythm that the pad makes of it.
pub proof fn pad_adds_no_slip(pad: Recording, slipped: [Press], meant: [Press], at: Int) {
  require is_call(meant) and has_one_slip(slipped, meant, at)
  require is_ready(pad, meant[0]) and is_ready(pad, slipped[0])
  claim (after(pad, slipped).rhythm, after(pad, meant).rhythm) is (some(heard), some(clean))
    and (heard.taps == clean.taps or differs_by_one_tap(heard, clean, at))

  take_is_whole(pad, meant)
  if slipped.size < meant.size {
    // A missed press joins two gaps, and the pad waits that long.
    take_is_whole(pad, slipped)
  } else if at == meant.size {
    // A press after the call is ignored, or joins the take, or starts one that's too short to
    // count.
    prove slipped[..at] == meant
  } else if at > 0 and slipped[at] - slipped[at - 1] < 30 {
    take_is_whole(pad, slipped[..at])
    second_finger_is_ignored(pad, slipped, at)
  } else if at == 0 and slipped[1] - slipped[0] > 20_000 {
    // A press long before the call may be a take of its own.
    first_press_comes_first(pad, slipped)
    take_is_whole(after(pad, slipped[..1]), meant)
  } else {
    take_is_whole(pad, slipped)
  }
}

proof fn second_finger_is_ignored(pad: Recording, presses: [Press], at: Int) {
  require 0 < at < presses.size
  require pressed(after(pad, presses[..at]), presses[at]) == after(pad, presses[..at])
  claim after(pad, presses) == after(pad, presses.without(at))

  if at < presses.size - 1 {
    second_finger_is_ignored(pad, presses[..presses.size - 1], at)
  }
}

proof fn first_press_comes_first(pad: Recording, presses: [Press]) {
  require presses.size > 0
  claim after(pad, presses) == after(after(pad, presses[..1]), presses[1..])

  if presses.size > 1 { first_press_comes_first(pad, presses[..presses.size - 1]) }
}

import random
import ./call { Call }
import ./samples
import ./shape

fn tapped_at(times: [Int]) -> Recording {
  var recording = Recording()
  for time in times { recording.tap(time) }
  recording
}

test "there's a rhythm from the third tap on" {
  expect tapped_at([7000, 7400]).rhythm is none
  expect tapped_at([7000, 7400, 7600]).rhythm == Rhythm.from_gaps([400, 200])
}

test "two fingers that land together are one tap" {
  expect tapped_at([0, 0, 400, 429, 600]).rhythm == Rhythm.from_gaps([400, 200])
}

test "a long pause starts a new take" {
  expect tapped_at([0, 400, 600, 20_601, 20_701, 21_001]).rhythm == Rhythm.from_gaps([100, 300])
  expect tapped_at([0, 400, 600, 20_600]).rhythm == Rhythm.from_gaps([400, 200, 20_000])
}

test "the pause that ends a take is over twenty seconds, whatever came before it" {
  before: List<Int> = each([0], [0, 4000, 4100], [0, 100, 6100], [0, 20_000])
  last = before[before.size - 1]
  expect tapped_at(before + [last + 20_000]).taps.size == before.size + 1
  expect tapped_at(before + [last + 20_001]).taps == [0]
}

test "a missed tap doesn't cut a slow call in two" {
  expect tapped_at([0, 4000, 12_000, 16_000]).rhythm == Rhythm.from_gaps([4000, 8000, 4000])
}

test "a tap can be missed before a call has shown that it's slow" {
  expect tapped_at([0, 5625, 6500, 7375]).rhythm == Rhythm.from_gaps([5625, 875, 875])
  expect tapped_at([0, 945, 1890, 7455]).rhythm == Rhythm.from_gaps([945, 945, 5565])
}

test "stray presses leave the last rhythm alone" {
  var recording = tapped_at([0, 400, 600, 30_000, 30_300])
  recording.finish()
  expect recording.was_too_short and recording.rhythm == Rhythm.from_gaps([400, 200])
}

test "the longest and slowest take stops at forty taps" {
  recording = tapped_at(List.filled_by(40, i => i * 20_000) + [780_100])
  expect recording.is_full() and recording.rhythm?.length() == 780_000
  expect shape.compare(
    recording.rhythm else panic("it's full"),
    Call(Rhythm.from_gaps(List.filled(39, 1)), repeats_every: each(none, some(1))),
  ).score == 100
}

test "no presses can break it, even on a clock that goes back" (steps: List<i16>) {
  var recording = Recording(), now = 0
  for step in steps {
    now += step
    recording.tap(now)
    expect recording.taps.size < 3 or recording.rhythm?.taps == recording.taps
  }
}

test "a finger that's held while others tap takes its place among them when it lifts" (seed: u64) {
  var dice = random.new(seed)
  var landed: List<Int> = [0]
  for at in 0..[3, 39, 40, 45][dice.below(4)] {
    landed.push(landed[at] + 30 + dice.below([300, 9970][dice.below(2)]))
  }

  var lifted = copy landed
  held = dice.below(landed.size)
  lifted.insert(held + dice.below(landed.size - held), lifted.remove(held))
  expect tapped_at(lifted) == tapped_at(landed)
}

test "two fingers that land together are one tap, whichever lifts first" {
  expect tapped_at([0, 429, 400, 600]).rhythm == Rhythm.from_gaps([400, 200])
}

fn score_of(presses: [Int], call: Call) -> Int {
  shape.compare(tapped_at(presses).rhythm else panic("that made no rhythm"), call).score
}

test "a sample tapped as slowly as the pad allows loses at most 8 points to any one slip" {
  for caller in samples.all {
    longest = caller.pattern.gaps().max() else panic("a pattern has gaps")
    meant = caller.pattern.taps.map(time => time * 9998 / longest)
    for at in 0..meant.size {
      var missed = copy meant
      _ = missed.remove(at)
      expect score_of(missed, Call(caller.pattern)) >= 92
      for late_by in [10, 100] {
        expect score_of((meant + [meant[at] + late_by]).sorted(), Call(caller.pattern)) >= 92
      }
    }

    // A stray press before the call or after it may be in the same take, or in one of its own.
    for away in [9000, 16_000, 20_000, 20_001] {
      expect score_of([-away] + meant, Call(caller.pattern)) >= 92
      expect score_of(meant + [meant[meant.size - 1] + away], Call(caller.pattern)) >= 92
    }
  }
}

// The proof about a slip stops at 39 presses, since after that a slip changes which ones are kept.
test "a sample's phrase, tapped for longer than a take lasts, loses at most 8 points to any one slip" {
  set_time_limit(120s)
  caller = each(samples.all.filter(it => it.repeats_every is not none))
  call = caller.call()
  var meant: List<Int> = [0]
  for at in 0..44 { meant.push(meant[at] + call.phrase[at % call.phrase.size]) }
  for at in 0..meant.size {
    var missed = copy meant
    _ = missed.remove(at)
    expect score_of(missed, call) >= 92
    expect score_of((meant + [meant[at] + 80]).sorted(), call) >= 92
  }
}

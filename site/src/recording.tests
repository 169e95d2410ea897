import ./samples
import ./shape

fn tapped_at(times: [Int]) -> Recording {
  var recording = Recording()
  for time in times { recording.tap(time) }
  recording
}

test "there's a rhythm from the third tap on" {
  expect tapped_at([7000, 7400]).rhythm is none
  expect tapped_at([7000, 7400, 7600]).rhythm == Rhythm.from_gaps([400, 200])
}

test "two fingers that land together are one tap" {
  expect tapped_at([0, 0, 400, 429, 600]).rhythm == Rhythm.from_gaps([400, 200])
}

test "a long pause starts a new take" {
  expect tapped_at([0, 400, 600, 10_601, 10_701, 11_001]).rhythm == Rhythm.from_gaps([100, 300])
  expect tapped_at([0, 400, 600, 10_600]).rhythm == Rhythm.from_gaps([400, 200, 10_000])
}

test "the pause that ends a take is three times its longest gap, from ten seconds to fifteen" {
  expect tapped_at([0, 4000, 4100]).patience() == 12_000
  expect tapped_at([0, 100, 6100]).patience() == 15_000
  expect tapped_at([0]).patience() == 10_000
}

test "a missed tap doesn't cut a slow call in two" {
  expect tapped_at([0, 4000, 12_000, 16_000]).rhythm == Rhythm.from_gaps([4000, 8000, 4000])
}

test "a tap can be missed before a call has shown that it's slow" {
  expect tapped_at([0, 5625, 6500, 7375]).rhythm == Rhythm.from_gaps([5625, 875, 875])
  expect tapped_at([0, 945, 1890, 7455]).rhythm == Rhythm.from_gaps([945, 945, 5565])
}

test "stray presses leave the last rhythm alone" {
  var recording = tapped_at([0, 400, 600, 20_000, 20_300])
  recording.finish()
  expect recording.was_too_short and recording.rhythm == Rhythm.from_gaps([400, 200])
}

test "the longest and slowest take stops at forty taps" {
  var times: List<Int> = [0, 10_000]
  for _ in 0..38 { times.push(times[times.size - 1] + 15_000) }
  recording = tapped_at(times + [580_100])
  expect recording.is_full() and recording.rhythm?.length() == 580_000
}

test "no presses can break it, even on a clock that goes back" (steps: List<i16>) {
  var recording = Recording(), now = 0
  for step in steps {
    now += step
    recording.tap(now)
    expect recording.taps.size < 3 or recording.rhythm?.taps == recording.taps
  }
}

fn score_of(presses: [Int], pattern: Rhythm) -> Int {
  shape.compare(tapped_at(presses).rhythm else panic("that made no rhythm"), pattern).score
}

test "a sample tapped as slowly as the pad allows loses at most 8 points to any one slip" {
  for caller in samples.all {
    longest = caller.pattern.gaps().max() else panic("a pattern has gaps")
    meant = caller.pattern.taps.map(time => time * 9998 / longest)
    for at in 0..meant.size {
      var missed = copy meant
      _ = missed.remove(at)
      expect score_of(missed, caller.pattern) >= 92
      for late_by in [10, 100] {
        expect score_of((meant + [meant[at] + late_by]).sorted(), caller.pattern) >= 92
      }
    }

    // A stray press before the call or after it may be in the same take, or in one of its own.
    for away in [9000, 16_000, 20_000, 20_001] {
      expect score_of([-away] + meant, caller.pattern) >= 92
      expect score_of(meant + [meant[meant.size - 1] + away], caller.pattern) >= 92
    }
  }
}

fn tapped_at(times: [Int]) -> Recording {
  var recording = Recording()
  for time in times { recording.tap(time) }
  recording
}

test "there's a rhythm from the third tap on" {
  expect tapped_at([7000, 7400]).rhythm is none
  expect tapped_at([7000, 7400, 7600]).rhythm == Rhythm.from_gaps([400, 200])
}

test "two fingers that land together are one tap" {
  expect tapped_at([0, 0, 400, 429, 600]).rhythm == Rhythm.from_gaps([400, 200])
}

test "a long pause starts a new take" {
  expect tapped_at([0, 400, 600, 5601, 5701, 6001]).rhythm == Rhythm.from_gaps([100, 300])
  expect tapped_at([0, 400, 600, 5600]).rhythm == Rhythm.from_gaps([400, 200, 5000])
}

test "a missed tap doesn't cut a slow call in two" {
  expect tapped_at([0, 4000, 12_000, 16_000]).rhythm == Rhythm.from_gaps([4000, 8000, 4000])
}

test "stray presses leave the last rhythm alone" {
  var recording = tapped_at([0, 400, 600, 20_000, 20_300])
  recording.finish()
  expect recording.was_too_short and recording.rhythm == Rhythm.from_gaps([400, 200])
}

test "the longest and slowest take stops at forty taps" {
  var times: List<Int> = [0, 5000]
  for _ in 0..38 { times.push(times[times.size - 1] + 15_000) }
  recording = tapped_at(times + [575_100])
  expect recording.is_full() and recording.rhythm?.length() == 575_000
}

test "no presses can break it, even on a clock that goes back" (steps: List<i16>) {
  var recording = Recording(), now = 0
  for step in steps {
    now += step
    recording.tap(now)
    expect recording.taps.size < 3 or recording.rhythm?.taps == recording.taps
  }
}

test "a rhythm gives back the gaps that it was made from" {
  rhythm = Rhythm.from_gaps([300, 200, 100])
  expect rhythm.taps == [0, 300, 500, 600]
  expect rhythm.gaps() == [300, 200, 100]
}

test "a rhythm's length starts at its first tap" {
  rhythm = Rhythm.from_times([1000, 1300, 2000]) else panic("it's in order")
  expect rhythm.length() == 1000 and rhythm.time_to(1) == 300
}

test "a rhythm has 3 to 40 taps, each later than the last" {
  expect Rhythm.from_times([0, 100]) is none
  expect Rhythm.from_times([0, 100, 100]) is none
  expect Rhythm.from_times([0, 200, 100]) is none
  expect Rhythm.from_times(List.filled_by(40, i => Time(i * 100))) is not none
  expect Rhythm.from_times(List.filled_by(41, i => Time(i * 100))) is none
}

import random
import ./helpers { gibbon }
import ./samples

fn call_of(gaps: [Int], repeats_every: Int? = none) -> Call {
  Call(Rhythm.from_gaps(gaps), repeats_every: repeats_every)
}

fn best(gaps: [Int], call: Call) -> Comparison { shape.compare(Rhythm.from_gaps(gaps), call) }

fn pace_of(gaps: [Int], call: Call) -> Pace? {
  found = best(gaps, call)
  expect found.score >= 70
  mismatch(Mendings(Rhythm.from_gaps(gaps)), call, found)
}

// What the best reading alone would say.
fn pace_of_best(gaps: [Int], call: Call) -> Pace? {
  as_read(Rhythm.from_gaps(gaps), call, best(gaps, call))
}

test "half and twice the speed are in time, and a millisecond beyond isn't, however long she taps" {
  frog = call_of([900, 900, 900, 900, 900], repeats_every: 1)
  size = each(5, 7, 39)
  expect [449, 450, 900, 1800, 1801].map(gap => pace_of(List.filled(size, gap), frog))
    == [some(:slower), none, none, none, some(:faster)]
}

test "twice the speed is in time even if the pad rounds every gap down" {
  odd = call_of([335, 335, 335, 335])
  expect pace_of([167, 167, 167, 167], odd) is none
    and pace_of([166, 166, 166, 166], odd) == :slower
}

test "each sample is in time from half to twice its speed, and not at 2.6 times either way" {
  for caller in samples.all {
    paces = [38, 50, 100, 200, 260].map(
      percent => pace_of(caller.pattern.gaps().map(gap => gap * percent / 100), caller.call())
    )
    expect paces == [some(:slower), none, none, none, some(:faster)]
  }
}

test "a part goes by its own notes, and not by the rest of the call" {
  call = call_of([2000, 3000, 1000, 4000, 200, 600, 200, 200, 400])
  expect pace_of([200, 600, 200, 200, 400], call) is none
  expect pace_of([1000, 3000, 1000, 1000, 2000], call) == :faster
}

test "of two runs with one shape, either may be the one that she kept time with" {
  call = call_of([1500, 1500, 1500, 1500, 1500, 100, 100, 100, 100, 100])
  expect pace_of_best(List.filled(5, 100), call) == :slower
  expect pace_of(List.filled(5, 100), call) is none and pace_of(List.filled(5, 1500), call) is none
  expect pace_of(List.filled(5, 400), call) == :slower
}

test "her own run keeps a caller that scores better as a whole call" {
  call = call_of([3000, 2500, 2080, 1730, 1440, 1200, 1000, 830, 690, 580, 480, 400, 330])
  run = call.gaps[1..].map(gap => gap / 2)
  expect best(run, call).reading == :whole and pace_of_best(run, call) == :slower
  expect pace_of(run, call) is none
}

test "so does a run that's too short to be scored as one" {
  call = call_of([1000, 800, 640, 510, 410])
  run: List<Int> = [400, 320, 255, 205]
  expect best(run, call).reading == :whole and pace_of_best(run, call) == :slower
  expect pace_of(run, call) is none
}

test "a stray tap that makes a run look like a slower whole call doesn't rule the caller out" {
  call = call_of(gibbon)
  run = gibbon[..9].map(gap => gap * 2)
  slipped = [2400] + run
  expect best(slipped, call).score >= 98 and pace_of_best(slipped, call) == :faster
  expect pace_of(run, call) is none and pace_of(slipped, call) is none
}

test "a stray tap long before the call doesn't slow her pace, or excuse it" {
  call = call_of(gibbon)
  expect pace_of([19_000] + gibbon, call) is none
  expect pace_of([19_000] + gibbon.map(gap => gap / 3), call) == :slower
}

test "a caller's own notes are in time though the pad rounds each press" (seed: u64) {
  var dice = random.new(seed)
  var gaps = List<Int>()
  for _ in 0..3 + dice.below(27) { gaps.push(61 + dice.below([5, 3000][dice.below(2)])) }
  call = call_of(gaps, repeats_every: 1 + dice.below(gaps.size))

  from = dice.below(gaps.size - 1)
  run = call.gaps[from..from + 2 + dice.below(gaps.size - 1 - from)].list()
  phrase = List.filled_by(2 + dice.below(38), at => call.phrase[(from + at) % call.phrase.size])

  // These times are in thousandths of a millisecond.
  stretch = [500, 501, 500 + dice.below(1501), 1999, 2000][dice.below(5)]
  for notes in [call.gaps, run, phrase] {
    var now = dice.below(1000), tapped = List<Int>()
    for gap in notes {
      tapped.push((now + gap * stretch) / 1000 - now / 1000)
      now += gap * stretch
    }

    rhythm = Rhythm.from_gaps(tapped)
    expect mismatch(Mendings(rhythm), call, shape.compare(rhythm, call)) is none
  }
}

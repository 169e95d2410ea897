// Slow models of the shape score and of pace, written from the README's words. They try every
// reading with every slip, and share nothing with call.stet, shape.stet or pace.stet but types.
import random
import ./call { Call, Reading }
import ./caller { Caller }
import ./fit { Alignment, Gap, Known }
import ./pace { Pace }
import ./ranking
import ./rhythm { Rhythm }
import ./shape
import ./slip { Slip }

data Try { score: Int, slip: Slip, reading: Reading }

fn phrase_of(gaps: [Known], notes: Int) -> List<Known> {
  List.filled_by(notes, place => {
    var sum = 0.0, count = 0.0
    for at in place..gaps.size by notes { (sum, count) = (sum + F64(gaps[at]), count + 1.0) }
    Known((sum / count).round().to_int() else panic("a mean is a number"))
  })
}

fn tap_for_note(heard: [Gap?], known: [Known]) -> Int {
  min(fit.likeness(heard, known, 1), fit.likeness(heard, known, (heard.size + 1) / 2))
}

fn readings_of(heard: [Gap?], gaps: [Known], repeats_every: Int?) -> List<(Reading, Int)> {
  (taps, notes) = (heard.size + 1, gaps.size + 1)
  var found: List<(Reading, Int)> = [(:whole, fit.best_fit(heard, gaps).score())]
  if repeats_every is some(n) and taps >= 6 and taps > n {
    var endless = List<Known>()
    while endless.size < n + taps { endless.extend(phrase_of(gaps, n)) }
    for from in 0..n {
      found.push((:repeating(from), tap_for_note(heard, endless[from..from + heard.size])))
    }
  }

  if taps >= 6 and taps < notes {
    for from in 0..=notes - taps {
      found.push((:part(from), tap_for_note(heard, gaps[from..from + heard.size]) - 10))
    }
  }

  found
}

table preference(reading: Reading) -> (Int, Int) {
  :whole           => (0, 0)
  :repeating(from) => (1, from)
  :part(from)      => (2, from)
}

fn best_of_all(tapped: Rhythm, gaps: [Known], repeats_every: Int?) -> Try {
  var tries = List<Try>()
  for supposed in [Slip.clean] + slip.all(tapped.size()) {
    for (reading, earned) in readings_of(slip.mended(tapped, supposed), gaps, repeats_every) {
      cost = if supposed == :clean { 0 } else if earned >= 70 { min(8, earned - 70) } else { 8 }
      tries.push(Try { score: earned - cost, slip: supposed, reading })
    }
  }

  tries.sorted_by(it => (-it.score, it.slip != :clean, preference(it.reading)))[0]
}

// A stretch of these gaps over and over, tapped more or less evenly and perhaps with a slip.
fn attempt(gaps: [Known], edit dice: random.Rng) -> Rhythm {
  size = 3 + dice.below([4, 10, 36][dice.below(3)])
  (from, unevenness) = (dice.below(gaps.size), [1, 15, 40, 150][dice.below(4)])
  var tapped = List<Int>()
  for at in from..from + size {
    tapped.push(gaps[at % gaps.size] * (100 + dice.below(unevenness)) / 100)
  }

  var times = Rhythm.from_gaps(tapped).taps[..].list()
  at = dice.below(size)
  match dice.below(3) {
    0 => _ = times.remove(at)
    1 => times.insert(at + 1, times[at] + 1 + dice.below(tapped[at] - 1))
    else => {}
  }

  Rhythm.from_times(times) else panic("that made no rhythm")
}

test "the score, the slip and the reading are those of the slow model" (seed: u64) {
  set_time_limit(120s)
  var dice = random.new(seed)

  // With few lengths to choose from, readings often tie.
  (size, lengths) = (3 + dice.below([8, 27][dice.below(2)]), [2, 3, 12][dice.below(3)])
  var gaps = List<Known>()
  for _ in 0..size { gaps.push(200 + 91 * dice.below(lengths)) }
  repeats_every = if dice.below(3) == 0 { none } else { some(1 + dice.below(size)) }
  call = Call(Rhythm.from_gaps(gaps.map(gap => Int(gap))), repeats_every: repeats_every)

  for source in [gaps, phrase_of(gaps, repeats_every else size)] {
    tapped = attempt(source, edit dice)
    shape.Comparison { score, slip, reading, .. } = shape.compare(tapped, call)
    expect Try { score, slip, reading } == best_of_all(tapped, gaps, repeats_every)
  }
}

// A way to set her gaps beside the caller's, with its score and what it says of the pace.
data Timing { reading: Reading, score: Int, pace: Pace? }

fn pace_beside(heard: [Gap?], known: [Known], alignment: Alignment) -> Pace? {
  sizes = [heard.size, known.size].sorted()
  size = sizes[if alignment == :stretched { 1 } else { 0 }]
  var long = 0, short = 0
  for at in 0..size {
    hers = heard[fit.source(at, size, heard.size, alignment)] else continue
    its = F64(known[fit.source(at, size, known.size, alignment)])
    if F64(hers.least) / 8.0 > 2.0 * its { long += 1 }
    if F64(hers.most) / 8.0 < (its / 2.0).floor() { short += 1 }
  }

  if long > size - long { :faster } else if short > size - short { :slower } else { none }
}

fn timings_of(heard: [Gap?], gaps: [Known], repeats_every: Int?) -> List<Timing> {
  var found = List<Timing>()
  for alignment in [Alignment.stretched, Alignment.from_start] {
    score = fit.fit(heard, gaps, alignment).score()
    found.push(Timing { reading: :whole, score, pace: pace_beside(heard, gaps, alignment) })
  }

  if heard.size < 2 { return found }
  if repeats_every is some(n) {
    var endless = List<Known>()
    while endless.size < n + heard.size { endless.extend(phrase_of(gaps, n)) }
    for from in 0..n {
      known = endless[from..from + heard.size]
      (score, pace) = (tap_for_note(heard, known), pace_beside(heard, known, :from_start))
      found.push(Timing { reading: :repeating(from), score, pace })
    }
  }

  if heard.size < gaps.size {
    for from in 0..=gaps.size - heard.size {
      known = gaps[from..from + heard.size]
      (score, pace) = (tap_for_note(heard, known) - 10, pace_beside(heard, known, :from_start))
      found.push(Timing { reading: :part(from), score, pace })
    }
  }

  found
}

fn pace_of_all(tapped: Rhythm, gaps: [Known], repeats_every: Int?) -> Pace? {
  for supposed in [Slip.clean] + slip.all(tapped.size()) {
    timings = timings_of(slip.mended(tapped, supposed), gaps, repeats_every)
    if timings.any(it => it.score >= 70 and it.pace is none) { return none }
  }

  pace_as_drawn(tapped, gaps, repeats_every)
}

fn pace_as_drawn(tapped: Rhythm, gaps: [Known], repeats_every: Int?) -> Pace? {
  best = best_of_all(tapped, gaps, repeats_every)
  timings_of(slip.mended(tapped, best.slip), gaps, repeats_every)
    .filter(it => it.reading == best.reading)
    .sorted_by(it => -it.score)[0].pace
}

test "a close caller's pace is that of the slow model" (seed: u64) {
  set_time_limit(120s)
  var dice = random.new(seed)

  // A call that speeds up has runs of much the same shape at different paces.
  (size, lengths) = (3 + dice.below([5, 14][dice.below(2)]), [1, 2, 12][dice.below(3)])
  var gaps = List<Known>(), scale = 4000
  speeding_up = [100, 85][dice.below(2)]
  for _ in 0..size {
    gaps.push((200 + 91 * dice.below(lengths)) * scale / 1000)
    scale = scale * speeding_up / 100
  }

  repeats_every = if dice.below(3) == 0 { none } else { some(1 + dice.below(size)) }
  pattern = Rhythm.from_gaps(gaps.map(gap => Int(gap)))
  caller = Caller { id: "a", name: "Bay owl", pattern, repeats_every }
  percent = [30, 42, 48, 100, 190, 210, 250][dice.below(7)]

  for source in [gaps, phrase_of(gaps, repeats_every else size)] {
    tapped = attempt(source.map(gap => Known(gap * percent / 100)), edit dice)
    found = ranking.compare_all(tapped, [caller], kept_time: true)[0]
    if found.shape.score < 70 { continue }
    expect found.off_pace == pace_of_all(tapped, gaps, repeats_every)
    expect found.drawn_pace == pace_as_drawn(tapped, gaps, repeats_every)
  }
}

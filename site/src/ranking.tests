import random
import ./helpers { gibbon, names, off_pace, scoring }
import ./samples
import ./verdict
import ./wording

const field: List<Candidate> = [
  scoring(69, "gecko", [:rising, :night]),
  scoring(70, "owl", [:falling, :night]),
  scoring(90, "frog", [:level, :night]),
  scoring(96, "gibbon", [:rising, :dawn]),
  scoring(90, "stranger", []),
]

fn ranks(heard: [Clue]) -> List<Int> { likely(field, heard).map(it => it.rank(field, heard)) }

test "close callers are listed best first, and those that tie share a rank" {
  expect names(likely(field, [])) == ["gibbon", "frog", "stranger", "owl"]
  expect ranks([]) == [1, 2, 2, 4]
  expect names(distant(field)) == ["gecko"]
}

test "an answer rules out those it doesn't suit, but not one whose guide left it blank" {
  expect names(likely(field, [:rising])) == ["gibbon", "stranger"]
  expect names(ruled_out(field, [:rising])) == ["frog", "owl"]
  expect ranks([:rising]) == [1, 2]
}

test "an unusual hour lowers a caller, and keeps even one that was barely close" {
  expect names(likely(field, [:night])) == ["frog", "stranger", "gibbon", "owl"]
  expect names(leaders(field, [:night])) == ["frog", "stranger"]
  expect names(likely(field, [:dusk])) == ["stranger", "gibbon", "frog", "owl"]
  expect ruled_out(field, [:dusk]).is_empty()
}

test "an empty key has no leaders" {
  expect leaders([], [:dawn]).is_empty() and likely([], []).is_empty()
}

test "a caller that's off the pace is ruled out, and those behind it move up" {
  timed = field.map(it => if it.caller.name == "gibbon" { off_pace(it, :slower) } else { it })
  expect names(ruled_out(timed, [])) == ["gibbon"]
  expect names(leaders(timed, [])) == ["frog", "stranger"]
  expect likely(timed, []).map(it => it.rank(timed, [])) == [1, 1, 3]
}

test "pace is only judged if she kept time, and only for close matches" {
  tapped = Rhythm.from_gaps(List.filled(7, 1000))
  expect compare_all(tapped, samples.all).all(it => it.off_pace is none)
  timed = compare_all(tapped, samples.all, kept_time: true)
  expect names(timed.filter(it => it.off_pace is not none))
    == ["Diard's trogon", "Red-crowned barbet"]
}

test "a whole call at over twice or under half her pace never passes without a word" (seed: u64) {
  var dice = random.new(seed)
  var gaps = List<Int>()
  for _ in 0..3 + dice.below(9) { gaps.push(100 * (3 + dice.below(12))) }
  caller = Caller { id: "a", name: "Bay owl", pattern: Rhythm.from_gaps(gaps) }
  percent = [12, 25, 49, 201, 400, 800][dice.below(6)]
  tapped = Rhythm.from_gaps(gaps.map(gap => gap * percent / 100))

  candidates = compare_all(tapped, [caller], kept_time: true)
  expect candidates[0].drawn_pace == if percent > 100 { Pace.faster } else { Pace.slower }
  found = verdict.of(likely(candidates, []), candidates, [], tapped.size(), false)
  expect not wording.headline(found.conclusion).starts_with("Probably")
}

import ./helpers { scoring, steady_caller }
import ./samples

test "a mystery's scene suits its caller, which is never the last one again" (seed: Int) {
  first = pick(samples.all[..2], none, seed) else panic("the key isn't empty")
  expect first.scene.size == 3 and first.scene.all(clue => first.caller.clues.has(clue))
  expect pick(samples.all[..2], first, seed)?.caller != first.caller
}

test "a key of one repeats itself, and an empty key has no mystery" {
  only = [steady_caller("frog", [])]
  expect pick(only, pick(only, none, 1), 2)?.caller == only[0]
  expect pick([], none, 1) is none
}

test "the outcome says where the true caller came" {
  field = [
    scoring(90, "frog", [:level]),
    scoring(90, "owl", [:falling]),
    scoring(80, "deer", []),
    scoring(41, "ape", []),
  ]
  outcomes = field.map(it => Mystery { caller: it.caller, scene: [] }.outcome(field, [:level]))
  expect outcomes == [
    "You got it!",
    "You had the rhythm, but an answer ruled it out.",
    "It's number 2 on your list.",
    "Your taps scored 41 for it, which isn't close.",
  ]
  expect Mystery { caller: field[1].caller, scene: [] }.outcome(field, [])
    == "You had it joint first."
}

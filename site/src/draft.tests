import ./helpers { steady_caller }
import ./rhythm { Rhythm }
import ./samples

fn with_notes(count: Int, name: Text) -> Draft {
  Draft {
    id: "new",
    name,
    recording: Recording(rhythm: Rhythm.from_gaps(List.filled(count - 1, 300))),
  }
}

test "a draft can be saved exactly when it has no problem" {
  (count, name) = (each(3, 4, 30, 31), each("", " \u{a0}", "Owl"))
  draft = with_notes(count, name)
  is_good = 4 <= count <= 30 and name == "Owl"
  expect (draft.finished() is not none) == is_good and (draft.problem() is none) == is_good
}

test "a caller comes back from a draft as it was, but as the guide's own" {
  for caller in samples.all {
    clues = caller.clues.sorted_by(clue => Int(clue))
    expect of(caller).finished() == Caller { ..caller, clues, is_sample: false }
  }
}

test "a lookalike has a close rhythm, and no answer but the hour rules it out" {
  var draft = with_notes(5, "Owl")
  draft.tick(:level, true)
  draft.tick(:night, true)
  others = [
    steady_caller("by day", [:level, :day]),
    steady_caller("rising", [:rising]),
    steady_caller("new", []),
    Caller { ..steady_caller("in pairs", []), pattern: Rhythm.from_gaps([100, 900, 100, 900]) },
  ]

  expect draft.lookalikes(others) == ["by day"]
  draft.tick(:level, false)
  expect draft.lookalikes(others) == ["by day", "rising"]
}

test "a draft has changed exactly when other boxes are ticked, in whatever order the key had them" (
  clues: List<Clue>,
  ticks: List<(Clue, Bool)>,
) {
  original = of(steady_caller("Owl", clues))
  var draft = copy original
  for (clue, is_ticked) in ticks { draft.tick(clue, is_ticked) }
  expect (draft == original) == Clue.all.all(clue => draft.clues.has(clue) == clues.has(clue))
  for clue in Clue.all { draft.tick(clue, clues.has(clue)) }
  expect draft == original
}

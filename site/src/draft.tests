import ./helpers { steady_caller }
import ./rhythm { Rhythm }
import ./samples

fn with_notes(count: Int, name: Text) -> Draft {
  Draft {
    id: "new",
    name,
    recording: Recording(rhythm: Rhythm.from_gaps(List.filled(count - 1, 300))),
  }
}

test "a draft can be saved exactly when it has no problem" {
  (count, name) = (each(3, 4, 30, 31), each("", " \u{a0}", "Owl"))
  draft = with_notes(count, name)
  is_good = 4 <= count <= 30 and name == "Owl"
  expect (draft.finished() is not none) == is_good and (draft.problem() is none) == is_good
}

test "a caller comes back from a draft as it was, but as the guide's own" {
  for caller in samples.all {
    clues = caller.clues.sorted_by(clue => Int(clue))
    expect of(caller).finished() == Caller { ..caller, clues, is_sample: false }
  }
}

test "a lookalike has a close rhythm, and no answer but the hour rules it out" {
  var draft = with_notes(5, "Owl")
  draft.tick(:level, true)
  draft.tick(:night, true)
  others = [
    steady_caller("by day", [:level, :day]),
    steady_caller("rising", [:rising]),
    steady_caller("new", []),
    Caller { ..steady_caller("in pairs", []), pattern: Rhythm.from_gaps([100, 900, 100, 900]) },
  ]

  expect draft.lookalikes(others) == ["by day"]
  draft.tick(:level, false)
  expect draft.lookalikes(others) == ["by day", "rising"]
}

test "a draft has changed exactly when other boxes are ticked, in whatever order the key had them" (
  clues: List<Clue>,
  ticks: List<(Clue, Bool)>,
) {
  original = of(steady_caller("Owl", clues))
  var draft = copy original
  for (clue, is_ticked) in ticks { draft.tick(clue, is_ticked) }
  expect (draft == original) == Clue.all.all(clue => draft.clues.has(clue) == clues.has(clue))
  for clue in Clue.all { draft.tick(clue, clues.has(clue)) }
  expect draft == original
}

fn repeating_every(typed: Str) -> Draft { Draft { ..with_notes(6, "Owl"), repeats_every: typed } }

test "a call may repeat in a whole number of notes that's fewer than its pattern has" {
  (typed, notes) = each(("", none), (" \u{a0}", none), ("1", some(1)), (" 5 ", some(5)))
  draft = repeating_every(typed)
  expect draft.problem() is none
  expect draft.finished() is some(caller) and caller.repeats_every == notes
}

test "any other number of notes is refused, and the call can still be heard meanwhile" {
  draft = repeating_every(each("0", "6", "-1", "2.5", "2,5", "two", "2 3", "99999999999999999999"))
  expect draft.finished() is none and draft.preview() is not none
  expect draft.problem()
    == "A pattern of 6 notes can repeat every 1 to 5. Give a whole number in that range, or leave it blank."
}

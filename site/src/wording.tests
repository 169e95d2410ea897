import ./helpers { in_part, off_pace, scoring }

const field: List<Candidate> = [
  scoring(90, "frog", [:level, :ground, :dusk, :night]),
  scoring(90, "owl", [:falling, :seesaw, :midstory, :canopy, :night]),
  scoring(40, "gibbon", [:rising]),
]

data Words { headline: Text, detail: Text, advice: Text? = none }

fn verdict_in_words(candidates: [Candidate], heard: [Clue], taps: Int) -> Words {
  found = verdict.of(ranking.likely(candidates, heard), candidates, heard, taps, false)
  Words {
    headline: headline(found.conclusion),
    detail: detail(found.conclusion),
    advice: advice(found),
  }
}

test "the verdict names everyone who ties, and a lone leader otherwise" {
  expect verdict_in_words(field, [], 6)
    == Words { headline: "2 callers tie for first", detail: "frog and owl." }
  expect verdict_in_words(field, [:dusk], 6)
    == Words { headline: "The frog leads", detail: "1 other caller fits as well." }
  expect verdict_in_words(field, [:falling], 6).headline == "Probably the owl"
}

test "the verdict is only perhaps when the one likely caller matched in part" {
  mixed = [in_part(field[0]), field[1], in_part(field[2])]
  expect verdict_in_words(mixed, [:level], 6).headline == "Perhaps the frog"
  expect verdict_in_words(mixed, [:falling], 6).headline == "Probably the owl"
  expect verdict_in_words(mixed, [:dusk], 6).headline == "The frog leads"
}

test "under six taps, a lone caller is only perhaps unless it has as many notes" {
  expect verdict_in_words(field, [:falling], 4) == Words {
    headline: "Perhaps the owl",
    detail: "It has 5 notes, and you tapped 4.",
    advice: "If the call went on, tap at least six notes.",
  }

  expect verdict_in_words(field, [:falling], each(5, 6, 7)).headline == "Probably the owl"
}

test "a lone caller that's in doubt twice over gives both reasons" {
  owl = Candidate { ..in_part(field[1]), drawn_pace: :faster }
  expect verdict_in_words([owl], [], 6).detail
    == "Your taps fit only a part of its call. Listen for the whole call. As drawn, it calls faster than you tapped."
}

test "every verdict on under six taps asks for six, unless the key is empty" {
  heard: List<Clue> = each([], [:dusk], [:falling], [:rising])
  candidates = each(field, field[2..].list())
  expect [3, 5, 6].map(taps => verdict_in_words(candidates, heard, taps).advice is not none)
    == [true, true, false]
  expect verdict_in_words([], heard, 3).advice is none
}

test "the verdict says why there's no match" {
  expect verdict_in_words(field, [:rising], 6).headline == "No caller fits all of that"
  expect verdict_in_words(field[2..], [], 6).headline == "Nothing in the key has that rhythm"
  expect verdict_in_words([], [], 6).headline == "The key is empty"
}

test "a caller that's ruled out says what it does instead, and leaves out the hour" {
  expect conflict_note(field[1], [:level, :ground, :dawn])
    == "It falls in pitch or goes up and down, and calls from partway up or from the canopy."
}

test "a caller that's off the pace says which way, beside any other reason" {
  expect conflict_note(off_pace(field[0], :faster), [:level]) == "It calls faster than you tapped."
  expect conflict_note(off_pace(field[0], :slower), [:rising])
    == "It stays on one note. It calls slower than you tapped."
}

test "a contrast says when it's only true sometimes" {
  found = Contrast { rival: "owl", clues: [:river], is_sometimes: true }
  expect contrast_note(found) == "Unlike the owl, it sometimes calls by water."
}

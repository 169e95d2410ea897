import ./helpers { scoring }

const four: List<Candidate> = [
  scoring(90, "a", [:rising, :deep, :ground]),
  scoring(90, "b", [:level, :deep, :ground]),
  scoring(90, "c", [:level, :deep, :canopy]),
  scoring(90, "d", [:level, :deep, :canopy]),
]

test "an even split is asked before a lopsided one, and what all share is never asked" {
  var answers = Answers()
  expect next_question(four, answers) == :height
  answers.skip(:height)
  expect next_question(four, answers) == :tune
  answers.skip(:tune)
  expect next_question(four, answers) is none
}

test "the front runners are separated before the long shots" {
  field = [
    scoring(98, "a", [:rising, :ground]),
    scoring(96, "b", [:rising, :canopy]),
    scoring(70, "c", [:level, :ground]),
    scoring(70, "d", [:falling, :ground]),
    scoring(70, "e", [:seesaw, :ground]),
  ]

  expect next_question(field, Answers()) == :height
}

test "a question on which two callers overlap separates them less" {
  pair = [scoring(90, "a", [:rising, :level, :dawn]), scoring(90, "b", [:level, :night])]

  // Each weighs 25. Half of a's answers about the tune count against b, and none of b's against a.
  expect separation(:tune, pair, []) == 25 * 6 * 25
  expect separation(:hour, pair, []) == 2 * 25 * 12 * 25
  expect next_question(pair, Answers()) == :hour
}

test "there's nothing to ask about one caller, or none" {
  expect next_question(four[..1], Answers()) is none
  expect next_question([], Answers()) is none
}

test "each caller is contrasted with the best of the others" {
  var answers = Answers()
  expect contrast(four[0], four, answers) == Contrast { rival: "b", clues: [:rising] }
  expect contrast(four[2], four, answers) == Contrast { rival: "a", clues: [:level] }
  answers.skip(:tune)
  expect contrast(four[2], four, answers) == Contrast { rival: "a", clues: [:level] }
  answers.give(:level)
  expect contrast(four[2], four[1..], answers) == Contrast { rival: "b", clues: [:canopy] }
  expect contrast(four[2], four[2..], answers) is none
}

test "a question is asked exactly when some answer would divide the likely callers" (
  ticked: List<List<Clue>>,
) {
  field = ticked.map(clues => scoring(80, "any", clues))
  would_divide = Clue.all.any(clue => 0 < field.count(it => it.caller.suits(clue)) < field.size)
  expect (next_question(field, Answers()) is not none) == would_divide
}

test "a difference that always holds is preferred to one that only sometimes does" {
  pair = [scoring(90, "a", [:river, :edge, :dawn]), scoring(90, "b", [:edge, :night])]
  var answers = Answers()
  expect contrast(pair[0], pair, answers) == Contrast { rival: "b", clues: [:dawn] }
  answers.give(:dawn)
  expect contrast(pair[0], pair, answers)
    == Contrast { rival: "b", clues: [:river], is_sometimes: true }
}

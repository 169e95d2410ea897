test "a new answer replaces the old one to the same question, and no other" {
  var answers = Answers()
  answers.give(:rising)
  answers.give(:dawn)
  answers.give(:falling)
  expect answers.clues == [:dawn, :falling]
}

test "a question that's skipped has no answer, and isn't open until it's forgotten" {
  var answers = Answers()
  answers.give(:rising)
  answers.skip(:tune)
  expect answers.clue_for(:tune) is none and not answers.is_open(:tune)
  answers.forget(:tune)
  expect answers.is_open(:tune)
}

test "the clock's hour is put in a part of the day" {
  parts = [4, 5, 7, 8, 16, 17, 18, 19].map(hour => clue_for_hour(hour))
  expect parts == [:night, :dawn, :dawn, :day, :day, :dusk, :dusk, :night]
}

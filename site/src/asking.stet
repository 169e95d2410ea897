// Which question to ask next, and what to listen for if the call comes again.
import ./clues { Answers, Clue, Question }
import ./ranking { Candidate }

// A caller's weight is shared among the answers that suit it. There are at most four of those, so
// twelve shares always divide evenly.
const shares = 12

// The open question that best separates the likely callers, or none if no question would.
pub fn next_question(likely: [Candidate], answers: Answers) -> Question? {
  claim (result is none) == every question in Question.all {
    not answers.is_open(question) or separation(question, likely, answers.clues) <= 0
  }

  claim if result is some(asked) {
    answers.is_open(asked) and every other in Question.all {
      not answers.is_open(other)
        or separation(other, likely, answers.clues) <= separation(asked, likely, answers.clues)
    }
  }

  // She's never asked something that all of the likely callers would answer alike.
  claim if result is some(asked) {
    any clue in asked.clues() { divides(clue, likely) }
  }

  // She's always asked something while an open question could tell two of them apart.
  claim if result is none {
    every question in Question.all {
      not answers.is_open(question) or every clue in question.clues() { not divides(clue, likely) }
    }
  }

  open = Question.all.filter(question => answers.is_open(question))
  best = try open.max_by(question => separation(question, likely, answers.clues))
  if separation(best, likely, answers.clues) > 0 { best } else { none }
}

spec fn divides(clue: Clue, likely: [Candidate]) -> Bool {
  (any one in likely { one.caller.suits(clue) })
    and (any one in likely { not one.caller.suits(clue) })
}

// How much an answer can be expected to settle. For each answer, that's how likely it is to be
// given, times the weight of the callers that it would count against.
pub fn separation(question: Question, likely: [Candidate], heard: [Clue]) -> Int {
  claim result >= 0 and (result > 0) == any clue in question.clues() { divides(clue, likely) }

  question.clues().sum(clue => support(clue, likely, heard) * opposition(clue, likely, heard))
}

fn support(clue: Clue, likely: [Candidate], heard: [Clue]) -> Int {
  claim result >= 0 and (result > 0) == any one in likely { one.caller.suits(clue) }

  likely.sum(it => if it.caller.suits(clue) {
    weight(it, heard) * share(it, clue.question)
  } else {
    0
  })
}

fn opposition(clue: Clue, likely: [Candidate], heard: [Clue]) -> Int {
  claim result >= 0 and (result > 0) == any one in likely { not one.caller.suits(clue) }

  likely.sum(it => if it.caller.suits(clue) { 0 } else { weight(it, heard) })
}

fn share(candidate: Candidate, question: Question) -> Int {
  shares / question.clues().count(clue => candidate.caller.suits(clue))
}

// Telling two front runners apart is worth much more than telling two long shots apart.
fn weight(candidate: Candidate, heard: [Clue]) -> Int { max(1, candidate.points(heard) - 65) }

// Things that are true of a caller and not of its rival, all on one question. If the two have
// another answer to that question in common, these are only true sometimes.
pub data Contrast { rival: Text, clues: List<Clue>, is_sometimes: Bool = false }

// What would tell this caller from the best of the others. It may be something that the listener
// was unsure of, since she can listen for that next time.
pub fn contrast(candidate: Candidate, likely: [Candidate], answers: Answers) -> Contrast? {
  rival = try likely.first_where(it => it.caller.id != candidate.caller.id)
  unanswered = Question.all.filter(question => answers.clue_for(question) is none)
  var found = List<Contrast>()
  for question in unanswered {
    own = candidate.caller.clues_for(question)
    clues = own.filter(clue => not rival.caller.suits(clue))
    if clues.is_empty() { continue }
    found.push(Contrast { rival: rival.caller.name, clues, is_sometimes: clues.size < own.size })
  }

  found.first_where(it => not it.is_sometimes) else found.first()
}

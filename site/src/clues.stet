// The questions that the key can ask, and the answers to them.
import json { Json }

// Where two questions are equally useful, the earlier is asked.
pub table Question | label: Str | prompt: Str {
  tune             | "Tune"     | "Did the pitch rise or fall?"
  pitch            | "Pitch"    | "How high was the voice?"
  height           | "Height"   | "How high up did it come from?"
  habitat          | "Place"    | "Where in the forest were you?"
  hour             | "Hour"     | "When did you hear it?"
}

// A clue's phrase can follow "it" or an animal's name.
pub table Clue | question: Question | label: Str        | phrase: Str {
  rising       | :tune              | "It rose"         | "rises in pitch"
  level        | :tune              | "It stayed level" | "stays on one note"
  falling      | :tune              | "It fell"         | "falls in pitch"
  seesaw       | :tune              | "Up and down"     | "goes up and down"
  deep         | :pitch             | "Deep"            | "has a deep voice"
  middling     | :pitch             | "Middling"        | "has a middling voice"
  shrill       | :pitch             | "Shrill"          | "has a shrill voice"
  ground       | :height            | "The ground"      | "calls from the ground"
  midstory     | :height            | "Partway up"      | "calls from partway up"
  canopy       | :height            | "The canopy"      | "calls from the canopy"
  river        | :habitat           | "By water"        | "calls by water"
  interior     | :habitat           | "Deep forest"     | "calls in deep forest"
  edge         | :habitat           | "Forest edge"     | "calls at the forest edge"
  dawn         | :hour              | "Dawn"            | "calls at dawn"
  day          | :hour              | "Daytime"         | "calls by day"
  dusk         | :hour              | "Dusk"            | "calls at dusk"
  night        | :hour              | "Night"           | "calls at night"
}

pub Clue is Json

pub fn Question.clues(self) -> List<Clue> { Clue.all.filter(clue => clue.question == self) }

// Borneo is on the equator, so the sun rises and sets at about six all year.
pub table clue_for_hour(hour: Int) -> Clue {
  5..=7   => :dawn
  8..=16  => :day
  17..=18 => :dusk
  else    => :night
}

// What the listener has said so far.
pub type Answers {
  pub readonly clues: List<Clue> = [],
  pub readonly unsure: List<Question> = [],
  // Whether she tapped at the call's own speed. She's never asked this.
  pub kept_time: Bool = false,
}
  // No question has two answers.
  claim every a in @clues {
    every b in @clues { a == b or a.question != b.question }
  }

pub fn Answers.new() -> Answers { Answers {} }

pub fn Answers.clue_for(self, question: Question) -> Clue? {
  @clues.first_where(clue => clue.question == question)
}

// Whether the listener has yet to answer this question, or to say that she can't.
pub fn Answers.is_open(self, question: Question) -> Bool {
  claim result == (not @unsure.has(question) and every clue in @clues { clue.question != question })

  @clue_for(question) is none and not @unsure.has(question)
}

// Whatever was said about the other questions, and about keeping time, is the same in both.
pub spec fn agree_apart_from(question: Question, a: Answers, b: Answers) -> Bool {
  a.kept_time == b.kept_time
    and (every clue: Clue {
      clue.question == question or a.clues.has(clue) == b.clues.has(clue)
    })
    and (every other: Question {
      other == question or a.unsure.has(other) == b.unsure.has(other)
    })
}

pub fn Answers.give(edit self, clue: Clue) {
  claim @clues.has(clue) and not @unsure.has(clue.question)
  claim agree_apart_from(clue.question, self, old self)

  @forget(clue.question)
  @clues.push(clue)
}

pub fn Answers.skip(edit self, question: Question) {
  claim not @is_open(question) and @clue_for(question) is none
  claim agree_apart_from(question, self, old self)

  @forget(question)
  @unsure.push(question)
}

pub fn Answers.forget(edit self, question: Question) {
  claim @is_open(question)
  claim agree_apart_from(question, self, old self)

  @clues.retain(clue => clue.question != question)
  @unsure.retain(other => other != question)
}

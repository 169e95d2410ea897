// An animal's entry in the key, as a senior guide gave it.
import json { Json }
import ./call { Call }
import ./clues { Clue, Question }
import ./rhythm { Rhythm }

// With a tap missed or added, a pattern of this size is still a rhythm that can be tapped.
pub const fewest_notes = 4
pub const most_notes = 30

pub type Pattern = Rhythm
  where fewest_notes <= it.taps.size <= most_notes, "must have 4 to 30 notes"

pub type Name = Text where not it.is_blank(), "can't be blank"

pub table Kind | label: Str {
  bird         | "Bird"
  mammal       | "Mammal"
  frog         | "Frog"
  reptile      | "Reptile"
  insect       | "Insect"
}

// The voice is only for playing the call.
pub table Voice | label: Str {
  whistle       | "A whistle"
  hoot          | "A hoot"
  bark          | "A bark or honk"
  knock         | "A knock"
  buzz          | "A buzz"
}

pub data Caller {
  key id: Text,
  name: Name,
  pattern: Pattern,
  clues: List<Clue> = [],
  species: Text = "",
  kind: Kind = :bird,
  voice: Voice = :whistle,
  tip: Text = "",
  guide: Text = "",
  is_sample: Bool = false,
  // The notes in its phrase, if the call goes on repeating.
  repeats_every: Int? = none,
}
  where repeats_every is not some(notes) or 1 <= notes < pattern.taps.size,
    "must repeat in fewer notes than its pattern has"

pub Caller is Json

pub fn Caller.call(self) -> Call { Call(@pattern, repeats_every: @repeats_every) }

// The answers to a question that the guide ticked.
pub fn Caller.clues_for(self, question: Question) -> List<Clue> {
  question.clues().filter(clue => @clues.has(clue))
}

// If the guide left a question blank, every answer to it suits.
pub fn Caller.suits(self, clue: Clue) -> Bool {
  claim result == (@clues.has(clue) or @clues_for(clue.question).is_empty())

  @clues.has(clue) or not @clues.any(other => other.question == clue.question)
}

// A call to practice on. The page plays it, and sets the scene that the ear alone can't supply.
import random
import ./caller { Caller }
import ./clues { Clue, Question }
import ./ranking { Candidate }

pub data Mystery { caller: Caller, scene: List<Clue>, is_revealed: Bool = false }

// Picks a caller other than the last one, unless it's the only one, and a scene that suits it.
pub fn pick(callers: [Caller], last: Mystery?, seed: Int) -> Mystery? {
  var dice = random.new(u64.wrap(seed))
  fresh = callers.filter(caller => callers.size == 1 or caller.id != last?.caller.id)
  if fresh.is_empty() { return none }
  caller = fresh[dice.below(fresh.size)]

  var scene = List<Clue>()
  for question in [Question.hour, Question.habitat, Question.height] {
    choices = question.clues().filter(clue => caller.suits(clue))
    scene.push(choices[dice.below(choices.size)])
  }

  Mystery { caller, scene }
}

// How the trainee's taps and answers placed the caller that it really was.
pub fn Mystery.outcome(self, candidates: [Candidate], heard: [Clue]) -> Text {
  found = candidates.first_where(it => it.caller.id == @caller.id)
    else return "Play it again, and try tapping it back."

  if not found.is_close() {
    return "Your taps scored {found.shape.score} for it, which isn't close."
  }

  if not found.is_likely(heard) { return "You had the rhythm, but an answer ruled it out." }
  rank = found.rank(candidates, heard)
  if rank > 1 { return "It's number {rank} on your list." }
  if ranking.leaders(candidates, heard).size > 1 {
    "You had it joint first."
  } else {
    "You got it!"
  }
}

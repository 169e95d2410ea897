import ./caller { Caller }
import ./clues { Clue }
import ./fit { Fit, Percent }
import ./pace { Pace }
import ./ranking { Candidate }
import ./rhythm { Rhythm }
import ./samples
import ./shape { Comparison }

pub fn steady_caller(name: Text, clues: List<Clue>) -> Caller {
  Caller { id: name, name, clues, pattern: Rhythm.from_gaps([500, 500, 500, 500]) }
}

// A candidate with whatever shape score a test needs.
pub fn scoring(score: Percent, name: Text, clues: List<Clue>) -> Candidate {
  fit = Fit { spacing: score, acceleration: score, count: 100, alignment: :stretched }
  Candidate {
    caller: steady_caller(name, clues),
    shape: Comparison { score, slip: :clean, reading: :whole, fit },
  }
}

pub fn in_part(candidate: Candidate) -> Candidate {
  Candidate { ..candidate, shape: Comparison { ..candidate.shape, reading: :part(0) } }
}

pub fn off_pace(candidate: Candidate, found: Pace) -> Candidate {
  Candidate { ..candidate, off_pace: found }
}

pub fn names(candidates: [Candidate]) -> List<Text> { candidates.map(it => it.caller.name) }

// The samples as they were saved before calls could repeat.
pub const older_samples: List<Caller> = samples.all.map(it => Caller { ..it, repeats_every: none })

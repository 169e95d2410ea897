// Rhythms, callers and keys that several files of tests use.
import json
import ./caller { Caller }
import ./clues { Clue }
import ./fit { Fit, Percent }
import ./pace { Pace }
import ./ranking { Candidate }
import ./rhythm { Rhythm }
import ./samples
import ./shape { Comparison }

// The gaps of two samples, just as the key has them.
pub const gibbon: List<Int> = [1100, 1000, 860, 700, 560, 430, 330, 260, 210, 180]
pub const cuckoo: List<Int> = [270, 270, 290, 1300, 270, 270, 290]

// The gibbon at twice its speed.
pub const quick_gibbon: List<Int> = [550, 500, 430, 350, 280, 215, 165, 130, 105, 90]

// The gibbon's last six notes.
pub const gibbons_end: List<Int> = [430, 330, 260, 210, 180]

// The gaps between this many taps of a phrase that goes on repeating.
pub fn over_and_over(phrase: [Int], taps: Int) -> List<Int> {
  List.filled_by(taps - 1, at => phrase[at % phrase.size])
}

// The samples that speed up, and those that go on steadily, in the key's order.
pub const gibbons_family: List<Text> = [
  "Bornean gibbon",
  "Helmeted hornbill",
  "Plaintive cuckoo",
  "White-bellied woodpecker",
]

pub const steady_four: List<Text> = [
  "Red muntjac",
  "Bornean horned frog",
  "Reddish scops owl",
  "Black-crowned pitta",
]

pub fn caller_of(name: Text, gaps: [Int]) -> Caller {
  Caller { id: name, name, pattern: Rhythm.from_gaps(gaps) }
}

pub fn steady_caller(name: Text, clues: List<Clue>) -> Caller {
  Caller { ..caller_of(name, [500, 500, 500, 500]), clues }
}

// A candidate with whatever shape score a test needs.
pub fn scoring(score: Percent, name: Text, clues: List<Clue>) -> Candidate {
  fit = Fit { spacing: score, acceleration: score, count: 100, alignment: :stretched }
  Candidate {
    caller: steady_caller(name, clues),
    shape: Comparison { score, slip: :clean, reading: :whole, fit },
  }
}

pub fn in_part(candidate: Candidate) -> Candidate {
  Candidate { ..candidate, shape: Comparison { ..candidate.shape, reading: :part(0) } }
}

pub fn off_pace(candidate: Candidate, found: Pace) -> Candidate {
  Candidate { ..candidate, off_pace: found }
}

pub fn names(candidates: [Candidate]) -> List<Text> { candidates.map(it => it.caller.name) }

// The samples as they were saved before calls could repeat.
pub const older_samples: List<Caller> = samples.all.map(it => Caller { ..it, repeats_every: none })

// What a key with these callers looks like when it's saved, or in a file.
pub fn key_text(callers: List<Caller>) -> Text { `{"callers":` + json.encode(callers) + "}" }

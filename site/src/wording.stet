// The sentences in which the key explains itself.
import ./asking { Contrast }
import ./call { fewest_to_place }
import ./caller { Caller }
import ./clues { Clue }
import ./pace { Pace }
import ./ranking { Candidate }
import ./slip { Slip }

pub data Verdict { headline: Text, detail: Text, advice: Text? = none }

pub fn verdict(
  candidates: [Candidate],
  heard: [Clue],
  taps: Int,
  is_example: Bool = false,
) -> Verdict {
  spec in_the_running = ranking.likely(candidates, heard)
  claim result.headline.starts_with("Probably")
    == (in_the_running.size == 1 and is_convincing(in_the_running[0], taps))
  claim if in_the_running.size == 1 and not is_convincing(in_the_running[0], taps) {
    result.headline == "Perhaps the {in_the_running[0].caller.name}"
  }

  claim if taps < 6 and not candidates.is_empty() {
    result.advice == "If the call went on, tap at least six notes."
  } else {
    result.advice is none
  }

  likely = ranking.likely(candidates, heard)
  var found = match likely.size {
    0 => no_match(candidates, is_example)
    1 => only_match(likely[0], taps)
    else => several(ranking.leaders(candidates, heard), likely.size)
  }

  if taps < fewest_to_place and not candidates.is_empty() {
    found.advice = "If the call went on, tap at least six notes."
  }

  found
}

// What it takes for the only likely caller to be "Probably".
spec fn is_convincing(only: Candidate, taps: Int) -> Bool {
  only.shape.reading is not :part(_)
    and only.drawn_pace is none
    and (taps >= 6 or taps == only.caller.pattern.taps.size)
}

fn only_match(candidate: Candidate, taps: Int) -> Verdict {
  (name, notes) = (candidate.caller.name, candidate.caller.pattern.size())
  var doubts = List<Text>()
  if candidate.is_heard_in_part() {
    doubts.push("Your taps fit only a part of its call. Listen for the whole call.")
  } else if taps < fewest_to_place and taps != notes {
    doubts.push("It has {notes} notes, and you tapped {taps}.")
  }

  if candidate.drawn_pace is some(found) { doubts.push("{drawn_pace_note(found)}.") }

  if not doubts.is_empty() {
    return Verdict { headline: "Perhaps the {name}", detail: doubts.join(" ") }
  }

  Verdict { headline: "Probably the {name}", detail: "It's the only caller in the key that fits." }
}

fn several(leaders: [Candidate], likely: Int) -> Verdict {
  names = leaders.map(it => it.caller.name)
  if names.size > 1 {
    return Verdict {
      headline: "{names.size} callers tie for first",
      detail: "{listed(names, "and")}.",
    }
  }

  Verdict {
    headline: "The {names[0]} leads",
    detail: "{(likely - 1).with_noun("other caller fits", "other callers fit")} as well.",
  }
}

fn no_match(candidates: [Candidate], is_example: Bool) -> Verdict {
  if candidates.is_empty() {
    return Verdict {
      headline: "The key is empty",
      detail: "A senior guide can add callers under The key.",
    }
  }

  if candidates.any(it => it.is_close()) {
    return Verdict {
      headline: "No caller fits all of that",
      detail: "The rhythm is in the key. Change an answer that you're unsure of.",
    }
  }

  Verdict {
    headline: "Nothing in the key has that rhythm",
    detail: if is_example {
      "The example is made up. Try tapping a call that you've heard."
    } else {
      "Try tapping it again, or ask a senior guide to add it."
    },
  }
}

// How the caller matched, unless it was as a whole call with a tap for each note.
pub fn reading_note(candidate: Candidate, taps: Int) -> Text? {
  notes = candidate.caller.pattern.size()
  match candidate.shape.reading {
    :whole => if notes == taps { none } else { "{notes} notes to your {taps}" }
    :repeating(_) => "Goes on repeating"
    :part(from) => "Notes {run(candidate, from, taps)} of {notes}"
  }
}

pub fn drawing_label(candidate: Candidate, taps: Int) -> Text {
  matched = match candidate.shape.reading {
    :whole => "the {candidate.caller.pattern.size()} notes"
    :repeating(_) => "the repeating phrase"
    :part(from) => "notes {run(candidate, from, taps)}"
  }

  "Your {taps} taps beside {matched} of the {candidate.caller.name}"
}

fn run(candidate: Candidate, from: Int, taps: Int) -> Text {
  "{from + 1} to {from + slip.mended_size(taps, candidate.shape.slip)}"
}

pub table slip_note(slip: Slip) -> Str? {
  :clean    => none
  :extra(_) => "Allowing for one extra tap"
  else      => "Allowing for one missed tap"
}

pub fn contrast_note(contrast: Contrast) -> Text {
  it_does = if contrast.is_sometimes { "it sometimes" } else { "it" }
  "Unlike the {contrast.rival}, {it_does} {phrases(contrast.clues, "or")}."
}

// Says what the caller does in place of each thing that was heard, and whether it's off the pace.
pub fn conflict_note(candidate: Candidate, heard: [Clue]) -> Text {
  instead =
    candidate.conflicts(heard).map(clue => phrases(candidate.caller.clues_for(clue.question), "or"))
  var sentences = List<Text>()
  if not instead.is_empty() { sentences.push("It {instead.join(", and ")}.") }
  if candidate.off_pace is some(found) { sentences.push(pace_note(found)) }
  sentences.join(" ")
}

table pace_note(found: Pace) -> Str {
  :faster => "It calls faster than you tapped."
  :slower => "It calls slower than you tapped."
}

pub table drawn_pace_note(found: Pace) -> Str {
  :faster => "As drawn, it calls faster than you tapped"
  :slower => "As drawn, it calls slower than you tapped"
}

pub fn hour_note(candidate: Candidate) -> Text {
  "Ranked lower, since it usually {phrases(candidate.caller.clues_for(:hour), "or")}"
}

// A guide's name for a caller, and a file's name for it if that's different.
pub fn both_names(ours: Caller, theirs: Caller?) -> Text {
  if theirs is some(version) and version.name != ours.name {
    return "{ours.name} (which it calls {version.name})"
  }

  ours.name
}

// Joins clues without saying their verb twice, as in "calls at dawn or by day".
fn phrases(clues: [Clue], word: Str) -> Text {
  var parts = List<Text>()
  for i, clue in clues {
    parts.push(
      if i == 0 { clue.phrase } else { clue.phrase.strip_prefix("calls ") else clue.phrase }
    )
  }

  listed(parts, word)
}

pub fn listed(items: [Text], word: Str) -> Text {
  last = items.last() else return ""
  if items.size == 1 { last } else { "{items[..items.size - 1].join(", ")} {word} {last}" }
}

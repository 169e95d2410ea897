// The sentences in which the key explains itself.
import ./asking { Contrast }
import ./caller { Caller }
import ./clues { Clue }
import ./pace { Pace }
import ./ranking { Candidate }
import ./slip { Slip }
import ./verdict { Conclusion, Doubt, Verdict }

pub fn headline(conclusion: Conclusion) -> Text {
  claim result.starts_with("Probably") == (conclusion is :probably(_))
  claim if conclusion is :perhaps(name, _) { result == "Perhaps the {name}" }

  match conclusion {
    :empty_key => "The key is empty"
    :unknown_rhythm(_) => "Nothing in the key has that rhythm"
    :all_ruled_out => "No caller fits all of that"
    :probably(name) => "Probably the {name}"
    :perhaps(name, _) => "Perhaps the {name}"
    :leads(name, _) => "The {name} leads"
    :tie(names) => "{names.size} callers tie for first"
  }
}

pub fn detail(conclusion: Conclusion) -> Text {
  match conclusion {
    :empty_key => "A senior guide can add callers under The key."
    :unknown_rhythm(true) => "The example is made up. Try tapping a call that you've heard."
    :unknown_rhythm(false) => "Try tapping it again, or ask a senior guide to add it."
    :all_ruled_out => "The rhythm is in the key. Change an answer that you're unsure of."
    :probably(_) => "It's the only caller in the key that fits."
    :perhaps(_, doubts) => sentences(doubts.map(doubt_note))
    :leads(_, others) => "{others.with_noun("other caller fits", "other callers fit")} as well."
    :tie(names) => "{listed(names, "and")}."
  }
}

pub fn advice(found: Verdict) -> Text? {
  claim if found.asks_for_six_notes {
    result == "If the call went on, tap at least six notes."
  } else {
    result is none
  }

  if found.asks_for_six_notes { "If the call went on, tap at least six notes." } else { none }
}

pub fn doubt_note(doubt: Doubt) -> Text {
  match doubt {
    :heard_in_part => "Your taps fit only a part of its call. Listen for the whole call"
    :too_few_taps(notes, taps) => "It has {notes} notes, and you tapped {taps}"
    :drawn_off_pace(found) => "As drawn, it {pace_phrase(found)}"
  }
}

// How the caller matched, unless it was as a whole call with a tap for each note.
pub fn reading_note(candidate: Candidate, taps: Int) -> Text? {
  notes = candidate.caller.pattern.size()
  match candidate.shape.reading {
    :whole => if notes == taps { none } else { "{notes} notes to your {taps}" }
    :repeating(_) => "Goes on repeating"
    :part(from) => "Notes {run(candidate, from, taps)} of {notes}"
  }
}

pub fn drawing_label(candidate: Candidate, taps: Int) -> Text {
  matched = match candidate.shape.reading {
    :whole => "the {candidate.caller.pattern.size()} notes"
    :repeating(_) => "the repeating phrase"
    :part(from) => "notes {run(candidate, from, taps)}"
  }

  "Your {taps} taps beside {matched} of the {candidate.caller.name}"
}

fn run(candidate: Candidate, from: Int, taps: Int) -> Text {
  "{from + 1} to {from + slip.mended_size(taps, candidate.shape.slip)}"
}

pub table slip_note(slip: Slip) -> Str? {
  :clean    => none
  :extra(_) => "Allowing for one extra tap"
  else      => "Allowing for one missed tap"
}

pub fn contrast_note(contrast: Contrast) -> Text {
  it_does = if contrast.is_sometimes { "it sometimes" } else { "it" }
  "Unlike the {contrast.rival}, {it_does} {phrases(contrast.clues, "or")}."
}

// Says what the caller does in place of each thing that was heard, and whether it's off the pace.
pub fn conflict_note(candidate: Candidate, heard: [Clue]) -> Text {
  instead =
    candidate.conflicts(heard).map(clue => phrases(candidate.caller.clues_for(clue.question), "or"))
  var reasons = List<Text>()
  if not instead.is_empty() { reasons.push("It {instead.join(", and ")}") }
  if candidate.off_pace is some(found) { reasons.push("It {pace_phrase(found)}") }
  sentences(reasons)
}

table pace_phrase(found: Pace) -> Str {
  :faster => "calls faster than you tapped"
  :slower => "calls slower than you tapped"
}

pub fn hour_note(candidate: Candidate) -> Text {
  "Ranked lower, since it usually {phrases(candidate.caller.clues_for(:hour), "or")}"
}

// A guide's name for a caller, and a file's name for it if that's different.
pub fn both_names(ours: Caller, theirs: Caller?) -> Text {
  if theirs is some(version) and version.name != ours.name {
    return "{ours.name} (which it calls {version.name})"
  }

  ours.name
}

// Gives each its full stop.
fn sentences(notes: [Text]) -> Text { notes.map(note => Text("{note}.")).join(" ") }

// Joins clues without saying their verb twice, as in "calls at dawn or by day".
fn phrases(clues: [Clue], word: Str) -> Text {
  var parts = List<Text>()
  for i, clue in clues {
    parts.push(
      if i == 0 { clue.phrase } else { clue.phrase.strip_prefix("calls ") else clue.phrase }
    )
  }

  listed(parts, word)
}

pub fn listed(items: [Text], word: Str) -> Text {
  last = items.last() else return ""
  if items.size == 1 { last } else { "{items[..items.size - 1].join(", ")} {word} {last}" }
}

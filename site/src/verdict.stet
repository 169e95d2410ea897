// What the page makes of a call, and how sure it is. wording.stet puts that into words.
import ./call { fewest_to_place }
import ./caller { fewest_notes }
import ./clues { Clue }
import ./pace { Pace }
import ./ranking { Candidate }

pub data Verdict {
  conclusion: Conclusion,
  asks_for_six_notes: Bool,
  // Whether the call is offered to the key as a new caller.
  can_be_added: Bool,
}

pub type Conclusion =
  | empty_key
  | unknown_rhythm(is_example: Bool)
  | all_ruled_out
  | probably(name: Text)
  | perhaps(name: Text, doubts: List<Doubt>)
  | leads(name: Text, others: Int)
  | tie(names: List<Text>)

// A reason not to be sure of the only likely caller.
pub type Doubt = heard_in_part | too_few_taps(notes: Int, taps: Int) | drawn_off_pace(Pace)

// `likely` are those of the candidates that are likely, given what was heard, best first.
pub fn of(
  likely: [Candidate],
  candidates: [Candidate],
  heard: [Clue],
  taps: Int,
  is_example: Bool,
) -> Verdict {
  claim (result.conclusion is :probably(_)) == (likely.size == 1 and is_convincing(likely[0], taps))
  claim if likely.size == 1 and not is_convincing(likely[0], taps) {
    result.conclusion is :perhaps(name, _) and name == likely[0].caller.name
  }

  claim result.asks_for_six_notes == (taps < 6 and not candidates.is_empty())
  claim result.can_be_added
    == (taps >= 4 and not is_example and every one in likely { one.shape.reading is :part(_) })

  Verdict {
    conclusion: match likely.size {
      0 => no_match(candidates, is_example)
      1 => only_match(likely[0], taps)
      else => several(likely, heard)
    },
    asks_for_six_notes: taps < fewest_to_place and not candidates.is_empty(),
    can_be_added: can_be_added(likely, taps, is_example),
  }
}

// What it takes for the only likely caller to be "Probably".
spec fn is_convincing(only: Candidate, taps: Int) -> Bool {
  only.shape.reading is not :part(_)
    and only.drawn_pace is none
    and (taps >= 6 or taps == only.caller.pattern.taps.size)
}

fn no_match(candidates: [Candidate], is_example: Bool) -> Conclusion {
  if candidates.is_empty() { return :empty_key }
  if candidates.any(it => it.is_close()) { :all_ruled_out } else { :unknown_rhythm(is_example) }
}

fn only_match(only: Candidate, taps: Int) -> Conclusion {
  (name, notes) = (only.caller.name, only.caller.pattern.size())
  var doubts = List<Doubt>()
  if only.is_heard_in_part() {
    doubts.push(:heard_in_part)
  } else if taps < fewest_to_place and taps != notes {
    doubts.push(:too_few_taps(notes, taps))
  }

  if only.drawn_pace is some(found) { doubts.push(:drawn_off_pace(found)) }
  if doubts.is_empty() { :probably(name) } else { :perhaps(name, doubts) }
}

fn several(likely: [Candidate], heard: [Clue]) -> Conclusion {
  names: List<Text> = ranking.leaders(likely, heard).map(it => it.caller.name)
  if names.size > 1 { :tie(names) } else { :leads(likely[0].caller.name, likely.size - 1) }
}

// What fits only a part of a known call may well be the whole of a new one.
fn can_be_added(likely: [Candidate], taps: Int, is_example: Bool) -> Bool {
  taps >= fewest_notes and not is_example and likely.all(it => it.is_heard_in_part())
}

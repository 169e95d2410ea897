// The brief's rules for what the page lists, in terms of the presses, the answers and the key.
import ./call { Reading }
import ./caller { Caller }
import ./clues { Answers, Clue }
import ./key { Key }
import ./outlook { Matches, Outlook }
import ./pace { can_be_in_time, is_in_time }
import ./pace_proofs { is_own_notes, one_slip_keeps_time, own_notes_keep_time }
import ./ranking { Candidate }
import ./recording { Press, Recording }
import ./recording_proofs { after, has_one_slip, is_call, is_ready, pad_adds_no_slip }
import ./rhythm { Rhythm }
import ./shape { compare }
import ./shape_proofs { best_reading_counts, one_slip_is_forgiven, plain_score }
import ./slip { mended }

spec fn fits_answers(caller: Caller, answers: Answers) -> Bool {
  every clue in answers.clues { clue.question == :hour or caller.suits(clue) }
}

spec fn is_listed(caller: Caller, shown: Outlook) -> Bool {
  any place in shown.places { place.candidate.caller == caller }
}

// Each caller in the key is in the list that its score, the answers and its pace call for, and in
// no other.
pub proof fn whole_key_is_sorted_out(tapped: Rhythm, key: Key, answers: Answers, which: Int) {
  require 0 <= which < key.callers.size

  spec caller = key.callers[which]
  spec shown = Outlook(Matches(tapped, key, answers.kept_time), answers)
  spec is_close = compare(tapped, caller.call()).score >= 70
  spec fits =
    fits_answers(caller, answers) and (not answers.kept_time or is_in_time(tapped, caller.call()))
  claim is_listed(caller, shown) == (is_close and fits)
  claim shown.ruled_out.any(it => it.caller == caller) == (is_close and not fits)
  claim shown.distant.any(it => it.caller == caller) == not is_close

  // So nobody is listed twice, and nobody else is listed.
  claim shown.places.size + shown.ruled_out.size + shown.distant.size == key.callers.size

  one = shown.matches.candidates[which]
  candidate_is_sorted_out(shown, one)
  sizes_add_up(shown.matches.candidates, answers.clues)
}

proof fn candidate_is_sorted_out(shown: Outlook, one: Candidate) {
  require shown.matches.candidates.has(one)

  spec is_close = one.shape.score >= 70
  spec fits = fits_answers(one.caller, shown.answers) and one.off_pace is none
  claim is_listed(one.caller, shown) == (is_close and fits)
  claim shown.ruled_out.any(it => it.caller == one.caller) == (is_close and not fits)
  claim shown.distant.any(it => it.caller == one.caller) == not is_close

  (all, heard) = (shown.matches.candidates, shown.answers.clues)

  // A caller has one candidate, so each list has the caller exactly when it has that candidate.
  prove every other in all { other.caller != one.caller or other == one }
  lists_hold_candidates(all, heard)
  found_by_caller(ranking.likely(all, heard), all, one)
  found_by_caller(shown.ruled_out, all, one)
  found_by_caller(shown.distant, all, one)
  prove is_listed(one.caller, shown) == ranking.likely(all, heard).has(one)
}

proof fn lists_hold_candidates(all: [Candidate], heard: [Clue]) {
  claim every one in ranking.likely(all, heard) { all.has(one) }
  claim every one in ranking.ruled_out(all, heard) { all.has(one) }
  claim every one in ranking.distant(all) { all.has(one) }
}

proof fn found_by_caller(list: [Candidate], all: [Candidate], one: Candidate) {
  require every other in all { other.caller != one.caller or other == one }
  require every other in list { all.has(other) }
  claim list.any(it => it.caller == one.caller) == list.has(one)
}

proof fn sizes_add_up(all: [Candidate], heard: [Clue]) {
  claim ranking.likely(all, heard).size
      + ranking.ruled_out(all, heard).size
      + ranking.distant(all).size
    == all.size
}

// With the box unticked, the lists, the ranks and the question are given only callers and shapes.
pub proof fn unticked_box_changes_nothing(tapped: Rhythm, key: Key) {
  claim Matches(tapped, key, false).candidates
    == key.callers.map(caller => Candidate { caller, shape: compare(tapped, caller.call()) })
}

// Ticking the box never loses a likely caller whose own notes she tapped, at half to twice its
// speed.
pub proof fn pace_spares_own_notes(
  tapped: Rhythm,
  p: Int,
  key: Key,
  which: Int,
  from: Int,
  q: Int,
  unticked: Answers,
  ticked: Answers,
) {
  require 0 <= which < key.callers.size and ticked.clues == unticked.clues
  require ticked.kept_time and not unticked.kept_time
  require is_own_notes(tapped, p, key.callers[which].call(), from, q) and p <= 2 * q and q <= 2 * p
  claim is_listed(key.callers[which], Outlook(Matches(tapped, key, true), ticked))
    == is_listed(key.callers[which], Outlook(Matches(tapped, key, false), unticked))

  own_notes_keep_time(tapped, p, key.callers[which].call(), from, q)
  whole_key_is_sorted_out(tapped, key, ticked, which)
  whole_key_is_sorted_out(tapped, key, unticked, which)
}

// If a caller is likely on any reading of the presses as they were meant, the page lists it as
// likely with any one of them missed, or with one more.
pub proof fn one_slip_on_the_pad_removes_nobody(
  pad: Recording,
  slipped: [Press],
  meant: [Press],
  at: Int,
  key: Key,
  answers: Answers,
  which: Int,
  reading: Reading,
) {
  require is_call(meant) and has_one_slip(slipped, meant, at)
  require is_ready(pad, meant[0]) and is_ready(pad, slipped[0])
  require 0 <= which < key.callers.size and fits_answers(key.callers[which], answers)
  require after(pad, meant).rhythm is some(clean)
    and plain_score(clean, key.callers[which].call(), reading) >= 70
    and (not answers.kept_time or can_be_in_time(mended(clean, :clean), key.callers[which].call()))
  claim is_listed(
    key.callers[which],
    Outlook(Matches(after(pad, slipped).rhythm, key, answers.kept_time), answers),
  )

  pad_adds_no_slip(pad, slipped, meant, at)
  if (after(pad, slipped).rhythm, after(pad, meant).rhythm) is (some(heard), some(intended)) {
    if heard != intended {
      one_slip_is_forgiven(heard, intended, at, key.callers[which].call(), reading)
      if answers.kept_time {
        one_slip_keeps_time(heard, intended, at, key.callers[which].call())
      }
    } else {
      best_reading_counts(heard, :clean, key.callers[which].call(), reading)
    }

    whole_key_is_sorted_out(heard, key, answers, which)
  }
}

// The brief's rules for the list of likely callers, proved for every key and all answers.
import ./caller { Caller }
import ./clues { Clue }
import ./ranking { Candidate, compare_all, distant, likely, ruled_out }
import ./rhythm { Rhythm }
import ./shape_proofs { differs_by_one_tap, one_slip_is_forgiven, plain_score }

// Every caller is in exactly one of the page's three lists.
pub proof fn nobody_is_lost(all: [Candidate], heard: [Clue], one: Candidate) {
  require all.has(one)
  claim [likely(all, heard).has(one), ruled_out(all, heard).has(one), distant(all).has(one)].count(
    it => it
  ) == 1
}

// A caller that ties with a likely one, and that no answer rules out, is listed at the same rank.
pub proof fn ties_are_all_shown(all: [Candidate], heard: [Clue], a: Candidate, b: Candidate) {
  require likely(all, heard).has(a) and all.has(b) and b.conflicts(heard).is_empty()
  require a.shape.score == b.shape.score and a.is_out_of_hours(heard) == b.is_out_of_hours(heard)
  claim likely(all, heard).has(b)
  claim a.rank(all, heard) == b.rank(all, heard)
}

// Whatever hour is given, the same callers are likely.
pub proof fn hour_removes_nobody(
  all: [Candidate],
  heard: [Clue],
  with_hour: [Clue],
  hour: Clue,
  one: Candidate,
) {
  require hour.question == :hour and with_hour == heard + [hour]
  claim likely(all, with_hour).has(one) == likely(all, heard).has(one)
}

// Giving the hour never lifts a caller for which it's unusual, nor lowers one for which it's usual.
pub proof fn hour_only_lowers(
  all: [Candidate],
  heard: [Clue],
  with_hour: [Clue],
  hour: Clue,
  one: Candidate,
) {
  require hour.question == :hour and with_hour == heard + [hour]
  require every clue in heard { clue.question != :hour }
  claim if one.caller.suits(hour) {
    one.rank(all, with_hour) <= one.rank(all, heard)
  } else {
    one.rank(all, with_hour) >= one.rank(all, heard) and one.points(with_hour) < one.points(heard)
  }
}

// If a caller is likely on the taps as they were meant, it's still likely with one missed or added.
pub proof fn one_slip_removes_nobody(
  slipped: Rhythm,
  meant: Rhythm,
  at: Int,
  key: [Caller],
  which: Int,
  heard: [Clue],
) {
  require differs_by_one_tap(slipped, meant, at) and 0 <= which < key.size
  require plain_score(meant, key[which].pattern) >= 70
  require every clue in heard { clue.question == :hour or key[which].suits(clue) }
  claim any listed in likely(compare_all(slipped, key), heard) { listed.caller == key[which] }

  one_slip_is_forgiven(slipped, meant, at, key[which].pattern)
}

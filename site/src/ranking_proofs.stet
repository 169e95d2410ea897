// The brief's rules for the list of likely callers, proved for every key and all answers.
import ./call { Reading }
import ./caller { Caller }
import ./clues { Clue }
import ./pace { can_be_in_time }
import ./pace_proofs { one_slip_keeps_time }
import ./ranking { Candidate, compare_all, leaders, likely, ruled_out }
import ./rhythm { Rhythm }
import ./shape_proofs { differs_by_one_tap, one_slip_is_forgiven, plain_score }
import ./slip

// A close caller that ties with a likely one, and that neither an answer nor its pace rules out, is
// listed at the same rank. The tie may be between a higher score at an unusual hour and a lower one
// at a usual hour.
pub proof fn ties_are_all_shown(all: [Candidate], heard: [Clue], a: Candidate, b: Candidate) {
  require likely(all, heard).has(a) and all.has(b) and b.conflicts(heard).is_empty()
  require b.shape.score >= 70 and b.off_pace is none and standing(a, heard) == standing(b, heard)
  claim likely(all, heard).has(b)
  claim a.rank(all, heard) == b.rank(all, heard)
  claim leaders(all, heard).has(a) == leaders(all, heard).has(b)
}

// Callers that don't tie never share a rank.
pub proof fn better_ranks_higher(all: [Candidate], heard: [Clue], a: Candidate, b: Candidate) {
  require likely(all, heard).has(a) and standing(a, heard) > standing(b, heard)
  claim a.rank(all, heard) < b.rank(all, heard)
}

// What the README says that callers are ranked by.
pub spec fn standing(one: Candidate, heard: [Clue]) -> Int {
  one.shape.score - if is_unusual(one, heard) { 15 } else { 0 }
}

// The two have the same answers about pitch and place, in any order, and any hour or none.
spec fn differ_only_in_hour(a: [Clue], b: [Clue]) -> Bool {
  every clue: Clue { clue.question == :hour or a.has(clue) == b.has(clue) }
}

spec fn is_unusual(one: Candidate, heard: [Clue]) -> Bool {
  any clue in heard { clue.question == :hour and not one.caller.suits(clue) }
}

// Whatever hour is given, and whenever it's given, the same callers are likely.
pub proof fn hour_removes_nobody(all: [Candidate], before: [Clue], now: [Clue], one: Candidate) {
  require differ_only_in_hour(before, now)
  claim likely(all, now).has(one) == likely(all, before).has(one)
  claim ruled_out(all, now).has(one) == ruled_out(all, before).has(one)
}

// Giving the hour, changing it or taking it back never lifts a caller for which it becomes unusual,
// nor lowers one for which it becomes usual.
pub proof fn hour_only_lowers(all: [Candidate], usual: [Clue], unusual: [Clue], one: Candidate) {
  require differ_only_in_hour(usual, unusual)
  require not is_unusual(one, usual) and is_unusual(one, unusual)
  claim one.rank(all, unusual) >= one.rank(all, usual)
  claim one.points(usual) == one.shape.score and one.points(unusual) == one.shape.score - 15

  rank_follows_those_ahead(all, usual, unusual, one)
}

// A caller for which the hour is usual ranks at least as well as it does with no hour.
pub proof fn usual_hour_never_lowers(
  all: [Candidate],
  heard: [Clue],
  with_hour: [Clue],
  one: Candidate,
) {
  require differ_only_in_hour(heard, with_hour) and not is_unusual(one, with_hour)
  require every clue in heard { clue.question != :hour }
  claim one.rank(all, with_hour) <= one.rank(all, heard)

  rank_follows_those_ahead(all, with_hour, heard, one)
}

// The order in which the answers were given makes no difference to anyone's place.
pub proof fn order_never_matters(all: [Candidate], a: [Clue], b: [Clue], one: Candidate) {
  require every clue: Clue { a.has(clue) == b.has(clue) }
  claim likely(all, a).has(one) == likely(all, b).has(one)
  claim one.rank(all, a) == one.rank(all, b)

  hour_removes_nobody(all, a, b, one)
  rank_follows_those_ahead(all, a, b, one)
  rank_follows_those_ahead(all, b, a, one)
}

// A caller's rank is no better with `b` if all those that were ahead of it with `a` still are.
proof fn rank_follows_those_ahead(all: [Candidate], a: [Clue], b: [Clue], one: Candidate) {
  require differ_only_in_hour(a, b)
  require every other in all {
    other.points(a) <= one.points(a) or other.points(b) > one.points(b)
  }

  claim one.rank(all, a) <= one.rank(all, b)

  prove every other in all { other.is_likely(a) == other.is_likely(b) }
}

// If a caller is likely on any reading of the taps as they were meant, it's still likely with one
// missed or added.
pub proof fn one_slip_removes_nobody(
  slipped: Rhythm,
  meant: Rhythm,
  at: Int,
  key: [Caller],
  which: Int,
  reading: Reading,
  heard: [Clue],
  kept_time: Bool,
) {
  require differs_by_one_tap(slipped, meant, at) and 0 <= which < key.size
  require plain_score(meant, key[which].call(), reading) >= 70
  require every clue in heard { clue.question == :hour or key[which].suits(clue) }
  require not kept_time or can_be_in_time(slip.mended(meant, :clean), key[which].call())
  claim any listed in likely(compare_all(slipped, key, kept_time: kept_time), heard) {
    listed.caller == key[which]
  }

  one_slip_is_forgiven(slipped, meant, at, key[which].call(), reading)
  if kept_time { one_slip_keeps_time(slipped, meant, at, key[which].call()) }
}

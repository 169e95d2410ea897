// Which callers are likely, given a rhythm and what else was heard, and in what order.
import ./caller { Caller }
import ./clues { Clue }
import ./pace { Pace }
import ./rhythm { Rhythm }
import ./shape { Comparison, close_score }
import ./slip { Mendings }

// Animals do call out of hours, so that only costs a caller some of its points.
pub const unusual_hour_cost = 15

// Only a close match can be off the pace, and only if she kept time with the call. `off_pace` rules
// it out. `drawn_pace` is of the one match that's drawn, which may be off though another is in
// time.
pub data Candidate {
  caller: Caller,
  shape: Comparison,
  off_pace: Pace? = none,
  drawn_pace: Pace? = none,
}

pub fn compare_all(tapped: Rhythm, callers: [Caller], kept_time: Bool = false) -> List<Candidate> {
  claim result.size == callers.size
  claim every i, caller in callers {
    result[i].caller == caller and result[i].is_compared_with(tapped, kept_time)
  }

  mendings = Mendings(tapped)
  callers.map(caller => {
    call = caller.call()
    best = shape.best_of(mendings, call)
    if not kept_time or best.score < close_score { return Candidate { caller, shape: best } }
    Candidate {
      caller,
      shape: best,
      off_pace: pace.mismatch(mendings, call, best),
      drawn_pace: pace.as_read(tapped, call, best),
    }
  })
}

pub spec fn Candidate.is_compared_with(self, tapped: Rhythm, kept_time: Bool) -> Bool {
  @shape == shape.compare(tapped, @caller.call())
    and @off_pace
      == if kept_time and @is_close() {
        pace.mismatch(Mendings(tapped), @caller.call(), @shape)
      } else {
        none
      }
    and @drawn_pace
      == if kept_time and @is_close() { pace.as_read(tapped, @caller.call(), @shape) } else { none }
}

pub fn Candidate.is_close(self) -> Bool { @shape.score >= close_score }

pub fn Candidate.is_heard_in_part(self) -> Bool { @shape.reading is :part(_) }

// The answers that rule this caller out. The hour is never one of them.
pub fn Candidate.conflicts(self, heard: [Clue]) -> List<Clue> {
  heard.filter(clue => clue.question != :hour and not @caller.suits(clue))
}

pub fn Candidate.is_likely(self, heard: [Clue]) -> Bool {
  claim result
    == (@shape.score >= 70
      and @off_pace is none
      and every clue in heard { clue.question == :hour or @caller.suits(clue) })

  @is_close() and @off_pace is none and @conflicts(heard).is_empty()
}

pub fn Candidate.is_out_of_hours(self, heard: [Clue]) -> Bool {
  heard.any(clue => clue.question == :hour and not @caller.suits(clue))
}

// What the likely callers are ranked by.
pub fn Candidate.points(self, heard: [Clue]) -> Int {
  if @is_out_of_hours(heard) { @shape.score - unusual_hour_cost } else { @shape.score }
}

// Callers with the same points share a rank, as in 1, 1, 3.
pub fn Candidate.rank(self, among: [Candidate], heard: [Clue]) -> Int {
  claim result == 1 + likely(among, heard).count(other => other.points(heard) > @points(heard))

  1 + among.count(other => other.is_likely(heard) and other.points(heard) > @points(heard))
}

// Every likely caller, best first. The list is never cut short, so it can't split a tie.
pub fn likely(candidates: [Candidate], heard: [Clue]) -> List<Candidate> {
  claim is_permutation(result, candidates.filter(it => it.is_likely(heard)))
  claim every i in 1..result.size { result[i - 1].points(heard) >= result[i].points(heard) }

  candidates.filter(it => it.is_likely(heard)).sorted_by(it => -it.points(heard))
}

// All those that share first place.
pub fn leaders(candidates: [Candidate], heard: [Clue]) -> List<Candidate> {
  claim every one in result { candidates.has(one) }
  claim every one in candidates {
    result.has(one)
      == (one.is_likely(heard) and every other in candidates {
        not other.is_likely(heard) or other.points(heard) <= one.points(heard)
      })
  }

  candidates.filter(it => it.is_likely(heard) and it.rank(candidates, heard) == 1)
}

// The callers whose rhythm is close, but that an answer or their pace rules out.
pub fn ruled_out(candidates: [Candidate], heard: [Clue]) -> List<Candidate> {
  by_shape(candidates.filter(it => it.is_close() and not it.is_likely(heard)))
}

// The callers whose rhythm isn't close.
pub fn distant(candidates: [Candidate]) -> List<Candidate> {
  by_shape(candidates.filter(it => not it.is_close()))
}

fn by_shape(candidates: [Candidate]) -> List<Candidate> {
  candidates.sorted_by(it => -it.shape.score)
}

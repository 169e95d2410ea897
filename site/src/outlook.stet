// All that the page lists and asks about a call. Other files can't build these records, so the
// lists, the question and the verdict can't be about different taps, answers or callers.
import ./asking
import ./clues { Answers, Question }
import ./key { Key }
import ./ranking { Candidate }
import ./rhythm { Rhythm }
import ./samples
import ./verdict { Verdict }

// A rhythm compared with the key. That's the slow part, so it's kept as she answers questions.
pub type Matches {
  pub readonly tapped: Rhythm?,
  pub readonly kept_time: Bool,
  pub readonly candidates: List<Candidate>,
}
  claim every one in @candidates {
    @tapped is some(rhythm) and one.is_compared_with(rhythm, @kept_time)
  }

pub fn Matches.new(tapped: Rhythm?, key: Key, kept_time: Bool) -> Matches {
  claim result.tapped == tapped and result.kept_time == kept_time
  claim if tapped is not none { result.candidates.map(it => it.caller) == key.callers }

  rhythm = tapped else return Matches { tapped, kept_time, candidates: [] }
  candidates = ranking.compare_all(rhythm, key.callers, kept_time: kept_time)
  Matches { tapped, kept_time, candidates }
}

// A likely caller's place in the list.
pub data Place { candidate: Candidate, rank: Int, is_tied: Bool }

pub type Outlook {
  pub readonly matches: Matches,
  pub readonly answers: Answers,
  pub readonly places: List<Place>,
  pub readonly ruled_out: List<Candidate>,
  pub readonly distant: List<Candidate>,
  pub readonly question: Question?,
  pub readonly verdict: Verdict?,
}
  claim @matches.kept_time == @answers.kept_time
  claim @places.map(it => it.candidate) == ranking.likely(@matches.candidates, @answers.clues)
  claim @ruled_out == ranking.ruled_out(@matches.candidates, @answers.clues)
  claim @distant == ranking.distant(@matches.candidates)
  claim @question
    == asking.next_question(ranking.likely(@matches.candidates, @answers.clues), @answers)
  claim @verdict
    == verdict_on(@matches, ranking.likely(@matches.candidates, @answers.clues), @answers)
  claim every place in @places {
    place.rank == place.candidate.rank(@matches.candidates, @answers.clues)
  }
  // A place is marked as tied exactly when another has the same rank.
  claim every place in @places {
    place.is_tied == (@places.count(other => other.rank == place.rank) > 1)
  }

pub fn Outlook.new(matches: Matches, answers: Answers) -> Outlook {
  require matches.kept_time == answers.kept_time
  claim result.matches == matches and result.answers == answers

  (all, heard) = (matches.candidates, answers.clues)
  likely = ranking.likely(all, heard)
  ranks = likely.map(it => it.rank(all, heard))
  places = List.filled_by(likely.size, at => Place {
    candidate: likely[at],
    rank: ranks[at],
    is_tied: ranks.count(rank => rank == ranks[at]) > 1,
  })

  Outlook {
    matches,
    answers,
    places,
    ruled_out: ranking.ruled_out(all, heard),
    distant: ranking.distant(all),
    question: asking.next_question(likely, answers),
    verdict: verdict_on(matches, likely, answers),
  }
}

// There's none until a rhythm has been tapped.
fn verdict_on(matches: Matches, likely: [Candidate], answers: Answers) -> Verdict? {
  tapped = try matches.tapped
  verdict.of(likely, matches.candidates, answers.clues, tapped.size(), tapped == samples.example)
}

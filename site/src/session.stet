// The call that's being identified: what was tapped, what was answered, and who that points to.
import ./clues { Answers, Clue, Question }
import ./library
import ./mystery { Mystery }
import ./outlook { Matches, Outlook }
import ./recording { Recording }
import ./samples
import ./speaker

pub var recording = Recording()
pub var answers = Answers()
pub var puzzle: Mystery? = none

pub live tapped = @recording.rhythm
pub live heard = @answers.clues
pub live kept_time = @answers.kept_time
pub live has_begun = @tapped is not none or @answers != Answers() or @puzzle is not none

live matches = Matches(@tapped, library.whole_key, @kept_time)
pub live shown = Outlook(@matches, @answers)
pub live candidates = @matches.candidates
pub live likely = @shown.places.map(place => place.candidate)
pub live question = @shown.question

// What's shown is always about the latest rhythm, all the answers and the whole key.
tested claim @shown.matches.tapped == @recording.rhythm and @shown.answers == @answers

tested claim if @recording.rhythm is not none {
  @shown.matches.candidates.map(it => it.caller) == library.callers
}

pub fn tap(now: Int) { @recording.tap(now) }

// Pressing Done or turning to another control means that she's done tapping. A click on nothing
// doesn't, since that may be a finger that missed the pad.
pub fn finish_take() {
  claim not @recording.is_under_way()
  claim @recording.rhythm == old @recording.rhythm and @answers == old @answers

  @recording.finish()
}

pub fn answer(clue: Clue) {
  @recording.finish()
  @answers.give(clue)
}

pub fn skip(asked: Question) {
  @recording.finish()
  @answers.skip(asked)
}

pub fn forget(asked: Question) {
  @recording.finish()
  @answers.forget(asked)
}

pub fn set_kept_time(is_ticked: Bool) {
  claim @answers.kept_time == is_ticked and not @recording.is_under_way()
  claim @recording.rhythm == old @recording.rhythm
  claim @answers.clues == old @answers.clues and @answers.unsure == old @answers.unsure

  @recording.finish()
  @answers.kept_time = is_ticked
}

// Clears the taps, and keeps the answers, which are about the same call.
pub fn clear_taps() { @recording = Recording() }

pub fn start_over() {
  @recording = Recording()
  @answers = Answers()
  @puzzle = none
  speaker.stop()
}

pub fn show_example() {
  start_over()
  @recording = Recording(rhythm: samples.example)
}

pub fn set_mystery(chosen: Mystery?) {
  start_over()
  @puzzle = chosen
}

pub fn reveal_mystery() {
  @recording.finish()
  if edit @puzzle is some(current) { current.is_revealed = true }
}

// The hour whose sky is drawn behind the pad.
pub live sky: Clue = {
  scene_hour = @puzzle?.scene.first_where(clue => clue.question == :hour)
  @answers.clue_for(:hour) else scene_hour else :dawn
}

// The question that's being asked, and the answers so far, any of which can be changed.
import icons { Icon }
import ./clues { Clue, Question }
import ./session

pub view Questions() {
  // The focus stays here when an answer's button goes.
  <section class="panel questions" aria-label="Questions" tabindex="-1">
    <div aria-live="polite" aria-busy={session.recording.is_under_way()}>
      if session.question is some(question) {
        <Ask key={question.name} question={question}/>
      } else {
        <NothingToAsk/>
      }
    </div>
    <details>
      <summary>
        if session.heard.is_empty() {
          "All five questions"
        } else {
          <span>"Your answers: " <b>{session.heard.map(clue => clue.label).join(" · ")}</b></span>
        }
      </summary>
      <div class="answers">
        for question in Question.all { <Answer question={question}/> }
      </div>
    </details>
  </section>
}

view Ask(question: Question) {
  var hour_now = clues.clue_for_hour(local_hour())

  task follow_clock {
    loop {
      await sleep(1m)
      @hour_now = clues.clue_for_hour(local_hour())
    }
  }

  <fieldset class="ask">
    <legend>
      <small>"To separate {session.likely.size} likely callers"</small>
      <h2>{question.prompt}</h2>
    </legend>
    <div class="choices">
      for clue in question.clues() {
        <button class="plain choice" aria-label={clue.label} on.click={session.answer(clue)}>
          <Icon name={picture(clue)}/>
          {clue.label}
          // A mystery call has an hour of its own.
          if clue == @hour_now and session.puzzle is none { <span class="now">"now"</span> }
        </button>
      }
    </div>
    <button class="link" on.click={session.skip(question)}>"I'm not sure"</button>
  </fieldset>
}

fn local_hour() -> Int {
  (Clock.now().ms() / 60_000 + Window.utc_offset_minutes()).floor_div(60).floor_mod(24)
}

view NothingToAsk() {
  <div class="ask">
    <h2>"No more questions"</h2>
    <p class="muted">
      match session.likely.size {
        0 => "There are no likely callers to tell apart."
        1 => "One caller is left. You can check it against anything else that you noticed."
        else => "Nothing else that you could answer would separate these callers."
      }
    </p>
  </div>
}

view Answer(question: Question) {
  live clue = session.answers.clue_for(question)
  live chosen: Text =
    @clue?.name else (if session.answers.is_open(question) { "" } else { "unsure" })

  fn choose(name: Str) {
    match Clue.from_name(name) {
      some(picked) => session.answer(picked)
      none if name == "unsure" => session.skip(question)
      none => session.forget(question)
    }
  }

  <label class.given={@clue is not none}>
    {question.label}
    <select value={@chosen} on.change={choose(value)}>
      <option value="">"–"</option>
      for option in question.clues() { <option value={option.name}>{option.label}</option> }
      <option value="unsure">"Not sure"</option>
    </select>
  </label>
}

table picture(clue: Clue) -> icons.Drawing {
  :rising   => icons.move_up_right
  :level    => icons.move_right
  :falling  => icons.move_down_right
  :seesaw   => icons.activity
  :deep     => icons.arrow_down_to_line
  :middling => icons.fold_vertical
  :shrill   => icons.arrow_up_to_line
  :ground   => icons.sprout
  :midstory => icons.shrub
  :canopy   => icons.tree_deciduous
  :river    => icons.droplet
  :interior => icons.trees
  :edge     => icons.fence
  :dawn     => icons.sunrise
  :day      => icons.sun
  :dusk     => icons.sunset
  :night    => icons.moon
}

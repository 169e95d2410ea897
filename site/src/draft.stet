// A caller that a guide is entering or changing, which needn't be complete yet.
import unicode
import ./caller { Caller, Kind, Name, Pattern, Voice, fewest_notes, most_notes }
import ./clues { Clue, Question }
import ./ranking
import ./recording { Recording }

pub data Draft {
  id: Text,
  recording: Recording = Recording(),
  clues: List<Clue> = [],
  name: Text = "",
  species: Text = "",
  kind: Kind = :bird,
  voice: Voice = :whistle,
  tip: Text = "",
  guide: Text = "",
  // This is as she typed it, so it needn't be a number.
  repeats_every: Text = "",
}

pub fn of(caller: Caller) -> Draft {
  Caller { id, pattern, clues, name, species, kind, voice, tip, guide, .. } = caller
  Draft {
    id,
    recording: Recording(rhythm: copy pattern),
    // `tick` keeps this order, so a tick that's taken back isn't a change.
    clues: Clue.all.filter(clue => clues.has(clue)),
    name,
    species,
    kind,
    voice,
    tip,
    guide,
    repeats_every: if caller.repeats_every is some(notes) { "{notes}" } else { "" },
  }
}

pub fn Draft.tick(edit self, clue: Clue, is_ticked: Bool) {
  ticked = Clue.all.filter(other => if other == clue { is_ticked } else { @clues.has(other) })
  @clues = ticked
}

fn Draft.pattern(self) -> Pattern? { Pattern.of(try @recording.rhythm) }

fn Draft.checked_name(self) -> Name? { Name.of(unicode.trim(@name)) }

fn Draft.checked_repeat(self) -> Int? {
  notes = try unicode.trim(@repeats_every).to_int()
  if 1 <= notes < (try @pattern()).size() { notes } else { none }
}

fn Draft.has_bad_repeat(self) -> Bool {
  not unicode.trim(@repeats_every).is_empty() and @checked_repeat() is none
}

// The caller as it would be saved. A sample that a guide has changed is no longer a sample.
pub fn Draft.finished(self) -> Caller? {
  // Whatever she typed is saved as the number that it is, or isn't saved at all.
  claim if result is some(caller) {
    if unicode.trim(@repeats_every).is_empty() {
      caller.repeats_every is none
    } else {
      caller.repeats_every is some(notes) and unicode.trim(@repeats_every).to_int() == notes
    }
  }

  if @has_bad_repeat() { return none }
  @named(try @checked_name())
}

// The caller under a stand-in name, so that it can be heard before it has one.
pub fn Draft.preview(self) -> Caller? { @named("this call") }

fn Draft.named(self, name: Name) -> Caller? {
  Caller {
    id: @id,
    name,
    pattern: try @pattern(),
    clues: @clues,
    species: unicode.trim(@species),
    kind: @kind,
    voice: @voice,
    tip: unicode.trim(@tip),
    guide: unicode.trim(@guide),
    repeats_every: @checked_repeat(),
  }
}

// What stops it from being saved.
pub fn Draft.problem(self) -> Text? {
  pattern = @pattern()
    else return "Tap a rhythm of {fewest_notes} to {most_notes} notes. For a shorter call, tap it twice over."

  if @has_bad_repeat() {
    return "A pattern of {pattern.size()} notes can repeat every 1 to {pattern.size() - 1}. Give a whole number in that range, or leave it blank."
  }

  if @checked_name() is none { return "Give the caller a name." }
  none
}

// The callers that a trainee could take this one for, even after every question.
pub fn Draft.lookalikes(self, callers: [Caller]) -> List<Text> {
  ours = @preview() else return []
  ranking.compare_all(ours.pattern, callers.filter(caller => caller.id != @id))
    .filter(other => other.is_close() and could_be_confused(ours, other.caller))
    .map(other => other.caller.name)
}

// The hour is left out, since it never rules a caller out.
fn could_be_confused(a: Caller, b: Caller) -> Bool {
  Question.all.all(
    question => question == :hour or question.clues().any(clue => a.suits(clue) and b.suits(clue))
  )
}

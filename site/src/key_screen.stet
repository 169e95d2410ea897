// The senior guides' screen, which lists every caller in the key.
import fields
import icons { Icon }
import uploads
import extra/data_table
import ./caller { Caller }
import ./clues { Question }
import ./editor
import ./library
import ./made_up { Mark }
import ./name_tag { NameTag }
import ./play_button { PlayButton }
import ./speaker
import ./strip { Strip }

// A caller as the table searches and sorts it.
data Entry {
  id: Text,
  name: Text,
  species: Text,
  sound: Text,
  place: Text,
  hour: Text,
  source: Text,
  warning: Text,
}

Entry is fields.Fields

fn entry_for(caller: Caller) -> Entry {
  mark = made_up.mark(caller)
  Entry {
    id: caller.id,
    name: caller.name,
    species: caller.species,
    sound: ticked(caller, [:tune, :pitch]),
    place: ticked(caller, [:height, :habitat]),
    hour: ticked(caller, [:hour]),
    source: if mark is some(:sample) { Mark.sample.label } else { caller.guide },
    warning: if mark is some(:rhythm) { Mark.rhythm.label } else { "" },
  }
}

fn ticked(caller: Caller, questions: [Question]) -> Text {
  answers = questions.map(question => caller.clues_for(question).map(clue => clue.label).join(", "))
  answers.filter(text => not text.is_empty()).join("\n")
}

pub view KeyScreen() {
  <section class="key">
    <header class="row">
      <hgroup>
        <h2>"{library.callers.size.with_noun("caller", "callers")} in the key"</h2>
        <p>
          "Senior guides enter the patterns here. They're kept on this device, and shared as a file."
        </p>
      </hgroup>
      <button on.click={library.download()}><Icon name={icons.download}/>"Save a copy"</button>
      <uploads.FileButton
        accept=".json,application/json"
        on.files={for file in value { library.merge(file) }}
      >
        <Icon name={icons.upload}/>"Load a key"
      </uploads.FileButton>
      <button class="primary" on.click={editor.add()}>
        <Icon name={icons.plus}/>"Add a caller"
      </button>
    </header>
    <Callers/>
    <SampleButtons/>
  </section>
}

view Callers() {
  live columns = [
    data_table.column("name", "Caller", width: 245, also_shows: ["species"]),
    data_table.column("rhythm", "Rhythm", sortable: false, width: 265, has_data: false),
    data_table.column("sound", "Pitch", sortable: false, width: 125),
    data_table.column("place", "Place", sortable: false),
    data_table.column("hour", "Hour", sortable: false, width: 105),
    data_table.column("source", "Entered by", width: 115, also_shows: ["warning"]),
    data_table.actions_column("Changes", width: 84),
  ]
  live entries = library.callers.map(entry_for)
  live table =
    data_table.table(@entries, entry => entry.id, @columns, default_sort: "name", is_paged: false)

  <data_table.Search table={@table} label="Search the key"/>
  <data_table.Table
    table={@table}
    class="in-pane callers"
    label="Callers"
    empty="There are no callers yet."
  >
    view cell(entry, field) {
      caller = library.callers.first_where(it => it.id == entry.id) else return
      match field {
        "name" => <NameTag caller={caller}/>
        "rhythm" => <Pattern caller={caller}/>
        "source" => <Source entry={entry}/>
        "actions" => <Buttons caller={caller}/>
        else => <span class="fact">{@table.cell_text(entry, field)}</span>
      }
    }
  </data_table.Table>
}

view Pattern(caller: Caller) {
  <div class="pattern">
    <PlayButton caller={caller}/>
    <Strip
      times={caller.pattern.taps}
      label="{caller.pattern.size()} notes"
      sounding={speaker.sounding_note(caller.id)}
    />
    if caller.repeats_every is some(notes) {
      <span class="repeats">"Repeats every {notes.with_noun("note", "notes")}"</span>
    }
  </div>
}

view Source(entry: Entry) {
  <div>
    <span class="fact">{entry.source}</span>
    if not entry.warning.is_empty() { <span class="fact warning">{entry.warning}</span> }
  </div>
}

view Buttons(caller: Caller) {
  <div class="buttons">
    <button class="ghost icon" aria-label="Edit {caller.name}" on.click={editor.change(caller)}>
      <Icon name={icons.pencil}/>
    </button>
    <button class="ghost icon" aria-label="Remove {caller.name}" on.click={library.remove(caller)}>
      <Icon name={icons.trash_2}/>
    </button>
  </div>
}

view SampleButtons() {
  <div class="row">
    if library.callers.any(caller => caller.is_sample) {
      <button on.click={library.remove_samples()}>"Remove the samples"</button>
    }
    if not library.missing_samples.is_empty() {
      <button on.click={library.restore_samples()}>"Bring back the samples"</button>
    }
  </div>
}

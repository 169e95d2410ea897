import test_tabs { BrowserTab, css, open_tab, role, wait }
import ./caller { Caller }
import ./eyes { dots, headline, is_editing, likely_names, pad_words, saved_callers }
import ./fingers {
  add_this_call, load, open_key, other_device, pad, set_answer, store_key, tap_out,
}
import ./helpers { gibbon, key_text }
import ./samples

with test_tabs

const odd: List<Int> = [150, 1400, 700, 150, 150, 1400]

test "a guide enters a caller, and a trainee finds it after a reload" {
  tab = open_key()
  tab.click("Add a caller")
  tap_out(tab, odd)
  tab.type("Name", " Bay owl ")
  tab.type("Scientific name", "Phodilus badius")
  tab.type("Kind of animal", "frog")
  tab.type("What to listen for next", "It sounds like a flute.")
  tab.type("Your name", "Jumiah")
  tab.click("It fell")
  tab.click("Night")
  tab.click("Save")
  expect not is_editing(tab) and tab.is_visible("20 callers in the key")

  tab.reload()
  tap_out(tab, odd.map(gap => gap * 2))
  expect headline(tab) == "Probably the Bay owl"
  expect tab.texts(css(".likely i")) == ["Phodilus badius"]
  expect tab.attribute(css(".likely .kind"), "aria-label") == "Frog"
  expect tab.texts(css(".tip")) == ["It sounds like a flute. – Jumiah"]
  set_answer(tab, "Tune", "rising")
  expect tab.texts(css(".reason")) == ["It falls in pitch."]
}

test "a form that's half filled says what it still needs" {
  tab = open_key()
  tab.click("Add a caller")
  tab.click("Save")
  expect tab.has_text(css(".problem"), "Tap a rhythm of 4 to 30 notes.")
  tap_out(tab, [300, 300])
  expect tab.has_text(css(".problem"), "Tap a rhythm of 4 to 30 notes.")
  tab.click("Clear the taps")
  tap_out(tab, odd)
  tab.click("Save")
  expect tab.texts(css(".problem")) == ["Give the caller a name."] and is_editing(tab)
}

test "work isn't thrown away without asking" {
  tab = open_key()
  tab.click("Add a caller")
  tab.press("escape")
  expect not is_editing(tab)

  tab.click("Add a caller")
  tab.type("Name", "Bay owl")
  tab.press("escape")
  tab.click("Keep editing")
  expect tab.value("Name") == "Bay owl"
  tab.click("Cancel")
  tab.click("Discard")
  expect not is_editing(tab) and tab.is_visible("19 callers in the key")
}

test "a sample that's changed is the guide's own, and one that's only opened is still a sample" {
  tab = open_key()
  tab.click("Edit Bornean orangutan")
  tab.click("Save")
  tab.click("Edit Bornean gibbon")
  expect tab.is_checked("It rose") and not tab.is_checked("It fell")

  // A stray press on the pad doesn't replace the pattern.
  tab.click(pad)
  tab.type("Name", "Wak-wak")
  tab.click("Save")
  tab.click("Remove the samples")
  expect tab.texts(css(".name")) == ["Wak-wak"] and tab.count(css("circle.note")) == 11
}

test "a guide is warned of a caller that hers could be taken for" {
  tab = open_key()
  tab.click("Add a caller")
  tap_out(tab, [200, 200, 900, 200, 200, 900, 200, 200])
  expect tab.has_text(css(".lookalikes"), "for the File-eared tree frog or Indian cuckoo.")
  tab.click("Shrill")
  expect tab.has_text(css(".lookalikes"), "for the Indian cuckoo.")
  tab.click("It rose")
  expect tab.count(css(".lookalikes")) == 0
}

test "a call that isn't in the key can be added from where it was tapped" {
  tab = open_tab("/")
  tap_out(tab, odd)
  set_answer(tab, "Hour", "night")
  tab.click(add_this_call)
  expect tab.is_checked(role(:checkbox, "Night"))
  tab.type("Name", "Bay owl")
  tab.click("Save")
  expect likely_names(tab) == ["Bay owl"]
}

test "a take of four taps or more is offered to the key, though one of 31 can't be saved" {
  set_time_limit(120s)
  tab = open_tab("/")
  store_key(tab, [])
  for taps in [3, 4, 31] {
    tap_out(tab, List.filled(taps - 1, 400))
    tab.click("Done")
    expect pad_words(tab)[0] == "{taps} taps" and tab.is_visible(add_this_call) == (taps > 3)
  }

  tab.click(add_this_call)
  tab.type("Name", "Bay owl")
  tab.click("Save")
  expect is_editing(tab) and saved_callers(tab).is_empty()
  expect tab.texts(css(".problem"))
    == ["Tap a rhythm of 4 to 30 notes. For a shorter call, tap it twice over."]
}

test "the form stays open if the browser can't save" {
  tab = open_key()
  tab.click("Edit Bornean gibbon")
  tab.type("Name", "Wak-wak")
  tab.set_storage_full(true)
  tab.click("Save")
  expect is_editing(tab) and not tab.is_visible("Saved Wak-wak")
  tab.set_storage_full(false)
  wait(1s)
  tab.click("Save")
  expect not is_editing(tab) and tab.is_visible("Saved Wak-wak")
}

test "two guides who each add a caller at the same time both keep theirs" {
  tabs = [open_key(), open_key()]
  for tab in tabs {
    tab.click("Add a caller")
    tap_out(tab, odd)
  }

  for i, tab in tabs {
    tab.type("Name", "Owl {i}")
    tab.click("Save")
  }

  for tab in tabs { expect tab.is_visible("Owl 0") and tab.is_visible("Owl 1") }
}

test "a pause ends a guide's take too" {
  tab = open_key()
  tab.click("Add a caller")
  tap_out(tab, odd)
  wait(20_100ms)
  expect tab.is_visible("Tap here to try it again, at the animal's own speed.")
}

test "Done ends a guide's take, and neither saves nor closes the form" {
  tab = open_key()
  tab.click("Add a caller")
  is_named_first = each(false, true)
  if is_named_first { tab.type("Name", "Bay owl") }
  tap_out(tab, [300, 300, 300, 300])
  tab.click("Done")
  expect tab.is_focused(pad) and not tab.is_visible("Done")
  wait(1s)
  tap_out(tab, odd)
  expect is_editing(tab) and tab.count(css(".problem")) == 0 and tab.stored(:unsent, "key") is none

  if not is_named_first { tab.type("Name", "Bay owl") }
  tab.click("Save")
  tab.type("Search the key", "Bay owl")
  expect tab.texts(css(".name")) == ["Bay owl"] and tab.count(css("circle.note")) == 7
  expect not tab.has_text(css(".callers"), "Made-up")
}

fn rename_gibbon(tab: BrowserTab, name: Str) {
  tab.click("Edit Bornean gibbon")
  tab.type("Name", name)
  tab.click("Save")
}

test "Save doesn't write over what another tab saved while the form was open" {
  (tab, other) = (open_key(), open_key())
  tab.click("Edit Bornean gibbon")
  rename_gibbon(other, "Wak-wak")
  tab.type("Your name", "Jumiah")
  tab.click("Save")
  expect other.texts(css(".name")).has("Wak-wak") and is_editing(tab)
  expect tab.is_visible("The Wak-wak has been changed since you opened it, perhaps in another tab.")
  tab.click("Keep editing")
  expect other.texts(css(".name")).has("Wak-wak") and tab.value("Your name") == "Jumiah"
}

test "a yes replaces the newer version, but not one that's saved while the question is open" {
  (tab, other) = (open_key(), open_key())
  tab.click("Edit Bornean gibbon")
  rename_gibbon(other, "Wak-wak")
  tab.type("Name", "Kelawat")
  tab.click("Save")
  other.click("Edit Wak-wak")
  other.type("Name", "Owa")
  other.click("Save")
  tab.click("Replace it")
  expect other.is_visible("Owa") and tab.has_text(css("body"), "The Owa has been changed")
  wait(1s)
  tab.click("Replace it")
  expect other.is_visible("Kelawat") and other.is_visible("19 callers in the key")
  expect not is_editing(tab)
}

test "changes that couldn't be saved, and were then discarded, don't replace the entry later" {
  tab = open_key()
  rename_gibbon(tab, "Wak-wak")
  tab.click("Edit Wak-wak")
  tab.type("Name", "A mistake")
  tab.set_storage_full(true)
  tab.click("Save")
  tab.click("Cancel")
  tab.click("Discard")
  tab.set_storage_full(false)
  tab.click("Remove Tokay gecko")
  tab.reload()
  tab.click("The key")
  expect tab.texts(css(".name")).has("Wak-wak")
}

fn as_file(tab: BrowserTab) -> Text {
  tab.click("Save a copy")
  (tab.downloads().last() else panic("no file was offered")).text()
}

test "a Save that fails says so, and leaves the key as it was, whatever it held" {
  set_time_limit(120s)
  tab = open_key()
  stored = each(none, some(key_text(samples.all[..3])), some("not a key"))
  tab.store(:unsent, "key", stored)
  tab.set_storage_full(true)

  // This change can't be saved either, but she meant it, so the page goes on showing it.
  if each(false, true) { tab.click("Remove Helmeted hornbill") }
  before = as_file(tab)

  tab.click(each("Add a caller", "Edit Bornean gibbon"))
  tap_out(tab, [300, 300, 300])
  tab.type("Name", "Bay owl")
  tab.click("Save")
  expect is_editing(tab) and tab.has_text(css("body"), "couldn't be saved")
  tab.click("Cancel")
  tab.click("Discard")
  expect as_file(tab) == before and tab.stored(:unsent, "key") == stored
}

test "the browser asks before a reload takes a caller that hasn't been saved" {
  tab = open_key()
  tab.click("Add a caller")
  tap_out(tab, odd)
  tab.reload()
  expect tab.browser_messages() == ["Leave site?"]
}

table Ending | asks: Bool {
  untouched  | false
  left_open  | true
  kept       | true
  not_saved  | true
  saved      | false
  discarded  | false
}

test "leaving the page asks exactly when there's a change that would be lost" {
  set_time_limit(120s)
  tab = open_key()
  tab.click("Edit Bornean gibbon")
  ending = each(Ending.all)
  if ending != :untouched {
    match each(0..3) {
      0 => tap_out(tab, [300, 300, 300])
      1 => tab.click("Night")
      else => tab.type("What to listen for next", "Hm")
    }
  }

  tab.set_storage_full(ending == :not_saved)
  if ending is :saved | :not_saved { tab.click("Save") }
  if ending is :kept | :discarded {
    tab.click("Cancel")
    tab.click(if ending == :kept { "Keep editing" } else { "Discard" })
  }

  tab.reload()
  expect tab.browser_messages().has("Leave site?") == ending.asks
}

test "a sample is still a sample after a box is ticked and unticked" {
  tab = open_key()
  tab.click("Edit Bornean gibbon")
  tab.click("Night")
  tab.click("Night")
  tab.click("Save")
  tab.click("Remove the samples")
  expect tab.texts(css(".name")).is_empty()
}

const repeat_field = "Goes on repeating every"

// How often each caller that a search finds is said to repeat.
fn repeats_shown(tab: BrowserTab, search: Str) -> List<Text> {
  tab.click("The key")
  tab.type("Search the key", search)
  tab.texts(css(".callers .repeats"))
}

fn begin_bay_owl(tab: BrowserTab) {
  tab.click("Add a caller")
  tap_out(tab, [140, 610, 1200, 160, 590])
  tab.type("Name", "Bay owl")
}

test "Save refuses a call that repeats in no notes, in all of them or in half of one" {
  tab = open_key()
  begin_bay_owl(tab)
  for typed in ["0", "6", "2.5"] {
    tab.type(repeat_field, typed)
    tab.click("Save")
    expect is_editing(tab) and tab.count(css(".phrase circle")) == 0
    expect tab.has_text(css(".problem"), "can repeat every 1 to 5. Give a whole number")
  }

  // A number that was good needn't be so for a shorter pattern.
  tab.type(repeat_field, "5")
  expect tab.count(css(".problem")) == 0
  tap_out(tab, [300, 300, 300])
  tab.click("Save")
  expect tab.has_text(css(".problem"), "can repeat every 1 to 3.")
  expect tab.stored(:unsent, "key") is none
}

test "the editor draws the phrase, and the key shows its notes after a reload and on another device" {
  set_time_limit(120s)
  tab = open_key()
  begin_bay_owl(tab)
  tab.type(repeat_field, "3")
  expect tab.attribute(css(".phrase svg"), "aria-label")
    == "A phrase with gaps of 150, 600, 1200 ms"
  expect dots(tab, ".phrase circle") == ["0.0%", "7.7%", "38.5%", "100.0%"]
  expect tab.count(css(".phrase .note")) == 3
  tab.click("Save")

  tab.reload()
  expect repeats_shown(tab, "Bay owl") == ["Repeats every 3 notes"]
  expect repeats_shown(tab, "muntjac") == ["Repeats every 1 note"]
  expect repeats_shown(tab, "gibbon").is_empty()
  tab.click("Save a copy")
  fresh = other_device()
  load(fresh, tab.downloads()[0].body)
  expect repeats_shown(fresh, "Bay owl") == ["Repeats every 3 notes"]
  fresh.click("Edit Bay owl")
  expect fresh.value(repeat_field) == "3"
}

test "a sample that repeats is still a sample after its number is changed and put back" {
  tab = open_key()
  tab.click("Edit Great argus")
  tab.type(repeat_field, "x")
  tab.type(repeat_field, " 2")
  tab.click("Save")
  expect not is_editing(tab) and tab.stored(:unsent, "key") is none
}

test "a guide is asked to tap at the animal's own speed, in a new entry or an old one" {
  tab = open_key()
  (control, hint) = each(
    ("Add a caller", "One tap for each note, at the animal's own speed."),
    ("Edit Bornean gibbon", "Tap here to try it again, at the animal's own speed."),
  )
  tab.click(control)
  expect tab.texts(css("dialog .words span")) == [hint]
}

test "Save on an unchanged form puts back a caller that another tab removed, just as it was" {
  set_time_limit(120s)
  (tab, other) = (open_key(), open_key())
  begin_bay_owl(tab)
  tab.click("Save")
  name = each("Bay owl", "Tokay gecko")
  for one in [tab, other] { one.type("Search the key", name) }
  before = tab.texts(css(".callers"))
  expect tab.has_text(css(".callers"), "Made-up sample") == (name == "Tokay gecko")

  tab.click("Edit {name}")
  other.click("Remove {name}")
  expect other.is_visible("19 callers in the key")
  tab.click("Save")
  expect not is_editing(tab) and tab.is_visible("Saved {name}")
  for one in [tab, other] {
    expect one.is_visible("20 callers in the key") and one.texts(css(".callers")) == before
  }
}

test "Save on an unchanged form closes it, and leaves another tab's new tip" {
  (tab, other) = (open_key(), open_key())
  for one in [tab, other] { one.click("Edit Tokay gecko") }
  other.type("What to listen for next", "It winds down.")
  other.click("Save")
  tab.click("Save")
  expect not is_editing(tab)
  tab.click("Edit Tokay gecko")
  expect tab.value("What to listen for next") == "It winds down."
}

// What another tab does to a caller while its form is open.
type Meanwhile = nothing | removes | changes | brings_back_sample

test "Save closes the form only once the key has its caller, and loses no newer version" {
  set_time_limit(120s)
  (sample, bystander) = (samples.all[0], samples.all[1])

  // The form would tidy the order of these clues, and the tip's spaces.
  own = Caller { ..sample, is_sample: false, clues: [:night, :rising], tip: " Hers " }
  opened = each(sample, own)
  newer: List<Caller> = match each(Meanwhile.all) {
    :nothing => [opened]
    :removes => []
    :changes => [Caller { ..own, tip: "Newer" }]
    :brings_back_sample => [sample]
  }

  tab = open_tab("/")
  store_key(tab, [bystander, opened])
  for control in ["The key", "Edit {opened.name}"] { tab.click(control) }
  (is_heard, is_full) = each((true, false), (false, false), (true, true))
  store_key(tab, [bystander] + newer, is_heard: is_heard)
  tab.set_storage_full(is_full)
  tab.click("Save")
  if is_full and newer.is_empty() {
    expect tab.has_text(css(".problem"), "couldn't be saved") and saved_callers(tab) == [bystander]
    tab.set_storage_full(false)
    wait(1s)
    tab.click("Save")
  }

  expect not is_editing(tab) and saved_callers(tab) == [bystander, newer.first() else opened]
}

test "Save on an unchanged form needs no room, and keeps a change that's waiting to be saved" {
  tab = open_key()
  tab.set_storage_full(true)
  for control in ["Remove Tokay gecko", "Edit Bornean gibbon", "Save"] { tab.click(control) }
  expect not is_editing(tab) and tab.is_visible("18 callers in the key")
}

test "a guide can reach Save on a tall phone" {
  tab = open_key()
  tab.resize(430, 932)
  tab.click("Edit Bornean gibbon")
  tab.scroll_by(css("dialog"), 0, 3000)
  save = tab.bounding_box("Save")
  expect save.y + save.height <= 932
}

test "the editor is wholly inside a window of any size" {
  tab = open_key()
  tab.click("Edit Bornean gibbon")
  wait(1s)
  for width in [340, 430, 768, 1280] {
    for height in 320..=1120 by 80 {
      tab.resize(width, height)
      editor = tab.bounding_box(css("dialog"))
      expect 0 <= editor.x and editor.x + editor.width <= F64(width)
      expect 0 <= editor.y and editor.y + editor.height <= F64(height)
    }
  }
}

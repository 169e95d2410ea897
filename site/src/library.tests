import test_tabs { BrowserTab, css }
import ./caller { Caller }
import ./eyes { saved_callers, saved_names }
import ./fingers { load, open_key, other_device, store_key }
import ./helpers { key_text, older_samples, steady_caller }
import ./samples

with test_tabs

// The file of a guide who has renamed the gibbon and removed the tokay.
fn guides_file() -> List<u8> {
  tab = open_key()
  tab.click("Edit Bornean gibbon")
  tab.type("Name", "Wak-wak")
  tab.click("Save")
  tab.click("Remove Tokay gecko")
  tab.click("Save a copy")
  tab.downloads()[0].body
}

test "a key goes from one device to another, and loading it twice changes nothing" {
  (file, tab) = (guides_file(), other_device())
  tab.click("Remove the samples")
  load(tab, file)
  expect tab.is_visible("Added 18 callers, and replaced 0") and tab.is_visible("Wak-wak")
  load(tab, file)
  expect tab.is_visible("Added 0 callers, and replaced 0")
    and tab.is_visible("18 callers in the key")
}

test "loading asks before it replaces a caller, and never removes one" {
  replaces = each(true, false)
  (file, tab) = (guides_file(), other_device())
  tab.click("Remove Great argus")
  load(tab, file)
  expect tab.is_visible(
    "The file has another version of the Bornean gibbon (which it calls Wak-wak)."
  )
  tab.click(if replaces { "Use the file's" } else { "Keep mine" })
  expect tab.is_visible("Added 1 caller, and replaced {if replaces { 1 } else { 0 }}")
  expect tab.is_visible("Wak-wak") == replaces and tab.is_visible("Bornean gibbon") != replaces
  expect tab.is_visible("19 callers in the key") and tab.is_visible("Tokay gecko")
}

test "a file that isn't a key changes nothing" {
  tab = open_key()
  load(tab, each("", `{"birds":[]}`, `{"callers":[{"id":"a"}]}`))
  expect tab.is_visible("That file isn't a key, so nothing was changed.")
  expect tab.is_visible("19 callers in the key")
}

fn named(id: Text, name: Text) -> Caller { Caller { ..steady_caller(name, []), id } }

test "a yes doesn't cover a version that another tab saved while the question was open" {
  tab = open_key()
  store_key(tab, [named("a", "Our owl"), named("b", "Our frog")])
  load(tab, key_text([named("a", "Their owl"), named("b", "Their frog")]))
  newer = [named("a", "Our newer owl"), named("b", "Our frog")]
  store_key(tab, newer, is_heard: each(true, false))
  tab.click("Use the file's")
  expect saved_names(tab) == ["Our newer owl", "Their frog"]
  expect tab.is_visible("Added 0 callers, and replaced 1")
}

test "a file doesn't replace an entry that this tab hasn't heard of yet" {
  tab = open_key()
  store_key(tab, [named("a", "Our owl")], is_heard: false)
  load(tab, key_text([named("a", "Their owl"), named("b", "Their frog")]))
  expect tab.is_visible("Replace 1 caller?")
  tab.click("Keep mine")
  expect saved_names(tab) == ["Our owl", "Their frog"]
}

test "a file that isn't text changes nothing" {
  tab = open_key()
  load(tab, [0xff, 0xd8, 0xff])
  expect tab.is_visible("That file isn't a key, so nothing was changed.")
}

test "a file that there's no room for isn't said to have been added, and costs no entry" {
  tab = open_key()
  store_key(tab, [named("a", "Our owl")])
  tab.set_storage_full(true)
  load(tab, key_text([named("b", "Their frog")]))
  expect tab.has_text(css("body"), "couldn't be saved")
  expect not tab.is_visible("Added 1 caller, and replaced 0") and saved_names(tab) == ["Our owl"]
}

test "Undo brings back the entry that was removed, even if this tab had drawn an older one" {
  tab = open_key()
  store_key(tab, [named("a", "Our owl")])
  store_key(tab, [named("a", "Our newer owl")], is_heard: false)
  tab.click("Remove Our owl")
  expect saved_names(tab).is_empty()
  tab.click("Undo")
  expect saved_names(tab) == ["Our newer owl"]
}

test "Escape isn't a yes" {
  tab = open_key()
  store_key(tab, [named("a", "Our owl")])
  load(tab, key_text([named("a", "Their owl")]))
  tab.press("escape")
  expect saved_names(tab) == ["Our owl"] and tab.is_visible("Added 0 callers, and replaced 0")
}

test "Remove the samples leaves one that was changed in a tab that this one hasn't heard from" {
  tab = open_key()
  store_key(tab, [named("gibbon", "Wak-wak")] + samples.all[1..], is_heard: false)
  tab.click("Remove the samples")
  expect saved_names(tab) == ["Wak-wak"] and tab.is_visible("Removed 18 samples")
}

test "a file's made-up sample doesn't replace the entry that a guide made of it" {
  tab = open_key()
  store_key(tab, [named("gibbon", "Wak-wak"), named("a", "Our owl")])
  load(tab, key_text([samples.all[0], named("a", "Their owl")]))
  is_about_one = tab.is_visible("Replace 1 caller?")
  tab.click("Use the file's")
  expect saved_names(tab) == ["Wak-wak", "Their owl"] and is_about_one
}

test "Undo brings back a guide's entry, even if the sample that she made it from is back" {
  tab = open_key()
  store_key(tab, [named("gibbon", "Wak-wak")])
  tab.click("Remove Wak-wak")
  if each(true, false) {
    tab.click("Bring back the samples")
  } else {
    load(tab, key_text(samples.all))
  }

  tab.click("Undo")
  expect saved_names(tab) == ["Wak-wak"] + samples.all[1..].map(caller => Text(caller.name))
}

test "Undo leaves a guide's version that a file has brought in meanwhile, even an older one" {
  owl = named("a", "Bay owl")
  tab = open_key()
  store_key(tab, [Caller { ..owl, tip: "Newer" }])
  tab.click("Remove Bay owl")
  load(tab, key_text([Caller { ..owl, tip: "Older" }]))
  tab.click("Undo")
  expect saved_callers(tab) == [Caller { ..owl, tip: "Older" }]
}

test "the question names the entry that she'd lose, when the file calls it something else" {
  tab = open_key()
  store_key(tab, [named("a", "Bay owl")])
  load(tab, key_text([named("a", "Frogmouth")]))
  expect tab.has_text(css("dialog"), "Bay owl")
}

// What a file may have of one of our callers.
fn versions_of(ours: Caller) -> List<List<Caller>> {
  [[], [ours], [Caller { ..ours, tip: "A new tip" }], [Caller { ..ours, name: "Another name" }]]
}

test "the question names exactly the entries that a yes replaces" {
  set_time_limit(120s)
  (owl, frog) = (named("a", "Bay owl"), named("b", "Rock frog"))
  file = versions_of(owl)[each(0..4)] + versions_of(frog)[each(0..4)]
  tab = open_key()
  store_key(tab, [owl, frog])
  load(tab, key_text(file))
  question = tab.texts(css("dialog")).join("")
  if not question.is_empty() { tab.click("Use the file's") }
  for ours in [owl, frog] {
    is_kept = (tab.stored(:unsent, "key") else "").contains(json.encode(ours))
    expect question.contains(ours.name) == not is_kept
  }
}

test "an older page's untouched samples raise no question, whether they're in the file or the key" {
  tab = open_key()
  tab.store(:unsent, "key", each(none, some(key_text(older_samples))))
  load(tab, key_text(each(older_samples, samples.all)))
  expect tab.count(css("dialog")) == 0 and tab.is_visible("Added 0 callers, and replaced 0")
}

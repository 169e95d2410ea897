import test_tabs { BrowserTab, css, open_tab, role }
import ./fingers { load, open_key, tap_out }
import ./helpers { key_text, steady_caller }

with test_tabs

// A guide's key that has lost its last character.
fn damaged(name: Text) -> Text {
  whole = key_text([steady_caller(name, [])])
  whole.first_bytes(whole.size - 1)
}

fn open_with(text: Str) -> BrowserTab {
  tab = open_key()
  tab.store(:unsent, "key", text)
  tab.reload()
  tab.click("The key")
  tab
}

fn warnings(tab: BrowserTab) -> List<Text> { tab.texts(css(".unreadable p")) }

fn saved_as_files(tab: BrowserTab) -> List<Text> {
  tab.click("Save it as a file")
  tab.downloads().map(file => file.text())
}

const kept =
  "An earlier key on this device couldn't be read. It's been kept, but its callers aren't shown."

test "there's no warning about a key that can be read" {
  tab = open_key()
  tab.click("Remove Tokay gecko")
  tab.reload()
  expect warnings(tab).is_empty()
}

test "a saved key that can't be read is reported" {
  tab = open_key()
  tab.store(:unsent, "key", "not a key")
  tab.reload()
  expect tab.has_text(css(".alert"), "couldn't be read")
}

test "the warning waits for a take to end" {
  tab = open_tab("/")
  tap_out(tab, [400, 400, 400])
  tab.store(:unsent, "key", "not a key")
  expect warnings(tab).is_empty()
  tab.click("Done")
  expect warnings(tab)
    == ["The key that was saved on this device couldn't be read, so these are the samples."]
}

test "the warning and the text outlast changes to the key, and a reload" {
  (tab, other) = (open_with(damaged("Bay owl")), open_tab("/"))
  tab.click("Remove Tokay gecko")
  expect warnings(tab) == [kept] and warnings(other) == [kept]
  tab.click("Remove the samples")
  tab.reload()
  expect warnings(tab) == [kept] and saved_as_files(tab) == [damaged("Bay owl")]
}

test "it can be saved as a file before any change, and then mended and loaded" {
  tab = open_with(damaged("Bay owl"))
  expect not tab.is_visible("Discard it")
  load(tab, saved_as_files(tab)[0] + "}")
  expect tab.is_visible("Bay owl") and warnings(tab) == [kept]
}

test "a second key that can't be read doesn't take the place of the first" {
  tab = open_with(damaged("Bay owl"))
  tab.click("Remove Tokay gecko")
  tab.store(:unsent, "key", damaged("Rail babbler"))
  if each(true, false) { tab.click("Remove Great argus") }
  expect saved_as_files(tab) == [damaged("Bay owl"), damaged("Rail babbler")]
}

test "it isn't written over when there's no room to set it aside" {
  tab = open_with(damaged("Bay owl"))
  tab.set_storage_full(true)
  tab.click("Remove Tokay gecko")
  tab.reload()
  expect saved_as_files(tab) == [damaged("Bay owl")]
}

test "it's discarded only after a yes, and the key that's in use stays" {
  (tab, other) = (open_with(damaged("Bay owl")), open_tab("/"))
  tab.click("Remove Tokay gecko")
  tab.click("Discard it")
  tab.click("Keep it")
  expect warnings(tab) == [kept] and tab.stored_keys(:unsent) == ["key", "key.unread"]
  tab.click("Discard it")
  tab.click(role(:button, "Discard"))
  expect warnings(tab).is_empty() and warnings(other).is_empty()
  expect tab.stored_keys(:unsent) == ["key"] and tab.is_visible("18 callers in the key")
}

test "the warning fits a small phone" {
  tab = open_with(damaged("Bay owl"))
  tab.click("Remove Tokay gecko")
  tab.resize(340, 700)
  expect not tab.overflows_horizontally(css("html"))
}

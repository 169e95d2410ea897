import test_tabs { css, open_tab }
import ./eyes { headline, likely_names }
import ./fingers { open_key, tap_out }
import ./helpers { quick_gibbon }

with test_tabs

test "a caller's row shows its rhythm and what's known of it" {
  tab = open_key()
  expect tab.is_visible("19 callers in the key")
  tab.type("Search the key", "gekko")
  expect tab.texts(css(".name")) == ["Tokay gecko"]
  expect tab.texts(css(".fact"))
    == ["It fell Middling", "Partway up Forest edge", "Dusk, Night", "Made-up sample"]

  // Its third note comes 1,270 ms into a call of 4,420.
  expect tab.count(css("circle.note")) == 8
  expect tab.attribute(css("circle.note:nth-of-type(3)"), "cx") == "28.7%"
}

test "a caller that's removed stops being matched, and stays removed" {
  tab = open_tab("/")
  tap_out(tab, quick_gibbon)
  tab.click("The key")
  tab.click("Remove Bornean gibbon")
  tab.click("Identify")
  expect likely_names(tab).size == 3 and not likely_names(tab).has("Bornean gibbon")
  tab.reload()
  tab.click("The key")
  expect tab.is_visible("18 callers in the key")
}

test "Undo brings back a caller, and keeps what another tab did meanwhile" {
  (tab, other) = (open_key(), open_key())
  tab.click("Remove Bornean gibbon")
  other.click("Remove Bornean orangutan")
  tab.click("Undo")
  for window in [tab, other] {
    expect window.is_visible("18 callers in the key") and window.is_visible("Bornean gibbon")
  }
}

test "the samples can all be removed, and brought back" {
  tab = open_key()
  tab.click("Remove the samples")
  expect tab.is_visible("There are no callers yet.")
  tab.click("Identify")
  tap_out(tab, quick_gibbon)
  expect headline(tab) == "The key is empty"
  tab.click("The key")
  tab.click("Bring back the samples")
  expect tab.is_visible("19 callers in the key")
}

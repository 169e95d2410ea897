import test_tabs { BrowserTab, css }
import ./fingers { leaders, load, open_key, other_device, tap_out, whole_gibbon }

with test_tabs

// The marks that are shown in one part of the page.
fn marks_in(tab: BrowserTab, part: Str) -> List<Text> {
  words = tab.texts(css(part)).join(" ")
  all: List<Text> = ["Made-up sample", "Made-up rhythm"]
  all.filter(mark => words.contains(mark))
}

// The gibbon's marks under The key, and then in the list when these gaps are tapped.
fn gibbons_marks(tab: BrowserTab, gaps: [Int]) -> (List<Text>, List<Text>) {
  tab.click("The key")
  tab.type("Search the key", "Bornean gibbon")
  in_key = marks_in(tab, ".callers")
  tab.click("Identify")
  tap_out(tab, gaps)
  expect leaders(tab) == ["No. 1: Bornean gibbon, 100"]
  in_list = marks_in(tab, ".first")
  tab.click("The key")
  (in_key, in_list)
}

fn change_gibbons_tip(tab: BrowserTab) {
  tab.click("Edit Bornean gibbon")
  tab.type("What to listen for next", "She sings from the tallest tree.")
  tab.type("Your name", "Jumiah")
  tab.click("Save")
}

test "a sample with a new tip is the guide's own, but its rhythm is marked, here and in her file" {
  set_time_limit(120s)
  tab = open_key()
  change_gibbons_tip(tab)
  expect gibbons_marks(tab, whole_gibbon) == (["Made-up rhythm"], ["Made-up rhythm"])
  tab.click("Remove the samples")
  tab.reload()
  tab.click("The key")
  expect tab.texts(css(".name")) == ["Bornean gibbon"]
  expect tab.texts(css(".fact"))[3..] == ["Jumiah", "Made-up rhythm"]

  tab.click("Save a copy")
  fresh = other_device()
  load(fresh, tab.downloads()[0].body)
  fresh.click("Use the file's")
  expect gibbons_marks(fresh, whole_gibbon) == (["Made-up rhythm"], ["Made-up rhythm"])
}

test "the mark goes once another rhythm has been saved" {
  set_time_limit(120s)
  hers: List<Int> = [900, 800, 700, 550, 400, 300, 250]
  tab = open_key()
  change_gibbons_tip(tab)
  tab.click("Edit Bornean gibbon")
  expect marks_in(tab, "dialog") == ["Made-up rhythm"] and tab.has_text(css("dialog"), "Retap it")
  tap_out(tab, hers)
  tab.click("Save")
  expect gibbons_marks(tab, hers) == ([], [])
  tab.reload()
  expect gibbons_marks(tab, hers) == ([], [])
}

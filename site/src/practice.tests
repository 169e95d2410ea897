import test_tabs { BrowserTab, css, open_tab, wait }
import ./eyes { pad_words }
import ./fingers { box, open_key, pad, set_answer, tap_out }
import ./helpers { quick_gibbon }

with test_tabs

fn card(tab: BrowserTab) -> List<Text> { tab.texts(css(".practice h2, .practice p")) }

// A key whose only caller is a changed gibbon, so that the mystery is known.
fn with_one_caller() -> BrowserTab {
  tab = open_key()
  tab.click("Edit Bornean gibbon")
  tab.click("By water")
  tab.click("Save")
  tab.click("Remove the samples")
  tab.click("Identify")
  tab
}

test "a mystery call sets the scene, flashes with its notes, and doesn't give itself away" {
  tab = with_one_caller()
  tab.click("Play me a mystery call")
  expect card(tab) == ["Mystery call", "Dawn · Deep forest · The canopy"]
  expect tab.is_focused(pad)
  wait(300ms)
  expect tab.count(css(".beacon.lit")) == 1 and tab.count(css(".sounding")) == 0
  tap_out(tab, quick_gibbon)
  tab.click("Who was it?")
  expect card(tab) == ["It was the Bornean gibbon", "You got it!"]
}

test "the end of a mystery call is enough to get it" {
  tab = with_one_caller()
  tab.click("Play me a mystery call")
  tap_out(tab, quick_gibbon[5..])
  tab.click("Who was it?")
  expect card(tab) == ["It was the Bornean gibbon", "You got it!"]
}

test "a wrong answer is owned up to, and the next mystery starts afresh" {
  tab = with_one_caller()
  tab.click("Play me a mystery call")
  tap_out(tab, quick_gibbon)
  set_answer(tab, "Tune", "falling")
  tab.click("Who was it?")
  expect card(tab)[1] == "You had the rhythm, but an answer ruled it out."
  wait(1s)
  tab.click("Another")
  expect card(tab)[0] == "Mystery call" and tab.is_visible("Tap the call here")
}

test "a mystery that she didn't keep time with is ruled out if she says that she did" {
  tab = with_one_caller()
  tab.click("Play me a mystery call")
  tap_out(tab, quick_gibbon.map(gap => gap * 6))
  tab.click("Who was it?")
  expect card(tab)[1] == "You got it!"
  tab.click(box)
  expect card(tab)[1] == "You had the rhythm, but an answer ruled it out."
  tab.click("Another")
  expect not tab.is_checked(box)
}

test "New call leaves the mystery" {
  tab = open_tab("/")
  tab.click("Play me a mystery call")
  tab.click("Who was it?")
  expect card(tab)[1] == "Play it again, and try tapping it back."
  tab.click("New call")
  expect card(tab).is_empty()
}

test "playing a mystery call again ends the take, and so does asking who it was" {
  tab = open_tab("/")
  tab.click("Play me a mystery call")
  for control in ["Play it again", "Who was it?"] {
    tap_out(tab, [400, 400, 400])
    expect tab.is_visible("Done")
    tab.click(control)
    expect not tab.is_visible("Done") and pad_words(tab) == ["4 taps", "Tap here to try it again."]
  }
}

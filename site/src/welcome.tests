import test_tabs { css, open_tab }
import ./eyes { caveats, headline }
import ./fingers { add_this_call, pad, set_answer, store_key, tap_out }
import ./helpers { gibbon, steady_caller }

with test_tabs

test "the first screen says how slow a call can be" {
  tab = open_tab("/")
  expect tab.has_text(
    css(".steps"),
    "forgiven in any call whose notes are under ten seconds apart.",
  )
}

test "the first screen says when the speed matters" {
  tab = open_tab("/")
  expect tab.has_text(css(".steps"), "Any speed will do, unless you tick that you kept time")
  expect tab.texts(css(".pad .words span")) == ["One tap for each note."]
}

test "the first screen says how much of a call that goes on is enough" {
  tab = open_tab("/")
  expect tab.has_text(css(".steps"), "For a call that goes on and on, a dozen taps will do.")
}

test "the example finds the gibbon, missed tap and all, and New call goes back" {
  tab = open_tab("/")
  tab.click("Show me an example")
  expect headline(tab) == "The Bornean gibbon leads"
  expect caveats(tab) == ["Allowing for one missed tap"]
  tab.click("New call")
  expect tab.is_visible("Heard something that you can't see?")
}

test "one caller of each shape can be played, and the keys are then on the pad" {
  tab = open_tab("/")
  expect tab.texts(css(".shape .name"))
    == ["Bornean gibbon", "Great argus", "Bornean horned frog", "Maroon langur"]
  tab.click("Play Great argus")
  expect tab.is_visible("Stop Great argus") and tab.is_focused(pad)
}

test "the example's invented rhythm is never offered to the key, but her own is" {
  tab = open_tab("/")
  tab.click("Show me an example")
  set_answer(tab, "Height", "ground")
  expect headline(tab) == "No caller fits all of that"
  expect not tab.is_visible(add_this_call)

  // Two taps are too few to take the example's place.
  tap_out(tab, [400])
  tab.click("Done")
  expect not tab.is_visible(add_this_call)

  tap_out(tab, gibbon)
  expect tab.value("Height") == "ground" and tab.is_visible(add_this_call)
}

test "nor is she told to have the example added, when the key has nothing like it" {
  tab = open_tab("/")
  store_key(tab, [steady_caller("Bay owl", [])])
  tab.click("Show me an example")
  expect headline(tab) == "Nothing in the key has that rhythm"
  expect not tab.has_text(css(".findings"), "add it") and not tab.is_visible(add_this_call)
  tap_out(tab, gibbon)
  expect tab.has_text(css(".findings"), "add it") and tab.is_visible(add_this_call)
}

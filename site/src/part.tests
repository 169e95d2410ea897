// Calls that were only heard in part, as a trainee and a guide meet them on the page.
import test_tabs { BrowserTab, css, open_tab }
import ./caller { Caller }
import ./eyes { caveats, headline, joint_first, leaders, likely_names }
import ./fingers { add_this_call, open_key, set_answer, store_key, tap_out }
import ./helpers { gibbons_end, gibbons_family }
import ./rhythm { Rhythm }

with test_tabs

fn readings(tab: BrowserTab) -> List<Text> { tab.texts(css(".first .workings li:nth-child(3)")) }

test "the last six notes of a call find its family, and each says which notes they were" {
  tab = open_tab("/")
  tap_out(tab, gibbons_end)
  expect leaders(tab) == joint_first(gibbons_family, 90)
  expect readings(tab)
    == ["Notes 6 to 11 of 11", "Notes 6 to 11 of 12", "Notes 4 to 9 of 10", "Notes 3 to 8 of 9"]

  card = ".likely > li:first-child"
  expect not tab.has_text(css(card), "notes to your")
  expect tab.count(css("{card} .faint")) == 5 and tab.count(css("{card} .thread")) == 6
  expect tab.attribute(css("{card} .pair svg"), "aria-label")
    == "Your 6 taps beside notes 6 to 11 of the Bornean gibbon"
}

test "a lone caller that matched in part is only a perhaps, and the call can be added as a new one" {
  tab = open_tab("/")
  tap_out(tab, gibbons_end)

  // The steady callers are barely likely, but as whole calls.
  expect likely_names(tab).has("Black-crowned pitta") and not tab.is_visible(add_this_call)
  set_answer(tab, "Height", "canopy")
  expect likely_names(tab).size == 4 and tab.is_visible(add_this_call)
  set_answer(tab, "Tune", "rising")
  expect headline(tab) == "Perhaps the Bornean gibbon"
  expect tab.has_text(css(".verdict"), "Listen for the whole call.")

  tab.click(add_this_call)
  tab.type("Name", "Bay owl")
  tab.click("Save")
  expect headline(tab) == "The Bay owl leads" and not tab.is_visible(add_this_call)
}

test "the example isn't offered to the key when it matches in part either" {
  longer = Rhythm.from_gaps([90, 3000, 90, 560, 520, 410, 630, 205, 170, 125, 110, 90, 3000, 90])
  tab = open_tab("/")
  store_key(tab, [Caller { id: "a", name: "Bay owl", pattern: longer }])
  tab.click("Show me an example")
  expect headline(tab) == "Perhaps the Bay owl" and not tab.is_visible(add_this_call)
}

test "five taps are six once a missed one is mended" {
  tab = open_tab("/")
  tap_out(tab, [430, 590, 210, 180])
  expect leaders(tab) == joint_first(gibbons_family, 82)

  // With a note in doubt, an earlier run of the gibbon's fits as well, and that's preferred.
  expect readings(tab)[0] == "Notes 4 to 9 of 11"
  expect caveats(tab) == List.filled(4, "Allowing for one missed tap")
}

test "a guide is warned of a caller that hers is a part of" {
  tab = open_key()
  tab.click("Add a caller")
  tap_out(tab, gibbons_end)
  for answer in ["It rose", "The canopy"] { tab.click(answer) }
  expect tab.has_text(css(".lookalikes"), "take this for the Bornean gibbon.")
}

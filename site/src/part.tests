// Calls that were only heard in part, as a trainee and a guide meet them on the page.
import test_tabs { BrowserTab, css, open_tab }
import ./fingers { leaders, open_key, tap_out }

with test_tabs

const gibbons_end: List<Int> = [430, 330, 260, 210, 180]

fn the_four(score: Int) -> List<Text> {
  ["Bornean gibbon", "Helmeted hornbill", "Plaintive cuckoo", "White-bellied woodpecker"].map(
    name => "Joint 1: {name}, {score}"
  )
}

fn readings(tab: BrowserTab) -> List<Text> { tab.texts(css(".first .workings li:nth-child(3)")) }

test "the last six notes of a call find its family, and each says which notes they were" {
  tab = open_tab("/")
  tap_out(tab, gibbons_end)
  expect leaders(tab) == the_four(90)
  expect readings(tab)
    == ["Notes 6 to 11 of 11", "Notes 6 to 11 of 12", "Notes 4 to 9 of 10", "Notes 3 to 8 of 9"]

  gibbon = ".likely > li:first-child"
  expect not tab.has_text(css(gibbon), "notes to your")
  expect tab.count(css("{gibbon} .faint")) == 5 and tab.count(css("{gibbon} .thread")) == 6
  expect tab.attribute(css("{gibbon} .pair svg"), "aria-label")
    == "Your 6 taps beside notes 6 to 11 of the Bornean gibbon"
}

test "five taps are six once a missed one is mended" {
  tab = open_tab("/")
  tap_out(tab, [430, 590, 210, 180])
  expect leaders(tab) == the_four(82)

  // With a note in doubt, an earlier run of the gibbon's fits as well, and that's preferred.
  expect readings(tab)[0] == "Notes 4 to 9 of 11"
  expect tab.texts(css(".first .caveat")) == List.filled(4, "Allowing for one missed tap")
}

test "a guide is warned of a caller that hers is a part of" {
  tab = open_key()
  tab.click("Add a caller")
  tap_out(tab, gibbons_end)
  for answer in ["It rose", "The canopy"] { tab.click(answer) }
  expect tab.has_text(css(".lookalikes"), "take this for the Bornean gibbon.")
}

// How sure the verdict sounds, as a trainee meets it on the page.
import test_tabs { BrowserTab, css, open_tab }
import ./eyes { caveats, headline, leaders, listing, ruled_out }
import ./fingers { add_this_call, box, store_key, tap_out }
import ./helpers { caller_of }

with test_tabs

const advice = "If the call went on, tap at least six notes."

fn is_advised(tab: BrowserTab) -> Bool { tab.texts(css(".verdict p")).has(advice) }

test "the barbet's first four notes are only perhaps the cicada, and she's told to tap six" {
  tab = open_tab("/")
  tap_out(tab, [700, 700, 220])
  expect headline(tab) == "Perhaps the Empress cicada" and is_advised(tab)
  expect listing(tab) == ["No. 1: Empress cicada, 70"]
  expect not tab.is_visible(add_this_call)

  tab.click("Done")
  tap_out(tab, [1980, 480, 1500])
  expect headline(tab) == "Nothing in the key has that rhythm" and is_advised(tab)
  expect tab.is_visible(add_this_call)

  tab.click("Done")
  tap_out(tab, [700, 700, 220, 220, 220])
  expect headline(tab) == "The Empress cicada leads" and not is_advised(tab)
  expect listing(tab)[..2] == ["No. 1: Empress cicada, 92", "No. 2: Red-crowned barbet, 90"]
}

const faster = "As drawn, it calls faster than you tapped"
const slower = "As drawn, it calls slower than you tapped"

test "a lone caller that's drawn far off her pace is only a perhaps, while the box is ticked" {
  set_time_limit(120s)
  tab = open_tab("/")
  store_key(tab, [caller_of("Bay owl", [400, 400, 800])])
  tab.click(box)
  tap_out(tab, [100, 100, 200])
  expect headline(tab) == "Perhaps the Bay owl" and listing(tab) == ["No. 1: Bay owl, 100"]
  expect caveats(tab) == [slower] and tab.texts(css(".verdict p")) == ["{slower}.", advice]
  expect not tab.is_visible(add_this_call)

  tab.click(box)
  expect headline(tab) == "Probably the Bay owl" and caveats(tab).is_empty() and is_advised(tab)

  tab.click(box)
  tap_out(tab, [1600, 1600, 3200])
  expect headline(tab) == "Perhaps the Bay owl"
  expect caveats(tab) == [faster] and tab.texts(css(".verdict p")) == ["{faster}.", advice]

  tab.click("Done")
  tap_out(tab, [200, 200, 400])
  expect headline(tab) == "Probably the Bay owl" and caveats(tab).is_empty() and is_advised(tab)
}

test "a leader whose drawn notes are off her pace still leads, and its card says so" {
  tab = open_tab("/")
  tab.click(box)
  tap_out(tab, [3280, 2480, 2000, 1680, 1520])
  expect headline(tab) == "The Helmeted hornbill leads" and caveats(tab) == [faster]
  expect listing(tab)[0] == "No. 1: Helmeted hornbill, 90"

  tab.click("Done")
  tap_out(tab, [1650, 1500, 1290, 1050, 840, 645, 495, 390, 315, 270])
  expect listing(tab)[0] == "No. 1: Bornean gibbon, 100" and caveats(tab).is_empty()
}

test "a lone caller with more notes than she tapped, and drawn off her pace, is doubted for both" {
  tab = open_tab("/")
  store_key(tab, [caller_of("Bay owl", [400, 400, 800, 400])])
  tab.click(box)
  tap_out(tab, [100, 100, 200])
  expect headline(tab) == "Perhaps the Bay owl" and listing(tab) == ["No. 1: Bay owl, 92"]
  expect tab.texts(css(".verdict p")) == ["It has 5 notes, and you tapped 4. {slower}.", advice]
}

test "a caller that stays only by a supposed slip is ruled out by a real one" {
  tab = open_tab("/")
  tab.click(box)
  tap_out(tab, [399, 409, 1617, 408, 417])
  expect leaders(tab) == ["No. 1: File-eared tree frog, 100"] and caveats(tab) == [faster]
  tab.click("Done")
  tap_out(tab, [808, 1617, 408, 417])
  expect leaders(tab) == ["No. 1: Indian cuckoo, 90"]
  expect ruled_out(tab).has("File-eared tree frog: It calls faster than you tapped.")
}

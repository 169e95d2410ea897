// How sure the verdict sounds, as a trainee meets it on the page.
import test_tabs { BrowserTab, css, open_tab }
import ./fingers { headline, listing, tap_out }

with test_tabs

const advice = "If the call went on, tap at least six notes."

fn is_advised(tab: BrowserTab) -> Bool { tab.texts(css(".verdict p")).has(advice) }

test "the barbet's first four notes are only perhaps the cicada, and she's told to tap six" {
  tab = open_tab("/")
  tap_out(tab, [700, 700, 220])
  expect headline(tab) == "Perhaps the Empress cicada" and is_advised(tab)
  expect listing(tab) == ["No. 1: Empress cicada, 70"]
  expect not tab.is_visible("Add this call to the key")

  tab.click("Done")
  tap_out(tab, [1980, 480, 1500])
  expect headline(tab) == "Nothing in the key has that rhythm" and is_advised(tab)
  expect tab.is_visible("Add this call to the key")

  tab.click("Done")
  tap_out(tab, [700, 700, 220, 220, 220])
  expect headline(tab) == "The Empress cicada leads" and not is_advised(tab)
  expect listing(tab)[..2] == ["No. 1: Empress cicada, 92", "No. 2: Red-crowned barbet, 90"]
}

import test_tabs { css, open_tab, wait }
import ./caller { Caller }
import ./eyes { headline }
import ./fingers { store_key, tap_out }
import ./helpers { over_and_over, quick_gibbon }
import ./rhythm { Rhythm }

with test_tabs

test "every screen fits a small phone" {
  tab = open_tab("/")
  tab.resize(340, 700)
  expect not tab.overflows_horizontally(css("html"))
  tab.click("Play me a mystery call")
  tap_out(tab, quick_gibbon)
  tab.click("It rose")
  tab.click(css(".questions summary"))
  expect not tab.overflows_horizontally(css("html"))
  tab.click("The key")
  expect not tab.overflows_horizontally(css("html"))
  tab.click("Edit Bornean gibbon")
  expect not tab.overflows_horizontally(css("dialog"))
}

test "forty taps of a call in pairs are drawn on a small phone with no dot on another" {
  set_time_limit(120s)
  tab = open_tab("/")
  tab.resize(340, 1400)
  tap_out(tab, over_and_over([170, 450], 40))
  wait(1s)
  expect not tab.overflows_horizontally(css("html"))

  pair = ".likely > li:first-child .pair"
  frame = tab.bounding_box(css(pair))
  for row in ["yours", "theirs"] {
    dots =
      List.filled_by(40, i => tab.bounding_box(css("{pair} g.{row} circle:nth-of-type({i + 1})")))
    for i, dot in dots {
      expect dot.width.round() == 8.0 and not dots[..i].any(other => other.overlaps(dot))
      expect frame.y <= dot.y and dot.y + dot.height <= frame.y + frame.height
    }
  }
}

test "the longest take is compared with a key of a hundred long patterns" {
  set_time_limit(120s)
  callers = List.filled_by(100, i => {
    pattern = Rhythm.from_gaps(List.filled_by(29, at => 200 + (at * i) % 17 * 40))
    Caller { id: "{i}", name: "Caller {i}", pattern }
  })

  tab = open_tab("/")
  store_key(tab, callers)
  tap_out(tab, List.filled(38, 200))
  expect tab.is_visible("39 taps")
  wait(200ms)
  tap_out(tab, [200])
  expect tab.is_visible("That's as many as the key can use. Press Done when the call ends.")
  expect headline(tab) == "6 callers tie for first"
}

// test/offline.py tries the built site's real service worker.
test "with no signal, the page opens, names a caller and saves a change to the key" {
  tab = open_tab("/")
  tab.set_network(:offline)
  tab.reload()
  tap_out(tab, quick_gibbon)
  expect headline(tab) == "The Bornean gibbon leads"
  tab.click("The key")
  tab.click("Remove Tokay gecko")
  tab.reload()
  tab.click("The key")
  expect tab.is_visible("18 callers in the key")
}

test "random presses never break the page" {
  set_time_limit(120s)
  tab = open_tab("/")
  tap_out(tab, quick_gibbon)
  tab.run_random_steps(80)
}

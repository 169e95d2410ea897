import test_tabs { css, open_blank_tab, open_tab, wait }
import ./caller { Caller }
import ./fingers { gibbon, headline, key_text, open_key, tap_out }
import ./rhythm { Rhythm }

with test_tabs

test "every screen fits a small phone" {
  tab = open_tab("/")
  tab.resize(340, 700)
  expect not tab.overflows_horizontally(css("html"))
  tab.click("Play me a mystery call")
  tap_out(tab, gibbon)
  tab.click("It rose")
  tab.click(css(".questions summary"))
  expect not tab.overflows_horizontally(css("html"))
  tab.click("The key")
  expect not tab.overflows_horizontally(css("html"))
  tab.click("Edit Bornean gibbon")
  expect not tab.overflows_horizontally(css("dialog"))
}

test "a finger taps once, and the pad stays under it as the callers come and go" {
  tab = open_blank_tab()
  tab.add_touch_screen()
  tab.resize(390, 800)
  tab.visit("/")
  before = tab.bounding_box("Tap the rhythm")
  for gap in gibbon + [0] {
    tab.tap("Tap the rhythm")
    expect tab.bounding_box("Tap the rhythm") == before
    wait(Duration.from_ms(gap))
  }

  expect tab.is_visible("11 taps") and headline(tab) == "The Bornean gibbon leads"
}

test "the longest take is compared with a key of a hundred long patterns" {
  set_time_limit(120s)
  callers = List.filled_by(100, i => {
    pattern = Rhythm.from_gaps(List.filled_by(29, at => 200 + (at * i) % 17 * 40))
    Caller { id: "{i}", name: "Caller {i}", pattern }
  })

  tab = open_tab("/")
  tab.store(:unsent, "key", key_text(callers))
  tap_out(tab, List.filled(38, 200))
  expect tab.is_visible("39 taps")
  wait(200ms)
  tap_out(tab, [200])
  expect tab.is_visible("That's as many as the key can use.")
  expect headline(tab) == "6 callers tie for first"
}

// test/offline.py tries the built site's real service worker.
test "with no signal, the page opens, names a caller and saves a change to the key" {
  tab = open_tab("/")
  tab.set_network(:offline)
  tab.reload()
  tap_out(tab, gibbon)
  expect headline(tab) == "The Bornean gibbon leads"
  tab.click("The key")
  tab.click("Remove Tokay gecko")
  tab.reload()
  tab.click("The key")
  expect tab.is_visible("18 callers in the key")
}

test "random presses never break the page" {
  set_time_limit(120s)
  tab = open_tab("/")
  tap_out(tab, gibbon)
  tab.run_random_steps(80)
}

test "a guide can reach Save on a tall phone" {
  tab = open_key()
  tab.resize(430, 932)
  tab.click("Edit Bornean gibbon")
  tab.scroll_by(css("dialog"), 0, 3000)
  save = tab.bounding_box("Save")
  expect save.y + save.height <= 932
}

test "the editor is wholly inside a window of any size" {
  tab = open_key()
  tab.click("Edit Bornean gibbon")
  wait(1s)
  for width in [340, 430, 768, 1280] {
    for height in 320..=1120 by 80 {
      tab.resize(width, height)
      editor = tab.bounding_box(css("dialog"))
      expect 0 <= editor.x and editor.x + editor.width <= F64(width)
      expect 0 <= editor.y and editor.y + editor.height <= F64(height)
    }
  }
}

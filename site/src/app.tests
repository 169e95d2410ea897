import test_tabs { css, open_blank_tab, open_tab, wait }
import ./caller { Caller }
import ./fingers { gibbon, headline, key_text, open_key, over_and_over, tap_out }
import ./rhythm { Rhythm }

with test_tabs

test "every screen fits a small phone" {
  tab = open_tab("/")
  tab.resize(340, 700)
  expect not tab.overflows_horizontally(css("html"))
  tab.click("Play me a mystery call")
  tap_out(tab, gibbon)
  tab.click("It rose")
  tab.click(css(".questions summary"))
  expect not tab.overflows_horizontally(css("html"))
  tab.click("The key")
  expect not tab.overflows_horizontally(css("html"))
  tab.click("Edit Bornean gibbon")
  expect not tab.overflows_horizontally(css("dialog"))
}

test "forty taps of a call in pairs are drawn on a small phone with no dot on another" {
  set_time_limit(120s)
  tab = open_tab("/")
  tab.resize(340, 1400)
  tap_out(tab, over_and_over([170, 450], 40))
  wait(1s)
  expect not tab.overflows_horizontally(css("html"))

  pair = ".likely > li:first-child .pair"
  frame = tab.bounding_box(css(pair))
  for row in ["yours", "theirs"] {
    dots =
      List.filled_by(40, i => tab.bounding_box(css("{pair} g.{row} circle:nth-of-type({i + 1})")))
    for i, dot in dots {
      expect dot.width.round() == 8.0 and not dots[..i].any(other => other.overlaps(dot))
      expect frame.y <= dot.y and dot.y + dot.height <= frame.y + frame.height
    }
  }
}

test "a finger taps once, and the pad stays under it as the callers come and go" {
  tab = open_blank_tab()
  tab.add_touch_screen()
  tab.resize(390, 800)
  tab.visit("/")
  before = tab.bounding_box("Tap the rhythm")
  for gap in gibbon + [0] {
    tab.tap("Tap the rhythm")
    expect tab.bounding_box("Tap the rhythm") == before
    wait(Duration.from_ms(gap))
  }

  expect tab.is_visible("11 taps") and headline(tab) == "The Bornean gibbon leads"
}

test "Done is beside the pad, and nothing moves as it comes and goes" {
  set_time_limit(120s)
  (width, is_editing) = (each(340, 1280), each(false, true))
  tab = open_blank_tab()
  tab.add_touch_screen()
  tab.resize(width, 800)
  tab.visit("/")
  tab.tap("Show me an example")
  if is_editing {
    for control in ["The key", "Edit Bornean gibbon"] { tab.click(control) }
  }

  wait(1s)

  (beside, below) = if is_editing {
    ("Clear the taps", "Played as")
  } else {
    ("Tap again", "It rose")
  }

  controls = ["Tap the rhythm", beside, below]
  before = controls.map(control => tab.bounding_box(control))
  tab.tap("Tap the rhythm")
  expect controls.map(control => tab.bounding_box(control)) == before
  (pad, done) = (before[0], tab.bounding_box("Done"))
  expect pad.x <= done.x and done.x + done.width <= pad.x + pad.width
  expect 0 <= done.y - (pad.y + pad.height) <= 20
  tab.tap("Done")
  expect not tab.is_visible("Done") and controls.map(control => tab.bounding_box(control)) == before
}

test "Done doesn't scroll a pad that's partly out of sight" {
  tab = open_tab("/")
  tab.resize(390, 700)
  tap_out(tab, [400, 400, 400])
  tab.scroll_by(css(".questions"), 0, 230)
  wait(1s)
  before = tab.bounding_box("Tap the rhythm")
  tab.click("Done")
  wait(1s)
  expect before.y < 0 and tab.bounding_box("Tap the rhythm") == before
  expect tab.is_focused("Tap the rhythm")
}

test "the longest take is compared with a key of a hundred long patterns" {
  set_time_limit(120s)
  callers = List.filled_by(100, i => {
    pattern = Rhythm.from_gaps(List.filled_by(29, at => 200 + (at * i) % 17 * 40))
    Caller { id: "{i}", name: "Caller {i}", pattern }
  })

  tab = open_tab("/")
  tab.store(:unsent, "key", key_text(callers))
  tap_out(tab, List.filled(38, 200))
  expect tab.is_visible("39 taps")
  wait(200ms)
  tap_out(tab, [200])
  expect tab.is_visible("That's as many as the key can use. Press Done when the call ends.")
  expect headline(tab) == "6 callers tie for first"
}

// test/offline.py tries the built site's real service worker.
test "with no signal, the page opens, names a caller and saves a change to the key" {
  tab = open_tab("/")
  tab.set_network(:offline)
  tab.reload()
  tap_out(tab, gibbon)
  expect headline(tab) == "The Bornean gibbon leads"
  tab.click("The key")
  tab.click("Remove Tokay gecko")
  tab.reload()
  tab.click("The key")
  expect tab.is_visible("18 callers in the key")
}

test "random presses never break the page" {
  set_time_limit(120s)
  tab = open_tab("/")
  tap_out(tab, gibbon)
  tab.run_random_steps(80)
}

test "a guide can reach Save on a tall phone" {
  tab = open_key()
  tab.resize(430, 932)
  tab.click("Edit Bornean gibbon")
  tab.scroll_by(css("dialog"), 0, 3000)
  save = tab.bounding_box("Save")
  expect save.y + save.height <= 932
}

test "the editor is wholly inside a window of any size" {
  tab = open_key()
  tab.click("Edit Bornean gibbon")
  wait(1s)
  for width in [340, 430, 768, 1280] {
    for height in 320..=1120 by 80 {
      tab.resize(width, height)
      editor = tab.bounding_box(css("dialog"))
      expect 0 <= editor.x and editor.x + editor.width <= F64(width)
      expect 0 <= editor.y and editor.y + editor.height <= F64(height)
    }
  }
}

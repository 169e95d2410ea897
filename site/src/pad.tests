import test_tabs { BrowserTab, css, open_tab, wait }
import ./eyes { dots, headline, joint_first, leaders, likely_names, pad_words }
import ./fingers { add_this_call, open_key, pad, set_answer, tap_out }
import ./helpers { gibbon, quick_gibbon, steady_four }

with test_tabs

test "the pad counts taps, and draws each where it fell" {
  tab = open_tab("/")
  tap_out(tab, [500, 300, 200])
  expect pad_words(tab) == ["4 taps", "Keep going, and press Done when the call ends."]
  expect dots(tab, ".pad circle") == ["0.0%", "50.0%", "80.0%", "100.0%"]
}

test "Space and Enter each tap once, however long they're held" {
  tab = open_tab("/")
  expect tab.is_focused(pad)
  tab.press("space")
  wait(300ms)
  tab.key_down("enter")
  wait(300ms)
  tab.key_repeat("enter")
  wait(300ms)
  tab.key_up("enter")
  tab.key_down("space")
  wait(300ms)
  tab.key_up("space")
  tab.press("a")
  expect pad_words(tab)[0] == "3 taps"
}

test "a press counts once, when it lands" {
  tab = open_tab("/")
  tab.point_at(pad, 50, 50)
  tab.pointer_down()
  expect pad_words(tab)[0] == "1 tap"
  wait(200ms)
  tab.pointer_up()
  expect pad_words(tab)[0] == "1 tap"
}

test "the last six presses each leave a ring where they landed" {
  tab = open_tab("/")
  tap_out(tab, List.filled(6, 300))
  expect tab.count(css(".ripple")) == 6
  corner = tab.bounding_box(pad)
  for _ in 0..6 {
    tab.point_at(pad, 60, 90)
    tab.pointer_down()
    tab.pointer_up()
    wait(100ms)
  }

  for ring in tab.bounding_boxes(css(".ripple")) {
    (x, y) = (ring.x + ring.width / 2.0 - corner.x, ring.y + ring.height / 2.0 - corner.y)
    expect (x - 60.0).hypot(y - 90.0) < 2.0
  }
}

test "a pause ends the take, and the next tap starts another" {
  tab = open_tab("/")
  tap_out(tab, [400, 400, 400])
  wait(20_100ms)
  expect pad_words(tab) == ["4 taps", "Tap here to try it again."]
  tap_out(tab, [400])
  expect pad_words(tab) == ["2 taps", "Keep going…"]

  // That take is too short to count, so the earlier one stands.
  wait(20_100ms)
  expect pad_words(tab) == ["4 taps", "Tap here to try it again."]
}

test "someone who stops after two taps is told that it takes three" {
  tab = open_tab("/")
  tap_out(tab, [400])
  wait(20_100ms)
  expect pad_words(tab) == ["Tap the call here", "It takes at least 3 taps."]
}

test "Tap again starts a new take at once" {
  tab = open_tab("/")
  tap_out(tab, [400, 400, 400])
  tab.click("Tap again")
  expect tab.is_focused(pad) and tab.count(css(".pad circle")) == 0
  tap_out(tab, [200, 200])
  expect pad_words(tab)[0] == "3 taps"
}

test "Space still taps after a click on the page's words" {
  tab = open_tab("/")
  tab.click(css(each("h1", ".welcome h2")))
  expect not tab.is_focused(pad)
  for _ in 0..4 {
    tab.press("space")
    wait(300ms)
  }

  expect pad_words(tab)[0] == "4 taps"
}

test "Space presses any other button that has the focus" {
  tab = open_tab("/")
  tab.press_in("Show me an example", "space")
  expect pad_words(tab) == ["10 taps", "Tap here to try it again."]
}

test "a right click isn't a tap" {
  tab = open_tab("/")
  tab.right_click(pad)
  expect pad_words(tab)[0] == "Tap the call here"
}

test "a slow call is still found when its second tap is missed" {
  tab = open_tab("/")
  tap_out(tab, [2875, 2750, 875, 875, 875, 875])
  expect headline(tab) == "The Empress cicada leads"
  tab.click("Tap again")
  tap_out(tab, [5625, 875, 875, 875, 875])
  expect pad_words(tab)[0] == "6 taps" and likely_names(tab).has("Empress cicada")
}

test "a barbet whose first notes are six seconds apart is still first when its second tap is missed" {
  tab = open_tab("/")
  tap_out(tab, [12_000, 1885, 1885, 1885, 1885, 1885])
  expect pad_words(tab)[0] == "7 taps"
  expect leaders(tab) == joint_first(steady_four + ["Red-crowned barbet"], 92)
}

test "seven steady notes almost ten seconds apart keep their callers when the fourth is missed" {
  gap = each(8000, 9900)
  tab = open_tab("/")
  tap_out(tab, [gap, gap, 2 * gap, gap, gap])
  expect leaders(tab) == joint_first(steady_four, 92)
}

test "the pad's own timer waits out a pause of twenty seconds, whatever came before it" {
  before = List.filled(each(0, 1, 3), each(100, 5000))
  tab = open_tab("/")
  tap_out(tab, before + [20_000, 100])
  expect pad_words(tab)[0] == "{before.size + 3} taps"
}

test "the pad's own timer waits no longer for a call that has shown itself to be slow" {
  tab = open_tab("/")
  tap_out(tab, [5000, 14_900])
  expect pad_words(tab) == ["3 taps", "Keep going, and press Done when the call ends."]
  wait(20_100ms)
  expect pad_words(tab) == ["3 taps", "Tap here to try it again."]
}

test "a press's time is rounded to the millisecond" {
  expect [1231.4, 1231.6].map(time => milliseconds(time)) == [1231, 1232]
}

test "a call that goes on past forty taps isn't replaced by its own end" {
  set_time_limit(120s)
  tab = open_tab("/")
  tap_out(tab, List.filled(45, 5000))
  expect pad_words(tab)
    == ["40 taps", "That's as many as the key can use. Press Done when the call ends."]
  wait(20_100ms)
  expect pad_words(tab) == ["40 taps", "Tap here to try it again."]
}

test "a call that's played and then tapped back isn't joined to the take before it" {
  tab = open_tab("/")
  tap_out(tab, quick_gibbon)
  tab.click("Play Bornean gibbon")
  wait(6500ms)
  tap_out(tab, quick_gibbon)
  expect headline(tab) == "The Bornean gibbon leads"
}

test "a stray press before a visit to the key doesn't cost the next take its first tap" {
  tab = open_tab("/")
  tab.click(pad)
  tab.click("The key")
  wait(60s)
  tab.click("Identify")
  wait(19_800ms)
  tap_out(tab, quick_gibbon)
  expect pad_words(tab)[0] == "11 taps"
}

fn is_taking(tab: BrowserTab, id: Str) -> Bool { tab.has_text(css("#{id}"), "Keep going") }

test "turning to a control ends the take, but a finger that misses the pad doesn't" {
  set_time_limit(120s)
  tab = open_tab("/")
  tab.click(pad)
  tab.click(css("h1"))
  expect is_taking(tab, "pad")
  tab.click("Play Great argus")
  expect not is_taking(tab, "pad")

  tap_out(tab, quick_gibbon)
  set_answer(tab, "Tune", "seesaw")
  tap_out(tab, quick_gibbon)
  expect is_taking(tab, "pad")
  match each(0..5) {
    0 => tab.click("Play Bornean gibbon")
    1 => set_answer(tab, "Tune", each("rising", "unsure", ""))
    2 => tab.click("Tap again")
    3 => for control in ["The key", "Identify"] { tab.click(control) }
    else => for control in [add_this_call, "Cancel"] { tab.click(control) }
  }

  expect not is_taking(tab, "pad")
}

test "turning to a control in the editor ends a guide's take" {
  tab = open_key()
  tab.click("Add a caller")
  tap_out(tab, [300, 300, 300])
  tab.click(css("dialog h2"))
  expect is_taking(tab, "pattern-pad")
  control = each(0..4)
  match control {
    0 => tab.click("Play this call")
    1 => tab.click("Night")
    2 => tab.type("Played as", "hoot")
    else => tab.type("Name", "Bay owl")
  }

  expect not is_taking(tab, "pattern-pad")
  expect tab.is_checked("Night") == (control == 1)
  expect tab.value("Played as") == if control == 2 { "hoot" } else { "whistle" }
}

fn is_busy(tab: BrowserTab) -> Bool { tab.attribute(css(".verdict"), "aria-busy") == "true" }

test "Done is there from the first tap until the pause has ended the take" {
  tab = open_tab("/")
  expect not tab.is_visible("Done")
  tab.click(pad)
  expect tab.is_visible("Done")
  tab.click("Done")
  expect pad_words(tab) == ["Tap the call here", "It takes at least 3 taps."]

  tap_out(tab, gibbon)
  wait(19s)
  expect tab.is_visible("Done") and is_busy(tab)
  wait(2s)
  expect not tab.is_visible("Done") and not is_busy(tab)
  expect leaders(tab) == ["No. 1: Bornean gibbon, 100"]
}

test "Done keeps the rhythm and the answers, and the next tap begins a new take" {
  tab = open_tab("/")
  tap_out(tab, quick_gibbon)
  tab.click("It rose")
  tap_out(tab, gibbon)
  expect is_busy(tab)
  tab.press("tab")
  expect tab.is_focused("Done")
  tab.press(each("enter", "space"))
  expect not is_busy(tab) and tab.is_focused(pad)
  expect pad_words(tab) == ["11 taps", "Tap here to try it again."]
  expect headline(tab) == "Probably the Bornean gibbon"

  wait(1s)
  tap_out(tab, gibbon)
  expect pad_words(tab)[0] == "11 taps" and leaders(tab) == ["No. 1: Bornean gibbon, 100"]

  // Two taps are too few to take its place.
  tab.click("Done")
  tap_out(tab, [400])
  tab.click("Done")
  expect pad_words(tab)[0] == "11 taps" and leaders(tab) == ["No. 1: Bornean gibbon, 100"]
}

test "Done changes nothing in the lists or the questions, however long the take" {
  set_time_limit(120s)
  tab = open_tab("/")
  tab.click("Show me an example")
  set_answer(tab, "Tune", "level")
  tap_out(tab, List.filled(each(0, 1, 2, 6, 41), 300))
  before = tab.texts(css(".findings, .questions"))
  tab.click("Done")
  expect before.size == 2 and tab.texts(css(".findings, .questions")) == before
  expect tab.value("Tune") == "level" and not is_busy(tab)
}

test "two tries with no long pause and nothing pressed between them are one take" {
  tab = open_tab("/")
  tap_out(tab, [400, 400, 400])
  wait(5s)
  tap_out(tab, [400, 400, 400])
  expect pad_words(tab)[0] == "8 taps"
}

test "Enter that's held on Done isn't a tap once the pad has the focus" {
  tab = open_tab("/")
  tap_out(tab, [400, 400])
  tab.press("tab")
  tab.key_down("enter")
  wait(600ms)
  tab.key_repeat("enter")
  tab.key_up("enter")
  expect pad_words(tab) == ["3 taps", "Tap here to try it again."]
}

test "a pause moves the focus from Done to the pad, and from nowhere else" {
  (is_editing, stops) = (each(false, true), each(1, 2))
  tab = open_tab("/")
  if is_editing {
    for control in ["The key", "Add a caller"] { tab.click(control) }
  }

  tap_out(tab, [400, 400])
  tab.press("tab")
  expect tab.is_focused("Done")
  if stops == 2 { tab.press("tab") }
  wait(21s)
  expect tab.is_focused(
    if stops == 1 { pad } else if is_editing { "Played as" } else { "Tap again" }
  )
}

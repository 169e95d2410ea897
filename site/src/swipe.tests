// Fingers on the pad, some of which tap and some of which swipe.
import random
import test_tabs { BrowserTab, css, wait }
import ./eyes { dots, headline, pad_words }
import ./fingers { open_window, pad, scroller }
import ./helpers { cuckoo, gibbon }
import ./recording { Recording }

with test_tabs

fn open_phone() -> BrowserTab { open_window(390, 664, has_touch_screen: true) }

// Puts a finger on the pad, and slides it up by this much before it lifts.
fn touch(tab: BrowserTab, slide: F64) {
  tab.finger_down(pad, 180, 180)
  tab.finger_move(pad, 180, 180.0 - slide)
  tab.finger_up()
}

// Swipes up from the pad, expects that to scroll, and scrolls back.
fn swipe_and_return(tab: BrowserTab) {
  top = tab.bounding_box(pad).y
  touch(tab, 120.0)
  wait(300ms)
  expect tab.bounding_box(pad).y < top - 60.0
  tab.scroll_by(scroller(tab), 0, -500)
  wait(300ms)
}

test "taps that slide a little find the cuckoo, and swipes then scroll and leave it alone" {
  set_time_limit(120s)
  tab = open_phone()
  for gap in cuckoo + [500] {
    touch(tab, 5.0)
    wait(Duration.from_ms(gap))
  }

  tab.tap("Done")
  expect pad_words(tab)[0] == "8 taps" and headline(tab) == "Probably the Indian cuckoo"
  before = tab.texts(css(".post, .findings"))
  for _ in 0..3 { swipe_and_return(tab) }
  expect tab.texts(css(".post, .findings")) == before
}

test "swipes in the editor leave a sample's pattern, and its mark" {
  set_time_limit(120s)
  tab = open_phone()
  for control in ["The key", "Edit Bornean gibbon"] { tab.click(control) }
  wait(1s)
  for _ in 0..4 { swipe_and_return(tab) }
  expect pad_words(tab)[0] == "11 taps"
  tab.click("Save")
  tab.type("Search the key", "gibbon")
  expect tab.count(css("circle.note")) == 11 and tab.has_text(css(".callers"), "Made-up sample")
  expect tab.stored(:unsent, "key") is none
}

// The pad's words, and where it draws each tap.
fn shown(tab: BrowserTab) -> (Text, Bool, List<Text>) {
  (pad_words(tab)[0], tab.is_visible("Done"), dots(tab, ".pad circle"))
}

fn shown_for(meant: Recording) -> (Text, Bool, List<Text>) {
  taps = if meant.is_under_way() { meant.taps } else { meant.rhythm?.taps else panic("it had one") }
  length = F64(max(1, taps[taps.size - 1]))
  places: List<Text> = taps.map(time => "{(100.0 * F64(time) / length).to_fixed(1)}%")
  (taps.size.with_noun("tap", "taps"), meant.is_under_way(), places)
}

type Gesture = tap | swipe | swipe_and_back | interrupted | two_taps | tap_and_swipe | done

// Moves a finger to this far from where it landed, in one of several directions.
fn slide(tab: BrowserTab, distance: F64, edit dice: random.Rng) {
  (x, y) = [(0.0, -1.0), (0.0, 1.0), (1.0, 0.0), (-0.6, -0.8)][dice.below(4)]
  tab.finger_move(pad, 180.0 + distance * x, 120.0 + distance * y)
}

test "the rhythm is made of the moments when fingers landed, less those that swiped" {
  set_time_limit(120s)
  (seed, is_editing) = (each(0..4), each(false, true))
  var dice = random.new(u64(2 * seed + Int(is_editing)))
  tab = open_phone()
  tab.set_frame_rate(10)
  if is_editing {
    for control in ["The key", "Add a caller"] { tab.click(control) }
  }

  var meant = Recording(), now = 0
  var gestures = Gesture.all.list() + Gesture.all
  dice.shuffle(edit gestures)
  for gesture in [Gesture.tap, :tap, :tap] + gestures {
    (pause, held) = (600 + dice.below(300), 40 + dice.below(400))
    wait(Duration.from_ms(pause))
    now += pause
    if gesture == :done {
      if meant.is_under_way() { tab.click("Done") }
      meant.finish()
      continue
    }

    tab.finger_down(pad, 180, 120)
    if gesture is :tap | :two_taps { meant.tap(now) }
    wait(Duration.from_ms(held))
    now += held

    // A second finger comes and goes while the first is down.
    if gesture is :two_taps | :tap_and_swipe {
      tab.finger_down(pad, 60, 120, finger: 2)
      tab.finger_up(finger: 2)
      meant.tap(now)
    }

    if gesture is :tap | :two_taps {
      slide(tab, [0.0, 5.0, 14.5][dice.below(3)], edit dice)
    } else if gesture != :interrupted {
      slide(tab, [15.5, 40.0, 120.0][dice.below(3)], edit dice)
      expect shown(tab) == shown_for(meant)
    }

    if gesture == :swipe_and_back { slide(tab, 0.0, edit dice) }
    if gesture == :interrupted { tab.cancel_touch() } else { tab.finger_up() }
    expect shown(tab) == shown_for(meant)
  }
}

test "a swipe doesn't put off the end of a take, and nor does holding a tap" {
  tab = open_phone()
  tab.set_frame_rate(4)
  tab.finger_down(pad, 180, 180)
  wait(3s)
  tab.finger_up()
  wait(10s)
  touch(tab, 120.0)
  wait(6900ms)
  expect pad_words(tab)[0] == "1 tap" and tab.is_visible("Done")
  wait(200ms)
  expect not tab.is_visible("Done")
}

test "a finger that lands just before the pause is up is in the take, unless it swipes" {
  is_swipe = each(false, true)
  tab = open_phone()
  tab.set_frame_rate(4)
  tab.tap(pad)
  wait(19_900ms)
  tab.finger_down(pad, 180, 180)
  wait(300ms)
  if is_swipe { tab.finger_move(pad, 180, 60) }
  tab.finger_up()
  expect pad_words(tab)[0] == if is_swipe { "Tap the call here" } else { "2 taps" }
}

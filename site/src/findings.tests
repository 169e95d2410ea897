import test_tabs { BrowserTab, css, open_tab }
import ./eyes { asked, dots, headline, likely_names }
import ./fingers { open_key, set_answer, store_key, tap_out }
import ./helpers { quick_gibbon, steady_caller, steady_four }

with test_tabs

const first_card = ".likely > li:first-child"
const your_row = "{first_card} g.yours circle"
const their_row = "{first_card} g.theirs circle"

test "a call tapped at twice its speed is found, and its family follows" {
  tab = open_tab("/")
  tap_out(tab, quick_gibbon)
  expect headline(tab) == "The Bornean gibbon leads"
  expect tab.texts(css(".verdict p")) == ["3 other callers fit as well."]
  expect likely_names(tab).size == 4 and likely_names(tab)[0] == "Bornean gibbon"
  expect tab.texts(css("{first_card} .score b")) == ["100"]
  expect tab.texts(css("{first_card} .workings li"))
    == ["Spacing 100", "Acceleration 100", "Made-up sample"]
  expect tab.is_visible("A different rhythm (15)")
}

test "every score is the same when the same uneven taps come three times as slowly" {
  uneven: List<Int> = [210, 540, 190, 600, 220, 570, 200]
  tab = open_tab("/")
  tap_out(tab, uneven)
  quick = tab.texts(css(".likely > li"))
  tab.click("Tap again")
  tap_out(tab, uneven.map(gap => gap * 3))
  expect quick.size == 4 and tab.texts(css(".likely > li")) == quick
}

test "callers that tie are all shown, at the same rank" {
  tab = open_tab("/")
  tap_out(tab, [400, 400, 400, 400, 400, 400])
  expect headline(tab) == "4 callers tie for first"
  expect tab.texts(css(".verdict p"))
    == ["Red muntjac, Bornean horned frog, Reddish scops owl and Black-crowned pitta."]
  expect likely_names(tab) == steady_four + ["Diard's trogon", "Red-crowned barbet"]
  expect tab.texts(css(".rank")) == ["Joint 1", "Joint 1", "Joint 1", "Joint 1", "No. 5", "No. 6"]
  expect tab.texts(css(".likely .score b")) == ["100", "100", "100", "100", "92", "82"]
}

test "a missed tap keeps the caller, and is drawn as a ring where it belonged" {
  tab = open_tab("/")

  // The tree frog's gaps are 200, 200, 900, 200, 200, 900, 200 and 200. Its fourth note is missed.
  tap_out(tab, [200, 200, 1100, 200, 900, 200, 200])
  expect headline(tab) == "Probably the File-eared tree frog"
  expect tab.texts(css("{first_card} .score b")) == ["92"]
  expect tab.texts(css("{first_card} .workings li"))[2..]
    == ["9 notes to your 8", "Made-up sample", "Allowing for one missed tap"]
  expect dots(tab, their_row)
    == ["0.0%", "6.7%", "13.3%", "43.3%", "50.0%", "56.7%", "86.7%", "93.3%", "100.0%"]
  expect tab.attribute(css("{first_card} g.yours .missed"), "cx") == "43.3%"
}

test "an extra tap keeps the caller, and is drawn in her row alone" {
  tab = open_tab("/")
  tap_out(tab, [200, 200, 450, 450, 200, 200, 900, 200, 200])
  expect likely_names(tab)[0] == "File-eared tree frog"
  expect tab.texts(css("{first_card} .caveat")) == ["Allowing for one extra tap"]
  expect dots(tab, your_row)[2..5] == ["13.3%", "28.3%", "43.3%"]
  expect tab.attribute(css("{first_card} g.yours .extra"), "cx") == "28.3%"
  expect tab.count(css("{first_card} .thread")) == 9
}

test "spacing and acceleration are each shown for what they are" {
  tab = open_tab("/")

  // Against a steady call, one pair of neighbors in five is 30 beyond the wobble, and so are all
  // three pairs across the halves. That takes 4.8 and 24 points.
  tap_out(tab, [550, 550, 550, 450, 450, 450])
  frog = css(".likely > li", showing: "Bornean horned frog")
  expect tab.has_text(frog, "Spacing 96") and tab.has_text(frog, "Acceleration 76")
  expect likely_names(tab)[0] == "Bornean horned frog" and tab.texts(css(".score b"))[0] == "86"
}

test "each likely caller says what to listen for next" {
  tab = open_tab("/")
  tap_out(tab, [400, 400, 400, 400, 400, 400])
  expect tab.texts(css(".contrast"))[..2] == [
    "Unlike the Bornean horned frog, it has a deep voice.",
    "Unlike the Red muntjac, it has a middling voice.",
  ]
  expect tab.has_text(css("{first_card} .tip"), "Listen for a stamp, and hooves in dry leaves.")
}

test "a rhythm that's in nobody's voice says so, and shows the whole key" {
  tab = open_tab("/")
  tap_out(tab, [100, 2000, 1900, 90, 100, 700, 60, 3000, 500, 80, 1500])
  expect headline(tab) == "Nothing in the key has that rhythm"
  expect likely_names(tab).is_empty() and tab.texts(css(".distant .name")).size == 19
  expect tab.is_visible("Tokay gecko")
}

test "each row is drawn from its own rhythm, and a thread joins each tap to its note" {
  tab = open_tab("/")
  tap_out(tab, [550, 550, 550, 450, 450, 450])
  expect dots(tab, your_row) == ["0.0%", "18.3%", "36.7%", "55.0%", "70.0%", "85.0%", "100.0%"]
  expect dots(tab, their_row) == ["0.0%", "16.7%", "33.3%", "50.0%", "66.7%", "83.3%", "100.0%"]
  thread = css("{first_card} .thread:nth-child(4)")
  expect tab.attribute(thread, "x1") == "55.0%" and tab.attribute(thread, "x2") == "50.0%"
}

// The sizes of the three lists, and the question.
fn summary(tab: BrowserTab) -> (Int, Int, Int, Text) {
  (
    tab.count(css(".likely > li")),
    tab.count(css(".ruled-out .other")),
    tab.count(css(".distant .other")),
    asked(tab),
  )
}

test "the lists and the question follow the latest take, the answers and another tab's key" {
  (tab, guide) = (open_tab("/"), open_key())
  tap_out(tab, quick_gibbon)
  expect summary(tab) == (4, 0, 15, "Did the pitch rise or fall?")
  set_answer(tab, "Tune", "level")
  expect summary(tab).1 == 2 and likely_names(tab).has("Helmeted hornbill")
  tap_out(tab, [400, 400, 400, 400, 400, 400])
  expect summary(tab) == (3, 3, 13, "How high was the voice?")
  guide.click("Remove Red muntjac")
  expect summary(tab) == (2, 3, 13, "How high up did it come from?")
  guide.click("Undo")
  expect likely_names(tab) == ["Bornean horned frog", "Red muntjac", "Red-crowned barbet"]
}

test "no list is cut short, even when thirty callers tie" {
  names: List<Text> = List.filled_by(30, i => "Frog {i}")
  tab = open_tab("/")
  store_key(tab, names.map(name => steady_caller(name, [:level])))
  tap_out(tab, [500, 500, 500, 500])
  expect likely_names(tab) == names and tab.count(css(".likely > .first")) == 30
  expect tab.texts(css(".rank")) == List.filled(30, "Joint 1")
  expect headline(tab) == "30 callers tie for first"
  expect tab.texts(css(".verdict p"))
    == ["{names[..29].join(", ")} and Frog 29.", "If the call went on, tap at least six notes."]
  set_answer(tab, "Tune", "rising")
  expect tab.texts(css(".ruled-out .name")) == names
  tap_out(tab, [100, 2000, 100, 2000, 100, 2000])
  expect tab.texts(css(".distant .name")) == names
}

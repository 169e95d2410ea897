import test_tabs { BrowserTab, css, open_blank_tab, open_tab, wait }
import ./caller { Caller }
import ./eyes { answers, asked, headline, likely_names, listing }
import ./fingers { set_answer, store_key, tap_out }
import ./helpers { caller_of, quick_gibbon }
import ./rhythm { Rhythm }

with test_tabs

const steady: List<Int> = [400, 400, 400, 400, 400, 400]

fn after_tapping(gaps: [Int]) -> BrowserTab {
  tab = open_tab("/")
  tap_out(tab, gaps)
  tab
}

test "one answer finds the gibbon, and the others say why they're out" {
  tab = after_tapping(quick_gibbon)
  expect asked(tab) == "Did the pitch rise or fall?"
  expect tab.is_visible("To separate 4 likely callers")
  tab.click("It rose")
  expect headline(tab) == "Probably the Bornean gibbon" and asked(tab) == "No more questions"
  expect answers(tab) == "Your answers: It rose" and tab.is_visible("Ruled out by your answers (3)")
  expect tab.texts(css(".reason")).sorted()
    == ["It falls in pitch.", "It stays on one note.", "It stays on one note."]
}

test "the next question depends on who is left" {
  tab = after_tapping(steady)
  tab.click("It stayed level")
  expect likely_names(tab) == ["Red muntjac", "Bornean horned frog", "Red-crowned barbet"]
  expect asked(tab) == "How high was the voice?"
  tab.click("Deep")
  expect headline(tab) == "Probably the Red muntjac"
}

test "an unusual hour lowers a caller, and removes nobody" {
  tab = after_tapping(steady)
  set_answer(tab, "Hour", "dawn")
  expect likely_names(tab) == [
    "Red muntjac",
    "Black-crowned pitta",
    "Diard's trogon",
    "Bornean horned frog",
    "Reddish scops owl",
    "Red-crowned barbet",
  ]
  expect tab.texts(css(".rank")) == ["Joint 1", "Joint 1", "No. 3", "Joint 4", "Joint 4", "No. 6"]
  expect tab.texts(css(".likely .score b")) == ["100", "100", "92", "100", "100", "82"]
  expect tab.is_visible("Ranked lower, since it usually calls at dusk or at night")
}

test "the hour can come first, and be changed or taken back after other answers" {
  barbet = "No. 3: Red-crowned barbet, 82"
  tab = after_tapping(steady)
  set_answer(tab, "Hour", "dawn")
  set_answer(tab, "Tune", "level")
  expect listing(tab) == ["No. 1: Red muntjac, 100", "No. 2: Bornean horned frog, 100", barbet]
  set_answer(tab, "Hour", "night")
  expect listing(tab) == ["Joint 1: Red muntjac, 100", "Joint 1: Bornean horned frog, 100", barbet]
  set_answer(tab, "Hour", "dawn")
  set_answer(tab, "Hour", each("", "unsure"))
  expect listing(tab) == ["Joint 1: Red muntjac, 100", "Joint 1: Bornean horned frog, 100", barbet]
  expect answers(tab) == "Your answers: It stayed level"
}

test "100 at an unusual hour ties with 85 at a usual one" {
  rough = Rhythm.from_gaps([555, 555, 555, 450, 450, 450])
  callers: List<Caller> = [
    Caller { id: "a", name: "Owl", pattern: Rhythm.from_gaps(steady), clues: [:night] },
    Caller { id: "b", name: "Pitta", pattern: rough, clues: [:dawn] },
  ]

  tab = open_tab("/")
  store_key(tab, callers)
  tap_out(tab, steady)
  expect tab.texts(css(".rank")) == ["No. 1", "No. 2"]
  tab.click("Dawn")
  expect tab.texts(css(".likely .score b")) == ["100", "85"]
  expect tab.texts(css(".rank")) == ["Joint 1", "Joint 1"]
  expect headline(tab) == "2 callers tie for first"
}

test "someone who's sure of nothing is asked each question once, and keeps every caller" {
  tab = after_tapping(steady)
  var prompts = Set<Text>()
  for _ in 0..5 {
    prompts.add(asked(tab))
    tab.click("I'm not sure")
  }

  expect prompts.size == 5 and asked(tab) == "No more questions"
  tab.click("All five questions")
  expect likely_names(tab).size == 6 and tab.value("Place") == "unsure"
}

test "a wrong answer can be changed or taken back" {
  tab = after_tapping(quick_gibbon)
  tab.click("Up and down")
  expect headline(tab) == "No caller fits all of that"
  set_answer(tab, "Tune", "falling")
  expect likely_names(tab) == ["Plaintive cuckoo"]
  set_answer(tab, "Tune", "")
  expect likely_names(tab).size == 4 and asked(tab) == "Did the pitch rise or fall?"
}

test "a double click answers one question" {
  tab = after_tapping(steady)
  tab.double_click("It stayed level")
  expect answers(tab) == "Your answers: It stayed level"
  tab.click(css(".questions summary"))
  expect tab.value("Tune") == "level" and tab.value("Pitch") == ""
  tab.double_click("I'm not sure")
  expect tab.value("Pitch") == "unsure" and tab.value("Place") == ""
}

test "Tap again keeps the answers, and New call clears them" {
  tab = after_tapping(quick_gibbon)
  tab.click("It rose")
  tab.click("Tap again")
  tap_out(tab, steady)
  expect likely_names(tab) == ["Black-crowned pitta"]
  tab.click("New call")
  tap_out(tab, steady)
  expect likely_names(tab).size == 6 and answers(tab) == "All five questions"
}

test "a tap after an answer doesn't lengthen the call" {
  tab = after_tapping(quick_gibbon)
  tab.click("It rose")
  tap_out(tab, [300])
  expect tab.is_visible("2 taps") and tab.texts(css(".likely .score b")) == ["100"]
}

test "nor does a tap after a question that's skipped" {
  tab = after_tapping(quick_gibbon)
  tab.click("I'm not sure")
  tap_out(tab, [300])
  expect tab.is_visible("2 taps") and tab.texts(css(".likely .score b"))[0] == "100"
}

test "the hour that it is now is pointed out, by the device's own clock" {
  (zone, offset) = each(("Asia/Kuching", 8), ("America/Lima", -5))
  tab = open_blank_tab()
  tab.set_time_zone(zone)
  tab.visit("/")
  tap_out(tab, steady)
  for label in ["Tune", "Pitch", "Height", "Place"] { set_answer(tab, label, "unsure") }
  expected = clues.clue_for_hour((Clock.now().ms() / 3_600_000 + offset) % 24)
  expect tab.attribute(css(".choice", showing: "now"), "aria-label") == expected.label
}

test "the sky behind the pad is that of the hour that's given" {
  tab = after_tapping(steady)
  expect tab.count(css(".pad.dawn")) == 1
  set_answer(tab, "Hour", "night")
  expect tab.count(css(".pad.night")) == 1
}

test "the real hour isn't pointed out in a mystery call's scene" {
  tab = open_tab("/")
  tab.click("Play me a mystery call")
  tap_out(tab, steady)
  tab.click("It fell")
  expect asked(tab) == "When did you hear it?" and not tab.is_visible("now")
}

// The page's clock starts just after nine in the morning.
fn asked_the_hour() -> BrowserTab {
  tab = after_tapping(steady)
  for label in ["Tune", "Pitch", "Height", "Place"] { set_answer(tab, label, "unsure") }
  tab
}

fn marked_now(tab: BrowserTab) -> Text? {
  tab.attribute(css(".choice", showing: "now"), "aria-label")
}

test "a page that's left open doesn't go on calling the morning now" {
  tab = asked_the_hour()
  wait(12h)
  expect marked_now(tab) == "Night"
}

test "the mark follows the clock through a whole day" {
  tab = asked_the_hour()
  wait(30m)
  var marks = List<Text?>()
  for _ in 0..24 {
    marks.push(marked_now(tab))
    wait(1h)
  }

  // These are at half past each hour, from 9:30.
  spells = [("Daytime", 8), ("Dusk", 2), ("Night", 10), ("Dawn", 3), ("Daytime", 1)]
  expect marks == spells.flat_map(((label, hours)) => List.filled(hours, some(Text(label))))
}

test "with nothing to ask, she's told why, until the key is empty and has nothing to play" {
  set_time_limit(120s)
  tab = open_tab("/")
  store_key(tab, [caller_of("Bay owl", [400, 400, 400]), caller_of("Frogmouth", [400, 400, 400])])
  expect tab.is_visible("Play me a mystery call") and tab.count(css(".shapes .play")) == 2
  tap_out(tab, [400, 400, 400])
  expect tab.texts(css(".ask > *"))
    == ["No more questions", "Nothing else that you could answer would separate these callers."]

  for control in ["The key", "Remove Frogmouth", "Identify"] { tab.click(control) }
  expect tab.texts(css(".ask > *")) == [
    "No more questions",
    "One caller is left. You can check it against anything else that you noticed.",
  ]

  for control in ["The key", "Remove Bay owl", "Identify"] { tab.click(control) }
  expect tab.texts(css(".ask > *"))
    == ["No more questions", "There are no likely callers to tell apart."]

  tab.click("New call")
  expect tab.texts(css(".welcome button")) == ["Show me an example"]
  expect tab.count(css(".shapes")) == 0
}

import json
import test_tabs { BrowserTab, css, open_tab, wait }
import ./caller { Caller }

// Taps the pad once, and then again after each of these gaps in milliseconds.
pub fn tap_out(tab: BrowserTab, gaps: [Int]) {
  tab.click("Tap the rhythm")
  for gap in gaps {
    wait(Duration.from_ms(gap))
    tab.click("Tap the rhythm")
  }
}

// The sample gibbon's rhythm, at half its length.
pub const gibbon: List<Int> = [550, 500, 430, 350, 280, 215, 165, 130, 105, 90]

// The same rhythm, just as the sample has it.
pub const whole_gibbon: List<Int> = [1100, 1000, 860, 700, 560, 430, 330, 260, 210, 180]

pub const cuckoo: List<Int> = [270, 270, 290, 1300, 270, 270, 290]

pub fn likely_names(tab: BrowserTab) -> List<Text> { tab.texts(css(".likely .name")) }

// The callers that are first in the list, each with its rank and its shape score.
pub fn leaders(tab: BrowserTab) -> List<Text> {
  names = tab.texts(css(".first .name"))
  (ranks, scores) = (tab.texts(css(".first .rank")), tab.texts(css(".first .score b")))
  List.filled_by(names.size, i => "{ranks[i]}: {names[i]}, {scores[i]}")
}

pub fn headline(tab: BrowserTab) -> Text { tab.texts(css(".verdict h2")).join("") }

pub fn open_key() -> BrowserTab {
  tab = open_tab("/")
  tab.click("The key")
  tab
}

pub fn load(tab: BrowserTab, contents: [u8]) {
  tab.add_file("key.json", "application/json", contents)
  tab.type(css("input[type=file]"), "key.json")
}

pub fn other_device() -> BrowserTab {
  tab = open_tab("/", browser: "phone")
  tab.click("The key")
  tab
}

// What a key with these callers looks like when it's saved, or in a file.
pub fn key_text(callers: List<Caller>) -> Text { `{"callers":` + json.encode(callers) + "}" }

// Gives or changes an answer in the list of all the questions, which starts out folded.
pub fn set_answer(tab: BrowserTab, question: Str, answer: Str) {
  if not tab.is_visible(css(".answers")) { tab.click(css(".questions summary")) }
  tab.type(question, answer)
}

// The gaps between this many taps of a phrase that goes on repeating.
pub fn over_and_over(phrase: [Int], taps: Int) -> List<Int> {
  List.filled_by(taps - 1, at => phrase[at % phrase.size])
}

// Every likely caller, with its rank and its shape score.
pub fn listing(tab: BrowserTab) -> List<Text> {
  (ranks, scores) = (tab.texts(css(".likely .rank")), tab.texts(css(".likely .score b")))
  names = likely_names(tab)
  List.filled_by(names.size, i => "{ranks[i]}: {names[i]}, {scores[i]}")
}

// What the pad scrolls in. A step that aimed at the pad itself would first scroll it into sight.
pub fn scroller(tab: BrowserTab) -> Text {
  css(if tab.count(css(".editor")) > 0 { ".editor" } else { "html" })
}

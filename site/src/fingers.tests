import test_tabs { BrowserTab, css, open_tab, wait }

// Taps the pad once, and then again after each of these gaps in milliseconds.
pub fn tap_out(tab: BrowserTab, gaps: [Int]) {
  tab.click("Tap the rhythm")
  for gap in gaps {
    wait(Duration.from_ms(gap))
    tab.click("Tap the rhythm")
  }
}

pub fn likely_names(tab: BrowserTab) -> List<Text> { tab.texts(css(".likely .name")) }

// The callers that are first in the list, each with its rank and its shape score.
pub fn leaders(tab: BrowserTab) -> List<Text> {
  names = tab.texts(css(".first .name"))
  (ranks, scores) = (tab.texts(css(".first .rank")), tab.texts(css(".first .score b")))
  List.filled_by(names.size, i => "{ranks[i]}: {names[i]}, {scores[i]}")
}

pub fn headline(tab: BrowserTab) -> Text { tab.texts(css(".verdict h2")).join("") }

pub fn open_key() -> BrowserTab {
  tab = open_tab("/")
  tab.click("The key")
  tab
}

pub fn load(tab: BrowserTab, contents: [u8]) {
  tab.add_file("key.json", "application/json", contents)
  tab.type(css("input[type=file]"), "key.json")
}

pub fn other_device() -> BrowserTab {
  tab = open_tab("/", browser: "phone")
  tab.click("The key")
  tab
}

// Gives or changes an answer in the list of all the questions, which starts out folded.
pub fn set_answer(tab: BrowserTab, question: Str, answer: Str) {
  if not tab.is_visible(css(".answers")) { tab.click(css(".questions summary")) }
  tab.type(question, answer)
}

// Every likely caller, with its rank and its shape score.
pub fn listing(tab: BrowserTab) -> List<Text> {
  (ranks, scores) = (tab.texts(css(".likely .rank")), tab.texts(css(".likely .score b")))
  names = likely_names(tab)
  List.filled_by(names.size, i => "{ranks[i]}: {names[i]}, {scores[i]}")
}

// How these callers are listed if they tie for first with this score.
pub fn joint_first(names: [Text], score: Int) -> List<Text> {
  names.map(name => "Joint 1: {name}, {score}")
}

// What the pad scrolls in. A step that aimed at the pad itself would first scroll it into sight.
pub fn scroller(tab: BrowserTab) -> Text {
  css(if tab.count(css(".editor")) > 0 { ".editor" } else { "html" })
}

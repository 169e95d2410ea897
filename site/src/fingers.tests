// What the page tests do to the page. eyes.tests has what they read back from it.
import test_tabs { BrowserTab, css, open_blank_tab, open_tab, wait }
import ./caller { Caller }
import ./eyes { is_editing }
import ./helpers { key_text }

// The labels of some controls.
pub const pad = "Tap the rhythm"
pub const box = "I kept time with the call"
pub const add_this_call = "Add this call to the key"

pub fn open_window(width: Int, height: Int, has_touch_screen: Bool = false) -> BrowserTab {
  tab = open_blank_tab()
  if has_touch_screen { tab.add_touch_screen() }
  tab.resize(width, height)
  tab.visit("/")
  tab
}

pub fn open_key() -> BrowserTab {
  tab = open_tab("/")
  tab.click("The key")
  tab
}

pub fn other_device() -> BrowserTab {
  tab = open_tab("/", browser: "phone")
  tab.click("The key")
  tab
}

// Taps the pad once, and then again after each of these gaps in milliseconds.
pub fn tap_out(tab: BrowserTab, gaps: [Int]) {
  tab.click(pad)
  for gap in gaps {
    wait(Duration.from_ms(gap))
    tab.click(pad)
  }
}

// Gives or changes an answer in the list of all the questions, which starts out folded.
pub fn set_answer(tab: BrowserTab, question: Str, answer: Str) {
  if not tab.is_visible(css(".answers")) { tab.click(css(".questions summary")) }
  tab.type(question, answer)
}

pub fn load(tab: BrowserTab, contents: [u8]) {
  tab.add_file("key.json", "application/json", contents)
  tab.type(css("input[type=file]"), "key.json")
}

// Saves a key with just these callers, as another tab would.
pub fn store_key(tab: BrowserTab, callers: List<Caller>, is_heard: Bool = true) {
  tab.store(:unsent, "key", key_text(callers), is_heard: is_heard)
}

// What the pad scrolls in. A step that aimed at the pad itself would first scroll it into sight.
pub fn scroller(tab: BrowserTab) -> Text {
  css(if is_editing(tab) { ".editor" } else { "html" })
}

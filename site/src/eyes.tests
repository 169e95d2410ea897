// What the page tests read back from the page. fingers.tests has what they do to it.
import json
import test_tabs { BrowserTab, css }
import ./caller { Caller }
import ./key { Key }

// The pad's title, which counts the taps, and the hint below that.
pub fn pad_words(tab: BrowserTab) -> List<Text> { tab.texts(css(".pad .words > *")) }

// How far along each of these circles is drawn.
pub fn dots(tab: BrowserTab, circles: Str) -> List<Text> {
  List.filled_by(
    tab.count(css(circles)),
    i => tab.attribute(css("{circles}:nth-of-type({i + 1})"), "cx") else "",
  )
}

pub fn headline(tab: BrowserTab) -> Text { tab.texts(css(".verdict h2")).join("") }

pub fn asked(tab: BrowserTab) -> Text { tab.texts(css(".ask h2")).join("") }

pub fn answers(tab: BrowserTab) -> Text { tab.texts(css(".questions summary")).join("") }

pub fn likely_names(tab: BrowserTab) -> List<Text> { tab.texts(css(".likely .name")) }

// Every likely caller, or just those in first place, each with its rank and its shape score.
pub fn listing(tab: BrowserTab) -> List<Text> { cards(tab, ".likely") }
pub fn leaders(tab: BrowserTab) -> List<Text> { cards(tab, ".first") }

fn cards(tab: BrowserTab, among: Str) -> List<Text> {
  names = tab.texts(css("{among} .name"))
  (ranks, scores) = (tab.texts(css("{among} .rank")), tab.texts(css("{among} .score b")))
  List.filled_by(names.size, i => "{ranks[i]}: {names[i]}, {scores[i]}")
}

// How these callers are listed if they tie for first with this score.
pub fn joint_first(names: [Text], score: Int) -> List<Text> {
  names.map(name => "Joint 1: {name}, {score}")
}

// The warnings on the cards that are in first place.
pub fn caveats(tab: BrowserTab) -> List<Text> { tab.texts(css(".first .caveat")) }

// Each caller that's ruled out, with its reasons, in the order of their names.
pub fn ruled_out(tab: BrowserTab) -> List<Text> {
  (names, reasons) = (tab.texts(css(".ruled-out .name")), tab.texts(css(".ruled-out .reason")))
  lines: List<Text> = List.filled_by(names.size, i => "{names[i]}: {reasons[i]}")
  lines.sorted()
}

pub fn is_editing(tab: BrowserTab) -> Bool { tab.count(css("dialog.editor")) == 1 }

pub fn saved_callers(tab: BrowserTab) -> List<Caller> {
  (json.try_decode<Key>(tab.stored(:unsent, "key") else "") else panic("no key is saved")).callers
}

pub fn saved_names(tab: BrowserTab) -> List<Text> { saved_callers(tab).map(it => it.name) }

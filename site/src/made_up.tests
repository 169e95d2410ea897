import test_tabs { BrowserTab, css }
import ./caller { Caller }
import ./eyes { leaders }
import ./fingers { load, open_key, other_device, store_key, tap_out }
import ./helpers { gibbon }
import ./rhythm { Rhythm }
import ./samples

with test_tabs

fn marks_among(words: Str) -> List<Text> {
  all: List<Text> = ["Made-up sample", "Made-up rhythm"]
  all.filter(mark => words.contains(mark))
}

// The marks that are shown in one part of the page.
fn marks_in(tab: BrowserTab, part: Str) -> List<Text> {
  marks_among(tab.texts(css(part)).join(" "))
}

// The gibbon's marks under The key, and then in the list when these gaps are tapped.
fn gibbons_marks(tab: BrowserTab, gaps: [Int]) -> (List<Text>, List<Text>) {
  tab.click("The key")
  tab.type("Search the key", "Bornean gibbon")
  in_key = marks_in(tab, ".callers")
  tab.click("Identify")
  tap_out(tab, gaps)
  expect leaders(tab) == ["No. 1: Bornean gibbon, 100"]
  in_list = marks_in(tab, ".first")
  tab.click("The key")
  (in_key, in_list)
}

fn change_gibbons_tip(tab: BrowserTab) {
  tab.click("Edit Bornean gibbon")
  tab.type("What to listen for next", "She sings from the tallest tree.")
  tab.type("Your name", "Jumiah")
  tab.click("Save")
}

test "a sample with a new tip is the guide's own, but its rhythm is marked, here and in her file" {
  set_time_limit(120s)
  tab = open_key()
  change_gibbons_tip(tab)
  expect gibbons_marks(tab, gibbon) == (["Made-up rhythm"], ["Made-up rhythm"])
  tab.click("Remove the samples")
  tab.reload()
  tab.click("The key")
  expect tab.texts(css(".name")) == ["Bornean gibbon"]
  expect tab.texts(css(".fact"))[3..] == ["Jumiah", "Made-up rhythm"]

  tab.click("Save a copy")
  fresh = other_device()
  load(fresh, tab.downloads()[0].body)
  fresh.click("Use the file's")
  expect gibbons_marks(fresh, gibbon) == (["Made-up rhythm"], ["Made-up rhythm"])
}

test "the mark goes once another rhythm has been saved" {
  set_time_limit(120s)
  hers: List<Int> = [900, 800, 700, 550, 400, 300, 250]
  tab = open_key()
  change_gibbons_tip(tab)
  tab.click("Edit Bornean gibbon")
  expect marks_in(tab, "dialog") == ["Made-up rhythm"] and tab.has_text(css("dialog"), "Retap it")
  tap_out(tab, hers)
  tab.click("Save")
  expect gibbons_marks(tab, hers) == ([], [])
  tab.reload()
  expect gibbons_marks(tab, hers) == ([], [])
}

table Change | mark: Str? {
  nothing    | "Made-up sample"
  stray_taps | "Made-up sample"
  name       | "Made-up rhythm"
  species    | "Made-up rhythm"
  kind       | "Made-up rhythm"
  voice      | "Made-up rhythm"
  clue       | "Made-up rhythm"
  tip        | "Made-up rhythm"
  guide      | "Made-up rhythm"
  repeats    | "Made-up rhythm"
  rhythm     | none
}

test "whatever a guide changes, the editor and the key mark a sample until it's been retapped" {
  set_time_limit(120s)
  change = each(Change.all)
  tab = open_key()
  tab.type("Search the key", "Gekko")
  tab.click("Edit Tokay gecko")
  match change {
    :nothing => {}
    :stray_taps => tap_out(tab, [300])
    :name => tab.type("Name", "Tokek")
    :species => tab.type("Scientific name", "Gekko albomaculatus")
    :kind => tab.type("Kind of animal", "frog")
    :voice => tab.type("Played as", "hoot")
    :clue => tab.click("Dawn")
    :tip => tab.type("What to listen for next", "")
    :guide => tab.type("Your name", "Jumiah")
    :repeats => tab.type("Goes on repeating every", "2")
    :rhythm => tap_out(tab, [320, 950, 330])
  }

  expected: List<Text> = if change.mark is some(mark) { [mark] } else { [] }
  expect marks_in(tab, "dialog") == expected
  tab.click("Save")
  expect tab.count(css("tbody tr")) == 1 and marks_in(tab, ".callers") == expected
}

// What a saved key may hold in place of the sample at this position, and how that should be marked.
fn versions_of(at: Int) -> List<(Caller, List<Text>)> {
  sample = samples.all[at]
  own = Caller { ..sample, guide: "Jumiah", is_sample: false }
  var gaps = sample.pattern.gaps()
  gaps[at % gaps.size] += 1
  [
    (sample, ["Made-up sample"]),
    (own, ["Made-up rhythm"]),
    (
      Caller { ..own, pattern: Rhythm { taps: sample.pattern.taps.map(time => time + 50) } },
      ["Made-up rhythm"],
    ),
    (Caller { ..own, pattern: Rhythm.from_gaps(gaps) }, []),
    (Caller { ..own, pattern: samples.all[(at + 1) % samples.all.size].pattern }, []),
    (Caller { ..own, id: "her own {at}" }, []),
  ]
}

test "in a key that's already saved, just the callers with their own sample's rhythm are marked" {
  set_time_limit(120s)
  turn = each(0..6)
  versions = List.filled_by(samples.all.size, at => versions_of(at)[(at + turn) % 6])
  tab = open_key()
  store_key(tab, versions.map(it => it.0))
  rows = tab.texts(css("tbody tr"))
  for (caller, marks) in versions {
    row = rows.first_where(it => it.starts_with(caller.name)) else panic("it has no row")
    expect (caller.name, marks_among(row)) == (caller.name, marks)
  }
}

// Calls that go on repeating, as a trainee and a guide meet them on the page.
import test_tabs { BrowserTab, becomes_true, css, open_tab, wait }
import ./caller { Caller }
import ./eyes { headline, joint_first, likely_names, listing }
import ./fingers { add_this_call, load, open_key, other_device, set_answer, store_key, tap_out }
import ./helpers { gibbon, older_samples, over_and_over, steady_four }

with test_tabs

test "a call in pairs is found at any tempo, from either note, and however long she goes on" {
  set_time_limit(120s)
  tab = open_tab("/")
  tap_out(
    tab,
    each(
      over_and_over([170, 450], 20),
      over_and_over([340, 900], 20),
      over_and_over([450, 170], 45),
    ),
  )
  expect listing(tab) == [
    "Joint 1: Rhinoceros hornbill, 100",
    "Joint 1: Blue-eared barbet, 100",
    "No. 3: Great argus, 91",
  ]
  expect tab.texts(css(".workings li:nth-child(3)")) == List.filled(3, "Goes on repeating")
  expect not tab.has_text(css(".likely"), "notes to your")
}

test "a steady call ties the four that go on, with a tap missed or not, and the hour only lowers" {
  tab = open_tab("/")
  tap_out(tab, List.filled(7, 1000) + [2000] + List.filled(6, 1000))
  expect listing(tab) == joint_first(steady_four, 92)
  tab.click("Tap again")
  tap_out(tab, List.filled(15, 1000))
  expect listing(tab) == joint_first(steady_four, 100)
  set_answer(tab, "Hour", "dawn")
  expect listing(tab) == [
    "Joint 1: Red muntjac, 100",
    "Joint 1: Black-crowned pitta, 100",
    "Joint 3: Bornean horned frog, 100",
    "Joint 3: Reddish scops owl, 100",
  ]
}

test "a phrase of four is found from its third note, and is drawn as far as she tapped" {
  tab = open_tab("/")
  tap_out(tab, over_and_over([290, 1300, 270, 270], 18))
  expect headline(tab) == "Probably the Indian cuckoo"
  expect listing(tab) == ["No. 1: Indian cuckoo, 100"]
  expect tab.count(css(".first .theirs circle.note")) == 18
    and tab.count(css(".first .thread")) == 18
  expect tab.attribute(css(".first .pair svg"), "aria-label")
    == "Your 18 taps beside the repeating phrase of the Indian cuckoo"
  expect not tab.is_visible(add_this_call)

  // The call is played from its first note, which is the third that's drawn.
  tab.click("Play Indian cuckoo")
  expect becomes_true(1s, () => tab.count(css(".first .sounding")) == 1)
  expect tab.count(css(".first .theirs circle:nth-of-type(3).sounding")) == 1
}

test "a call that doesn't repeat scores as it did, and two tries at it in one take match nobody" {
  tab = open_tab("/")
  tap_out(tab, gibbon)
  expect tab.texts(css(".likely .score b")) == ["100", "93", "93", "82"]
  wait(5s)
  tap_out(tab, gibbon)
  expect tab.is_visible("22 taps") and likely_names(tab).is_empty()
}

fn found_by(tab: BrowserTab, gaps: [Int]) -> List<Text> {
  tab.click("Identify")
  tap_out(tab, gaps)
  listing(tab)
}

fn save_repeat(tab: BrowserTab, typed: Str) {
  tab.type("Goes on repeating every", typed)
  tab.click("Save")
}

test "a guide's phrase is found after a reload and on another device, until she clears its number" {
  set_time_limit(120s)
  heard = over_and_over([600, 1200, 150], 18)
  tab = open_key()
  tab.click("Add a caller")
  tap_out(tab, [140, 610, 1200, 160, 590])
  tab.type("Name", "Bay owl")
  save_repeat(tab, "3")
  tab.click("Save a copy")
  fresh = other_device()
  load(fresh, tab.downloads()[0].body)
  expect found_by(fresh, heard) == ["No. 1: Bay owl, 100"]
  tab.reload()
  expect found_by(tab, heard) == ["No. 1: Bay owl, 100"]

  for control in ["The key", "Edit Bay owl"] { tab.click(control) }
  save_repeat(tab, "")
  tab.click("Identify")
  expect likely_names(tab).is_empty()
  (names, scores) = (tab.texts(css(".distant .name")), tab.texts(css(".distant .score b")))
  expect names.find("Bay owl") is some(at) and scores[at] == "38"
}

test "a sample whose number is cleared is the guide's own, and doesn't get it back" {
  set_time_limit(120s)
  tab = open_key()
  tab.click("Edit Blue-eared barbet")
  save_repeat(tab, "")
  tab.reload()
  expect found_by(tab, over_and_over([170, 450], 20))
    == ["No. 1: Rhinoceros hornbill, 100", "No. 2: Great argus, 91"]
  for control in ["The key", "Remove the samples"] { tab.click(control) }
  expect tab.texts(css(".name")) == ["Blue-eared barbet"] and tab.is_visible("Made-up rhythm")
}

test "in an older key, the untouched samples go on repeating, and one with a new tip doesn't" {
  saved = older_samples.map(it => if it.id == "muntjac" {
    Caller { ..it, tip: "Like a dog.", is_sample: false }
  } else {
    it
  })

  tab = open_tab("/")
  store_key(tab, saved)
  tab.reload()
  expect found_by(tab, List.filled(15, 1000)) == joint_first(steady_four, 100)[1..]
}

test "a guide is warned of a caller whose phrase hers goes on repeating" {
  tab = open_key()
  tab.click("Add a caller")
  tap_out(tab, over_and_over([290, 1300, 270, 270], 18))
  expect tab.has_text(css(".lookalikes"), "take this for the Indian cuckoo.")
}

// The tick box by the pad, as a trainee meets it on the page.
import test_tabs { BrowserTab, css, open_tab }
import ./eyes { answers, asked, headline, joint_first, listing, ruled_out }
import ./fingers { box, set_answer, tap_out }
import ./helpers { gibbons_end, gibbons_family, over_and_over, steady_four }

with test_tabs

const faster = "It calls faster than you tapped."
const slower = "It calls slower than you tapped."

const trogon: List<Int> = [340, 335, 330, 325, 320, 315, 310]

fn in_time(gaps: [Int]) -> BrowserTab {
  tab = open_tab("/")
  tab.click(box)
  tap_out(tab, gaps)
  tab
}

fn all_because(reason: Str, names: [Text]) -> List<Text> {
  names.sorted().map(name => "{name}: {reason}")
}

test "ticking the box after tapping breaks the trogon's tie, and unticking it brings that back" {
  tab = open_tab("/")
  expect not tab.is_checked(box)
  tap_out(tab, trogon)
  before = (listing(tab), asked(tab))
  expect headline(tab) == "5 callers tie for first" and ruled_out(tab).is_empty()
  expect tab.texts(css(".first .score b")) == List.filled(5, "100")

  tab.click(box)
  expect headline(tab) == "The Diard's trogon leads"
  expect listing(tab) == ["No. 1: Diard's trogon, 100", "No. 2: Red-crowned barbet, 70"]
  expect ruled_out(tab) == all_because(slower, steady_four)
  expect tab.is_visible("Ruled out by your answers (4)")
  expect tab.is_visible("To separate 2 likely callers")

  tab.click(box)
  expect headline(tab) == "5 callers tie for first" and ruled_out(tab).is_empty()
  expect (listing(tab), asked(tab)) == before
}

test "the box can be ticked first, and taps a second apart rule out the quick callers" {
  tab = in_time(List.filled(7, 1000))
  expect listing(tab) == joint_first(steady_four, 100)
  expect ruled_out(tab) == all_because(faster, ["Diard's trogon", "Red-crowned barbet"])
}

test "pace can leave nothing to ask, and is given beside another reason" {
  tab = in_time(over_and_over([150, 400], 20))
  expect headline(tab) == "Probably the Blue-eared barbet" and asked(tab) == "No more questions"
  expect listing(tab) == ["No. 1: Blue-eared barbet, 100"]
  expect ruled_out(tab) == all_because(slower, ["Rhinoceros hornbill", "Great argus"])
  set_answer(tab, "Pitch", "shrill")
  expect ruled_out(tab) == [
    "Great argus: It has a middling voice. {slower}",
    "Rhinoceros hornbill: It has a deep voice. {slower}",
  ]
}

test "a slow gibbon keeps the hornbill, and loses the quicker two of its family" {
  tab = in_time([1650, 1500, 1290, 1050, 840, 645, 495, 390, 315, 270])
  expect listing(tab) == ["No. 1: Bornean gibbon, 100", "No. 2: Helmeted hornbill, 93"]
  expect ruled_out(tab) == all_because(faster, ["Plaintive cuckoo", "White-bellied woodpecker"])
}

test "the end of a call goes by the pace of its last notes" {
  tab = in_time(gibbons_end)
  expect listing(tab) == joint_first(gibbons_family, 90)
  expect ruled_out(tab) == all_because(slower, steady_four)
}

test "a phrase is found at just half its speed, and at just twice" {
  tab = in_time(over_and_over(each([580, 2600, 540, 540], [145, 650, 135, 135]), 18))
  expect headline(tab) == "Probably the Indian cuckoo"
}

test "a phrase is ruled out at a third of its speed" {
  tab = in_time(over_and_over([870, 3900, 810, 810], 18))
  expect headline(tab) == "No caller fits all of that"
  expect ruled_out(tab) == all_because(faster, ["Indian cuckoo"])
}

test "Tap again keeps the box ticked, as does a visit to the key, and New call unticks it" {
  tab = in_time(trogon)
  for control in ["Tap again", "The key", "Identify"] { tab.click(control) }
  expect tab.is_checked(box)
  tap_out(tab, trogon)
  expect headline(tab) == "The Diard's trogon leads"
  tab.click("New call")
  expect not tab.is_checked(box)
  tap_out(tab, trogon)
  expect headline(tab) == "5 callers tie for first"
}

test "a mystery call, the example and a reload each untick the box" {
  tab = open_tab("/")
  tab.click(box)
  expect tab.is_checked(box)
  step = each("Play me a mystery call", "Show me an example", "reload")
  if step == "reload" { tab.reload() } else { tab.click(step) }
  expect not tab.is_checked(box)
}

test "changing the box ends a take, and keeps the answers" {
  tab = open_tab("/")
  tap_out(tab, trogon)
  tab.click("It fell")
  for _ in 0..2 {
    tap_out(tab, trogon)
    expect tab.is_visible("Done")
    tab.click(box)
    expect not tab.is_visible("Done") and tab.is_visible("8 taps")
    expect answers(tab) == "Your answers: It fell"
  }
}

test "Space taps after the box is clicked, but the keyboard keeps its place on the box" {
  tab = open_tab("/")
  tab.click(each(css(".kept-time"), css(".kept-time input")))
  tab.press("space")
  expect tab.is_checked(box) and tab.is_visible("1 tap")

  tab.focus(box)
  tab.press("space")
  expect not tab.is_checked(box) and tab.is_focused(box) and not tab.is_visible("1 tap")
}

test "the editor warns of a lookalike at any pace, whether or not the box is ticked" {
  tab = in_time(trogon)
  for control in ["The key", "Add a caller"] { tab.click(control) }
  tap_out(tab, trogon)
  for answer in ["It rose", "Shrill"] { tab.click(answer) }
  expect tab.has_text(css(".lookalikes"), "take this for the Black-crowned pitta.")
}

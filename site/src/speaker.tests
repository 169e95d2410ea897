import test_tabs { css, open_tab, wait }
import ./fingers { tap_out }
import ./helpers { quick_gibbon }

with test_tabs

test "a caller's notes light up in time, and then it stops by itself" {
  tab = open_tab("/")
  tap_out(tab, quick_gibbon)
  tab.click("Play Bornean gibbon")
  wait(300ms)
  expect tab.attribute(css(".sounding"), "cx") == "0.0%"
  wait(600ms)
  expect tab.count(css(".sounding")) == 0

  // The second note comes 1,100 ms into a call of 5,630.
  wait(600ms)
  expect tab.attribute(css(".sounding"), "cx") == "19.5%"
  wait(5s)
  expect tab.is_visible("Play Bornean gibbon") and tab.count(css(".sounding")) == 0
}

test "playing one caller stops another, and Stop stops it" {
  tab = open_tab("/")
  tap_out(tab, quick_gibbon)
  tab.click("Play Bornean gibbon")
  tab.click("Play Plaintive cuckoo")
  wait(300ms)
  expect tab.is_visible("Play Bornean gibbon") and tab.count(css(".sounding")) == 1
  tab.click("Stop Plaintive cuckoo")
  wait(600ms)
  expect tab.is_visible("Play Plaintive cuckoo") and tab.count(css(".sounding")) == 0
}

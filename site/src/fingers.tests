import test_tabs { BrowserTab, wait }

// Taps the pad once, and then again after each of these gaps in milliseconds.
pub fn tap_out(tab: BrowserTab, gaps: [Int]) {
  tab.click("Tap the rhythm")
  for gap in gaps {
    wait(Duration.from_ms(gap))
    tab.click("Tap the rhythm")
  }
}

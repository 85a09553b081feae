// What a writer does on the page.
import test_tabs { BrowserTab, css }

// Carries a bone to the head with the keys.
pub fn move_to_head(tab: BrowserTab, bone: Str) {
  tab.press_in("Move {bone}", "enter")
  for _ in 0..tab.count(css(".bone-text")) { tab.press("arrowup") }
  tab.press("enter")
}

pub fn hand_in(tab: BrowserTab) {
  tab.click("Hand in my version")
  tab.click("Hand it in")
}

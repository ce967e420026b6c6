// Steps for page tests, which play by watching the page as a person would.
import test_tabs { BrowserTab, css, open_tab, wait }

// This turns the sound off, since sound would move a test to Chromium, which is much slower.
pub fn open(address: Str) -> BrowserTab {
  tab = open_tab(address)
  tab.store(:local, "preferences", `{"is_muted": true}`)
  tab.set_frame_rate(10)
  tab
}

// Glances at the page a few times a beat, for up to half a minute.
fn watch_until(is_seen: fn() -> Bool) {
  for _ in 0..150 {
    if is_seen() { break }
    wait(200ms)
  }

  expect is_seen()
}

pub fn in_flight(tab: BrowserTab) -> Text { tab.texts(css(".stage .letter")).join("") }

pub fn wait_for_letters(tab: BrowserTab, letters: Str) {
  watch_until(() => in_flight(tab) == letters)
}

pub fn wait_for(tab: BrowserTab, text: Str) { watch_until(() => tab.is_visible(text)) }

// Starts a whisper, and coughs as soon as just these letters are in the air.
pub fn cough_over(tab: BrowserTab, letters: Str) {
  wait_for(tab, "Start the whisper")
  tab.click("Start the whisper")
  wait_for_letters(tab, letters)
  tab.press("space")
}

pub fn let_pass(tab: BrowserTab) {
  wait_for(tab, "Start the whisper")
  tab.click("Let it pass")
}

pub fn wait_for_bubble(tab: BrowserTab, text: Str) {
  watch_until(() => tab.texts(css(".bubble")) == [text])
}

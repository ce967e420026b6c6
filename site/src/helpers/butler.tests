// Steps for page tests, which play by watching the page as a person would.
import test_tabs { BrowserTab, css, open_blank_tab, open_tab, wait }

pub const boat_table = "/?say=take+my+coat&guests=brine&target=take+my+boat"
pub const goat_table = "/?say=take+my+coat&guests=furrow&target=take+my+goat"
pub const boot_table = "/?say=take+my+coat&guests=brine,furrow&target=take+my+boot"
pub const pea_table = "/?say=hot+tea&guests=aria,furrow&target=hog+pea"

pub const largest_table =
  "/?say=bat+bet+big+boa+hog&guests=aria,lancet,sterling,roux,atlas,zora&target=bar+owl+buy+bee+ham"

// This turns the sound off, since sound would move a test to Chromium, which is much slower.
pub fn open(address: Str) -> BrowserTab {
  tab = open_tab(address)
  tab.store(:local, "preferences", `{"is_muted": true}`)
  tab.set_frame_rate(10)
  tab
}

pub fn open_phone(address: Str, width: Int, height: Int) -> BrowserTab {
  tab = open_blank_tab()
  tab.add_touch_screen()
  tab.resize(width, height)
  tab.set_reduced_motion(true)
  tab.store(:local, "preferences", `{"is_muted": true}`)
  tab.visit(address)
  tab.set_frame_rate(4)
  tab
}

// Glances at the page a few times a beat, for up to half a minute.
fn watch_until(is_seen: fn() -> Bool) {
  for _ in 0..150 {
    if is_seen() { break }
    wait(200ms)
  }

  expect is_seen()
}

pub fn in_flight(tab: BrowserTab) -> Text { tab.texts(css(".stage .letter")).join("") }

// The guests, as their place cards name them.
pub fn seated(tab: BrowserTab) -> List<Text> { tab.texts(css(".place-card h3")) }

pub fn narration(tab: BrowserTab) -> Text { tab.texts(css(".narration")).join("") }

pub fn stars_in(tab: BrowserTab, part: Str) -> Text? {
  tab.attribute(css("{part} .stars"), "aria-label")
}

pub fn wait_for_letters(tab: BrowserTab, letters: Str) {
  watch_until(() => in_flight(tab) == letters)
}

pub fn wait_for(tab: BrowserTab, text: Str) { watch_until(() => tab.is_visible(text)) }

pub fn pick_dinner(tab: BrowserTab, title: Str) {
  tab.click("Dinners")
  tab.click(css(".invitation", showing: title))
}

// Starts a whisper, and coughs as soon as just these letters are in the air.
pub fn cough_over(tab: BrowserTab, letters: Str) {
  wait_for(tab, "Start the whisper")
  tab.click("Start the whisper")
  wait_for_letters(tab, letters)
  tab.press("space")
}

// Coughs on this beat of the next whisper, with the tempo set to "By hand".
pub fn cough_on(tab: BrowserTab, beat: Int) {
  wait_for(tab, "Start the whisper")

  // The slider is already at 0, so only a later beat starts the whisper by moving it.
  if beat == 0 { tab.press("space") } else { tab.type("Move the letters", "{beat}") }
  tab.press("space")
}

// Does what the hints say at each guest's turn, by hand, until the message is back with the host.
pub fn follow_hints(tab: BrowserTab) {
  tab.type("Tempo", "By hand")
  for _ in 0..tab.count(css(".place-card")) {
    wait_for(tab, "Start the whisper")
    tab.click("Hint")
    hinted = tab.count(css(".hinted"))
    if hinted == 0 {
      tab.click("Let it pass")
      continue
    }

    tab.click("Start the whisper")
    for _ in 0..24 {
      if tab.count(css(".hinted.flying")) == hinted and tab.count(css(".flying")) == hinted {
        break
      }

      tab.press("right")
    }

    tab.press("space")
  }

  wait_for(tab, "Try again")
}

// Calls `look` whenever the narration changes, and `take_turn` for each guest, until the message is
// back with the host.
pub fn follow_dinner(tab: BrowserTab, look: fn(), take_turn: fn()) {
  var seen = List<Text>()
  for _ in 0..200 {
    line = tab.texts(css(".narration"))
    if line.is_empty() { break }
    if line != seen { look() }
    seen = line
    if tab.is_visible("Start the whisper") { take_turn() } else { wait(600ms) }
  }

  expect tab.is_visible("Try again")
}

// Wins the boat table, the goat table or dinner 1.
pub fn deliver_by_c(tab: BrowserTab) {
  cough_over(tab, "c")
  wait_for(tab, "Delivered!")
}

// Wins the table at `boot_table`, with no help.
pub fn deliver_boot(tab: BrowserTab) {
  cough_over(tab, "c")
  wait_for(tab, "Start the whisper")
  tab.click("Start the whisper")
  for letter in ["o", "a"] { wait_for_letters(tab, letter) }
  tab.press("space")
  wait_for(tab, "2 coughs, with no help. Par is 2.")
}

pub fn let_pass(tab: BrowserTab) {
  wait_for(tab, "Start the whisper")
  tab.click("Let it pass")
}

pub fn wait_for_bubble(tab: BrowserTab, text: Str) {
  watch_until(() => tab.texts(css(".bubble")) == [text])
}

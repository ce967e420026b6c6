// A table can be laid by keyboard alone, and on a phone either way up.
import test_tabs { BrowserTab, css, wait }
import ./helpers/butler { largest_table, open, open_phone, pea_table }
import ./helpers/host { choose, summary }
import ./helpers/sight { is_inside, is_scrolled, window_box }

with test_tabs

fn tab_to(tab: BrowserTab, target: Str) {
  for _ in 0..60 {
    if tab.is_focused(target) { return }
    tab.press("tab")
  }

  panic("Tab never reached {target}")
}

fn press_on(tab: BrowserTab, target: Str, key: Str) {
  tab_to(tab, target)
  tab.press(key)
  wait(100ms)
}

test "a table is laid by keyboard alone, and the focus is never lost" {
  set_time_limit(240s)
  tab = open("/")
  tab.focus("Tempo")
  press_on(tab, "Dinners", "enter")
  press_on(tab, "Lay your own table", "enter")
  expect tab.is_focused("The message")
  for key in ["h", "o", "t", "space", "t", "e", "a", "enter"] { tab.press(key) }
  for guest in ["farmer", "chef", "soprano"] { press_on(tab, css("#invite-{guest}"), "space") }
  press_on(tab, "Remove Chef Roux", "space")
  expect tab.is_focused(css("#invite-chef"))
  for _ in 0..2 {
    press_on(tab, "Move Farmer Furrow later", "enter")
    expect tab.is_focused("Move Farmer Furrow later")
  }

  // The words are cow, hen, hit and then hog, which leaves only pea.
  for _ in 0..4 { press_on(tab, "Word 1, hot", "down") }
  press_on(tab, "Word 2, tea", "down")
  expect summary(tab) == "hog pea Par: 1 cough"
  press_on(tab, "Sit down", "space")
  expect tab.address() == pea_table and tab.is_focused("Start the whisper")
}

test "a guest's handle moves them by the keys, and Escape lets go without closing the dialog" {
  set_time_limit(120s)
  tab = open(pea_table)
  tab.click("Change this table")
  tab.focus(css(".seats li:first-child > button:first-child"))
  for key in ["space", "down", "escape"] { tab.press(key) }
  wait(200ms)
  expect summary(tab) == "hog pea Par: 1 cough"
  for key in ["space", "down", "space"] { tab.press(key) }
  wait(200ms)
  expect tab.texts(css(".seats b")) == ["Farmer Furrow", "Dame Aria"] and summary(tab) == ""
}

fn expect_dialog_fits(tab: BrowserTab, width: Int, height: Int) {
  frame = tab.bounding_box(css("dialog"))
  expect is_inside(frame, window_box(width, height))
  expect not tab.overflows_horizontally(css("dialog"))
}

test "a table is laid and played with a finger, on a phone either way up" {
  set_time_limit(240s)
  (width, height) = each((390, 844), (667, 375))
  tab = open_phone("/", width, height)
  tab.type("Tempo", "By hand")
  for press in ["Dinners", "Lay your own table"] {
    tab.tap(press)
    expect_dialog_fits(tab, width, height)
  }

  tab.type("The message", "hot tea")
  for press in [css("#invite-farmer"), css("#invite-soprano"), "Move Dame Aria earlier"] {
    tab.tap(press)
  }

  wait(200ms)
  choose(tab, "Word 1, hot", "hog")
  choose(tab, "Word 2, tea", "pea")
  expect_dialog_fits(tab, width, height)
  tab.tap("Sit down")
  expect not is_scrolled(tab)
  tab.tap("Let it pass")
  butler.wait_for(tab, "Start the whisper")
  tab.type("Move the letters", "4")
  tab.tap("Cough!")
  butler.wait_for(tab, "1 cough, with no help. Par is 1.")
  tab.tap("Copy link")
  expect tab.is_visible("Link copied.") and not tab.overflows_horizontally(css("html"))
}

test "the fullest dialog never scrolls sideways, and each of its controls can be brought into view" {
  set_time_limit(240s)
  (width, height) = each((320, 568), (390, 844), (667, 375))
  tab = open_phone(largest_table, width, height)
  tab.tap("Change this table")
  wait(200ms)
  expect_dialog_fits(tab, width, height)
  frame = tab.bounding_box(css("dialog"))
  for target in ["Close", "The message", "Remove Madame Zora", "Word 5, hog", "Sit down"] {
    tab.focus(target)
    expect is_inside(tab.bounding_box(target), frame)
  }

  tab.type("The message", "w".repeat(22))
  expect_dialog_fits(tab, width, height)
  tab.tap("Close")
  tab.visit("/?say=wmwmwmwmwmwmwmwmwm+bow&guests=furrow&target=wmwmwmwmwmwmwmwmwm+cow")
  tab.tap("Dinners")
  expect_dialog_fits(tab, width, height)
  expect not tab.overflows_horizontally(css(".own-table:first-child"))
}

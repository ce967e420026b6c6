import test_tabs
import ./helpers/butler { open }

test "the game's keys do nothing until the help is closed" with test_tabs {
  tab = open("/")
  tab.click("How to play")
  expect tab.is_visible("A butler's duties")
  tab.press("p")
  tab.press("escape")
  expect not tab.is_visible("A butler's duties") and tab.is_visible("Start the whisper")
  tab.press("space")
  expect tab.is_visible("Cough!")
}

test "the help explains how to lay a table" with test_tabs {
  tab = open("/")
  tab.click("How to play")
  expect tab.has_text(test_tabs.css("dialog"), "open “Dinners” and lay your own table")
}

test "the help mentions one more guest" with test_tabs {
  tab = open("/")
  tab.click("How to play")
  expect tab.has_text(test_tabs.css("dialog"), "“One more guest” lays the same puzzle again")
}

import test_tabs
import ./helpers/butler { open }

test "the help explains how to lay a table" with test_tabs {
  tab = open("/")
  tab.click("How to play")
  expect tab.has_text(test_tabs.css("dialog"), "open “Dinners” and lay your own table")
}

test "the help mentions one more guest" with test_tabs {
  tab = open("/")
  tab.click("How to play")
  expect tab.has_text(test_tabs.css("dialog"), "“One more guest” lays the same puzzle again")
}

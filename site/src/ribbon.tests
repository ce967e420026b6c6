import test_tabs { BrowserTab, css }
import ./helpers/butler { open, wait_for_bubble, wait_for_letters }

with test_tabs

fn letters(tab: BrowserTab, selector: Str) -> Text { tab.texts(css(".ribbon {selector}")).join("") }

test "the ribbon follows the whisper, and shows which letters are still wanted" {
  tab = open("/")
  expect letters(tab, ".tile") == "takemycoat" and letters(tab, ".wanted") == "b"
  tab.click("Start the whisper")
  wait_for_letters(tab, "c")
  expect letters(tab, ".landed") == "takemy" and letters(tab, ".flying") == "c"
  tab.press("space")
  expect letters(tab, ".tile") == "takemy?oat"
  wait_for_bubble(tab, "boat")
  expect letters(tab, ".tile") == "takemyboat"
  expect letters(tab, ".filled") == "b" and letters(tab, ".wanted") == ""
}

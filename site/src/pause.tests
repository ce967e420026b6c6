// The dinner stands still while a dialog is open.
import test_tabs { BrowserTab, css, wait }
import ./butler { cough_over, open, wait_for, wait_for_bubble }

with test_tabs

test "a guest's frown and verdict wait for the dialogs to close" {
  tab = open("/?dinner=2")
  cough_over(tab, "c")
  wait_for(tab, "Captain Brine frowns…")
  tab.click("How to play")
  wait(20s)
  tab.click("Close")
  expect tab.is_visible("Captain Brine frowns…")
  wait_for_bubble(tab, "hold")
  tab.click("Dinners")
  wait(20s)
  tab.click("Close")
  expect tab.texts(css(".bubble")) == ["hold"]
  wait_for(tab, "Captain Brine is about to whisper to Bishop Pew, 1 letter at a time.")
}

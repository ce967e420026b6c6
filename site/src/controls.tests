import test_tabs { css, wait }
import ./helpers/butler { cough_over, let_pass, open, wait_for, wait_for_bubble }

with test_tabs

const first_turn = "Lady Drone is about to whisper to Captain Brine, 1 letter at a time."

test "a hint says to let it pass, where to cough, or how far to go back" {
  tab = open("/?dinner=5")
  tab.click("Hint")
  expect tab.is_visible("You don't need Chef Roux. Let it pass.")
  tab.press("p")
  wait_for(tab, "Chef Roux is about to whisper to Colonel Blast, 2 letters at a time.")
  tab.press("h")
  expect tab.is_visible("Cough so that Colonel Blast hears “??at”.")
  expect tab.texts(css(".hinted")) == ["s", "e"]
  let_pass(tab)
  wait_for(tab, "Start the whisper")
  expect tab.count(css(".hinted")) == 0
  tab.click("Hint")
  expect tab.is_visible("The target is out of reach now. Go back to Colonel Blast.")
  tab.click("Go back")
  expect tab.texts(css("#current-card h3")) == ["Colonel Blast"]
}

test "a hint names the turn that went wrong, even if that was several guests ago" {
  tab = open("/?dinner=3")
  let_pass(tab)
  let_pass(tab)
  wait_for(tab, "Start the whisper")
  tab.click("Hint")
  expect tab.is_visible("The target is out of reach now. Go back to Judge Gavel.")
}

test "going back at any point after a cough undoes it, and nothing happens later" {
  tab = open("/?dinner=2")
  expect tab.is_disabled("Go back")
  cough_over(tab, "c")
  wait(each(0s, 1200ms, 2500ms, 5s))
  tab.click("Go back")
  wait(5s)
  expect tab.is_visible(first_turn)
  expect tab.texts(css(".ribbon .tile")).join("") == "theteaiscold"
}

test "going back from the whisper to the host returns to the last guest" {
  tab = open("/")
  let_pass(tab)
  wait_for(tab, "Captain Brine returns the message to Lady Drone…")
  tab.press("b")
  wait(5s)
  expect tab.is_visible(first_turn)
}

test "a hint that's asked for too late can still be followed" {
  tab = open("/")
  tab.click("Start the whisper")
  butler.wait_for_letters(tab, "o")
  tab.click("Hint")
  cough_over(tab, "c")
  wait_for_bubble(tab, "boat")
}

test "the focus isn't left on the slider, which a cough disables" {
  tab = open("/")
  tab.type("Tempo", "By hand")
  tab.type("Move the letters", "3")
  tab.press("space")
  expect tab.is_focused("Cough!")
}

test "the last letter stays in the air long enough to be coughed over" {
  tab = open("/?dinner=2")
  cough_over(tab, "c")
  cough_over(tab, "d")
  wait_for_bubble(tab, "the tea is holy!")
}

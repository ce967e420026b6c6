import test_tabs { css, wait }
import ./helpers/butler { cough_over, in_flight, let_pass, open, wait_for_bubble, wait_for_letters }

with test_tabs

test "a cough over the C turns a coat into a boat, with the sound on" {
  set_time_limit(120s)
  tab = open("/")
  tab.click("Sound")
  expect tab.texts(css(".goal q")) == ["take my coat", "take my boat"]
  expect tab.count(css(".diner")) == 2
  tab.click("Start the whisper")
  wait_for_letters(tab, "c")
  tab.click("Cough!")
  expect in_flight(tab) == "?" and tab.count(css(".ahem")) == 1
  wait_for_bubble(tab, "?oat")
  wait_for_bubble(tab, "boat")
  wait_for_bubble(tab, "take my boat!")
}

test "the first dinner is won as README.md says" {
  tab = open("/?dinner=1")
  tab.type("Tempo", "By hand")
  tab.click("Start the whisper")
  for _ in 0..8 { tab.press("right") }
  expect in_flight(tab) == "c"
  tab.press("space")
  for text in ["?oat", "boat"] { wait_for_bubble(tab, text) }
  butler.wait_for(tab, "Delivered!")
  expect butler.stars_in(tab, ".verdict") == "3 of 3 stars"
}

test "the letters fly one at a time, in order, and arrive unchanged without a cough" {
  tab = open("/")
  tab.click("Start the whisper")
  for letter in "take my coat".chars { wait_for_letters(tab, "{letter}".trim()) }
  wait_for_bubble(tab, "take my coat?")
}

test "a second cough at the same guest does nothing" {
  tab = open("/")
  cough_over(tab, "y")
  for _ in 0..40 {
    tab.press("space")
    wait(50ms)
  }

  wait_for_bubble(tab, "take my coat?")
}

test "the space bar plays a turn, and a double press doesn't waste the cough" {
  tab = open("/")
  tab.press("space")
  tab.press("space")
  wait_for_letters(tab, "c")
  tab.key_down("space")
  expect in_flight(tab) == "?"
}

test "there's no coughing over a whisper that's been let pass" {
  tab = open("/")
  let_pass(tab)
  wait(500ms)
  expect tab.is_disabled("Let it pass")
  tab.press("space")
  expect tab.count(css(".ahem")) == 0
  wait_for_bubble(tab, "take my coat?")
}

test "the page stands up to random use" {
  set_time_limit(120s)
  tab = open("/?dinner=2")
  tab.run_random_steps(60)
  expect tab.count(css(".stage")) == 1
}

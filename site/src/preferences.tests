import test_tabs { open_tab, wait }
import ./helpers/butler { in_flight, open, wait_for }

with test_tabs

test "a lively whisper is further along than a steady one, and the choice is remembered" {
  (label, letter) = each(("Steady", "k"), ("Lively", "y"))
  tab = open("/")
  tab.type("Tempo", label)
  tab.reload()
  tab.click("Start the whisper")

  // After the two beats of breath, that's 2.5 beats at the one tempo and 6.5 at the other.
  wait(2500ms)
  expect in_flight(tab) == letter
}

test "by hand, the letters wait for the slider or the arrow keys" {
  tab = open("/")
  tab.type("Tempo", "By hand")
  tab.click("Start the whisper")
  tab.press("left")
  wait(20s)
  expect in_flight(tab) == "t"
  tab.press("right")
  expect in_flight(tab) == "a"
  tab.type("Move the letters", "8")
  expect tab.attribute("Move the letters", "aria-valuetext") == "In the air: c"
  tab.press("space")
  wait_for(tab, "Delivered!")
}

test "the arrow keys do nothing at the other tempos" {
  tab = open("/")
  tab.press("right")
  expect tab.is_visible("Start the whisper")
}

test "the sound stays off once it's been turned off" {
  tab = open_tab("/")
  expect tab.attribute("Sound", "aria-pressed") == "true"
  tab.click("Sound")
  tab.reload()
  expect tab.attribute("Sound", "aria-pressed") == "false"
}

test "straight after choosing By hand, an arrow key moves the letters and not the tempo" {
  tab = open("/")
  tab.type("Tempo", "By hand")
  expect tab.is_focused("Tempo")
  tab.press("right")
  expect tab.value("Tempo") == "by_hand" and in_flight(tab) == "t"
}

test "the up and down keys still work the tempo menu" {
  tab = open("/")
  tab.press_in("Tempo", "up")
  expect tab.value("Tempo") == "by_hand"
  tab.press("down")
  tab.press("down")
  expect tab.value("Tempo") == "lively" and tab.is_visible("Start the whisper")
}

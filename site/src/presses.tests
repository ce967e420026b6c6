// The big button both starts a whisper and coughs, so one gesture mustn't do both.
import test_tabs { BrowserTab, css, wait }
import ./helpers/butler { in_flight, open, wait_for, wait_for_bubble }

with test_tabs

fn open_at_tempo(tempo: Str) -> BrowserTab {
  tab = open("/?dinner=1")
  tab.type("Tempo", tempo)
  tab
}

fn has_coughed(tab: BrowserTab) -> Bool { tab.count(css(".ahem")) == 1 }

test "a double click on Start doesn't spend the cough, even if its second press is held" {
  set_time_limit(120s)
  tab = open_at_tempo("By hand")
  tab.click("Start the whisper")
  wait(150ms)
  tab.point_at("Cough!", 20, 20)
  tab.pointer_down()
  wait(1s)
  tab.pointer_up()
  expect in_flight(tab) == "t" and not has_coughed(tab)
  tab.click("Cough!")
  wait_for(tab, "Captain Brine takes “?ake” for “wake”. “Aye aye!”")
}

test "there's no wait once the letters have been moved, and none for the space bar" {
  tab = open_at_tempo("By hand")
  tab.click("Start the whisper")
  tab.type("Move the letters", "8")
  tab.click("Cough!")
  wait_for_bubble(tab, "boat")
  tab.click("Go back")
  tab.click("Start the whisper")
  tab.press("space")
  wait_for_bubble(tab, "wake")
}

test "there's no wait after the letters are moved and moved back, or the turn is started again" {
  tab = open_at_tempo("By hand")
  tab.click("Start the whisper")
  for key in each(["right", "left"], ["b", "space"], ["h", "space"]) { tab.press(key) }
  tab.click("Cough!")
  expect has_coughed(tab)
}

test "an arrow that can't move the letters doesn't end the wait" {
  tab = open_at_tempo("By hand")
  tab.click("Start the whisper")
  tab.press("left")
  tab.click("Cough!")
  expect not has_coughed(tab)
}

type Means = mouse | finger | space | enter

fn press(tab: BrowserTab, means: Means, held_for: Duration) {
  button = css("#main-button")
  match means {
    :mouse => {
      tab.point_at(button, 20, 20)
      tab.pointer_down()
      wait(held_for)
      tab.pointer_up()
    }
    :finger => {
      tab.finger_down(button, 20, 20)
      wait(held_for)
      tab.finger_up()
    }
    :space | :enter => tab.press_in(button, means.name)
  }
}

test "a second press coughs, unless it's a click or tap within half a second of another" {
  set_time_limit(240s)
  (first, second) = (each(Means.all), each(Means.all))
  tab = open_at_tempo("By hand")
  for (gap, held_for) in [(0ms, 0ms), (450ms, 0ms), (450ms, 300ms), (550ms, 0ms)] {
    for is_moved in [false, true] {
      // The half second runs from when this is let go.
      press(tab, first, 200ms)
      wait(gap)
      if is_moved { tab.press("right") }
      press(tab, second, held_for)
      is_double = [first, second].all(means => means is :mouse | :finger) and gap < 500ms
      expect has_coughed(tab) == (is_moved or not is_double)
      tab.press("b")
    }
  }
}

test "a press that began too soon does nothing, even if it's held until other letters are flying" {
  set_time_limit(120s)
  tab = open_at_tempo(each("By hand", "Steady", "Lively"))
  tab.click("Start the whisper")
  tab.point_at("Cough!", 20, 20)
  tab.pointer_down()
  tab.press("right")
  butler.wait_for_letters(tab, "a")
  tab.pointer_up()
  expect not has_coughed(tab)
  tab.click("Cough!")
  expect has_coughed(tab)
}

test "the button coughs as it goes down, without waiting for the click" {
  set_time_limit(120s)
  tab = open("/")
  tab.click("Start the whisper")
  butler.wait_for_letters(tab, "t")
  tab.point_at("Cough!", 20, 20)
  tab.pointer_down()
  expect in_flight(tab) == "?"
}

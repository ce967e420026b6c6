// The game's keys work wherever the focus is. The first two tests find the controls by tabbing
// through the page, so they cover any that's added later.
import test_tabs { BrowserTab, css }
import ./helpers/butler { in_flight, open, wait_for_letters }

with test_tabs

type Outcome = in_the_air(Text) | narration(Text)

fn shows(tab: BrowserTab, outcome: Outcome) -> Bool {
  match outcome {
    :in_the_air(letters) => in_flight(tab) == letters
    :narration(line) => tab.texts(css(".narration")) == [line]
  }
}

// The first dinner is played by hand, either before its whisper or with the C in the air.
fn try_from_each_control(key: Str, outcome: Outcome, is_under_way: Bool) {
  tab = open("/")
  tab.type("Tempo", "By hand")
  for stop in 0..20 {
    tab.reload()
    if is_under_way { tab.type("Move the letters", "8") }
    tab.focus("Tempo")
    for _ in 0..stop { tab.press("tab") }
    is_last = tab.is_focused("Hint")

    // Between whispers, Space presses a button that has the focus.
    is_for_button = key == "space" and not is_under_way and tab.count(css("button:focus")) == 1
    if not is_for_button {
      expect not shows(tab, outcome)
      tab.press(key)
      expect shows(tab, outcome) and tab.value("Tempo") == "by_hand"
    }

    if is_last { return }
  }

  panic("Tab never reached the last button")
}

const let_pass = Outcome.narration("Lady Drone whispers to Captain Brine…")
const hint = Outcome.narration("Cough so that Captain Brine hears “?oat”.")

const gone_back =
  Outcome.narration("Lady Drone is about to whisper to Captain Brine, 1 letter at a time.")

test "before a whisper, each key works from every control" {
  set_time_limit(120s)
  (key, outcome) = each(("space", Outcome.in_the_air("t")), ("p", let_pass), ("h", hint))
  try_from_each_control(key, outcome, false)
}

test "during a whisper, each key works from every control" {
  set_time_limit(120s)
  (key, outcome) = each(
    ("space", Outcome.in_the_air("?")),
    ("left", Outcome.in_the_air("")),
    ("right", Outcome.in_the_air("o")),
    ("b", gone_back),
    ("h", hint),
  )

  try_from_each_control(key, outcome, true)
}

test "the space bar coughs as it goes down, whichever button has the focus" {
  tab = open("/")
  tab.click("Start the whisper")
  tab.focus(each("Cough!", "Go back"))
  wait_for_letters(tab, "t")
  tab.key_down("space")
  expect in_flight(tab) == "?"
}

test "after a click on another button, the space bar still starts the whisper" {
  tab = open("/")
  tab.click("Hint")
  tab.press("space")
  expect tab.is_visible("Cough!")
}

test "the space bar starts the whisper from the tempo menu or the slider" {
  tab = open("/")
  tab.type("Tempo", "By hand")
  tab.press_in(each("Tempo", "Move the letters"), "space")
  expect in_flight(tab) == "t"
}

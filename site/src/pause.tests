// The dinner stands still while a dialog is open.
import test_tabs { BrowserTab, css, wait }
import ./helpers/butler {
  cough_over, in_flight, narration, open, wait_for, wait_for_bubble, wait_for_letters,
}

with test_tabs

test "a whisper waits while the dialog is open" {
  tab = open("/")
  tab.click("Start the whisper")
  wait_for_letters(tab, "k")
  tab.click("Dinners")
  wait(20s)
  tab.click("Close")
  expect in_flight(tab) == "k"
  wait_for_letters(tab, "e")
}

test "a guest's frown and verdict wait for the dialogs to close" {
  tab = open("/?dinner=2")
  cough_over(tab, "c")
  wait_for(tab, "Captain Brine frowns…")
  tab.click("How to play")
  wait(20s)
  tab.click("Close")
  expect tab.is_visible("Captain Brine frowns…")
  wait_for_bubble(tab, "hold")
  tab.click("Dinners")
  wait(20s)
  tab.click("Close")
  expect tab.texts(css(".bubble")) == ["hold"]
  wait_for(tab, "Captain Brine is about to whisper to Bishop Pew, 1 letter at a time.")
}

// What's said, and where the letters and the people are.
fn glance(tab: BrowserTab) -> (List<Text>, List<Text?>) {
  var places = List<Text?>()
  for part in [".letter", ".diner"] {
    for i in 1..=tab.count(css(part)) {
      places.push(tab.attribute(css(":nth-child({i} of {part})"), "transform"))
    }
  }

  (tab.texts(css(".table")), places)
}

test "whenever a dialog is opened, nothing moves on until it's closed, and then the dinner does" {
  set_time_limit(120s)
  dialog = each("How to play", "Dinners")
  tab = open("/?dinner=2")
  cough_over(tab, "c")
  var lines = Set<Text>()
  for _ in 0..20 {
    if tab.is_visible("Not quite") { break }
    if tab.is_visible("Start the whisper") { tab.click("Let it pass") }
    lines.add(narration(tab))
    tab.click(dialog)
    before = glance(tab)
    wait(3s)
    expect glance(tab) == before
    tab.press("escape")

    // A frown or a verdict may start its time again, so it gets long enough to end.
    line = narration(tab)
    for _ in 0..11 {
      if narration(tab) == line { wait(200ms) }
    }
  }

  // That's both guests' whispers and verdicts, one frown, and the whisper to the host.
  expect tab.is_visible("Not quite") and lines.size == 6
}

test "a frown or a verdict stays for at least the time that it had left" {
  (bubble, tenths) = each(("?old", 9), ("hold", 20))
  shown = each(0, tenths / 2, tenths - 3)
  tab = open("/?dinner=2")
  cough_over(tab, "c")
  expect test_tabs.becomes_true(10s, () => tab.texts(css(".bubble")) == [bubble])
  wait(100ms * shown)
  tab.click("Dinners")
  wait(5s)
  tab.click("Close")
  wait(100ms * (tenths - shown - 1))
  expect tab.texts(css(".bubble")) == [bubble]
}

test "the space bar doesn't cough from behind a dialog" {
  tab = open("/")
  tab.click("Start the whisper")
  wait_for_letters(tab, "k")
  tab.click(each("Dinners", "How to play"))
  tab.press("space")
  expect in_flight(tab) == "k"
}

test "the game's keys do nothing until the help is closed" {
  tab = open("/")
  tab.click("How to play")
  expect tab.is_visible("A butler's duties")
  tab.press("p")
  tab.press("escape")
  expect not tab.is_visible("A butler's duties") and tab.is_visible("Start the whisper")
  tab.press("space")
  expect tab.is_visible("Cough!")
}

test "no key reaches the dinner from behind a dialog, wherever Tab has taken the focus" {
  set_time_limit(120s)
  tab = open("/")
  tab.type("Tempo", "By hand")
  tab.type("Move the letters", "8")
  tab.click("How to play")
  before = glance(tab)
  for _ in 0..4 {
    for key in ["right", "p", "h", "b"] {
      tab.press(key)
      expect glance(tab) == before
    }

    tab.press("tab")
  }
}

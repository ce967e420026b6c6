import test_tabs { BrowserTab, css }
import ./helpers/butler { cough_over, let_pass, open, wait_for }

with test_tabs

fn links(tab: BrowserTab) -> List<Text> { tab.texts(css(".chain li")) }

const seat_to_goat: List<Text> = [
  "Lady Drone said do have a seat",
  "Chef Roux passed it on",
  "Colonel Blast heard do have a ??at and said do have a moat",
  "Farmer Furrow heard do have a ?oat and said do have a goat",
  "Lady Drone got back do have a goat",
]

test "the whole chain is revealed afterward, and not before" {
  tab = open("/?dinner=5")
  let_pass(tab)
  cough_over(tab, "se")
  cough_over(tab, "m")
  expect links(tab).is_empty()
  wait_for(tab, "Delivered!")
  tab.press("space")
  expect links(tab) == seat_to_goat
  expect tab.texts(css(".chain mark")).join("") == "??mo?g"
  tab.click("Next dinner")
  expect tab.is_visible("6. A Late Breakfast") and tab.is_visible("Start the whisper")
}

test "a miss can be compared with a chain that works, and replayed from the turn that went wrong" {
  tab = open("/?dinner=5")
  let_pass(tab)
  cough_over(tab, "se")
  let_pass(tab)
  wait_for(tab, "Lady Drone heard “do have a moat”, and not “do have a goat”.")
  expect not tab.is_visible("Next dinner")
  tab.click("Show the shortest chain")
  expect links(tab) == seat_to_goat
  tab.click("Show my own chain")
  expect links(tab)[3..] == ["Farmer Furrow passed it on", "Lady Drone got back do have a moat"]
  tab.click("Replay from Farmer Furrow")
  cough_over(tab, "m")
  wait_for(tab, "Delivered!")
}

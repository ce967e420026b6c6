// Which stars a win earns, and what counts as help.
import test_tabs { css }
import ./helpers/butler { cough_over, deliver_by_c, let_pass, open, stars_in, wait_for }

with test_tabs

test "a cough over par costs a star, but looking at the answer afterward doesn't" {
  tab = open("/?dinner=3")
  cough_over(tab, "n")
  cough_over(tab, "t")
  wait_for(tab, "Start the whisper")
  tab.type("Tempo", "By hand")
  tab.type("Move the letters", "12")
  tab.press("space")
  wait_for(tab, "3 coughs, with no help. Par is 2.")
  tab.click("Show the shortest chain")
  expect stars_in(tab, ".verdict") == "2 of 3 stars"
}

test "a miss earns nothing, and seeing the answer counts as help until the dinner's picked afresh" {
  tab = open("/")
  let_pass(tab)
  wait_for(tab, "Not quite")
  tab.click("Dinners")
  expect tab.is_visible("0 of 36 stars")
  tab.click("Close")
  tab.click("Show the shortest chain")
  tab.click("Try again")
  deliver_by_c(tab)
  expect stars_in(tab, ".verdict") == "2 of 3 stars"
  tab.click("Dinners")
  tab.click(css(".invitation:first-child"))
  deliver_by_c(tab)
  expect stars_in(tab, ".verdict") == "3 of 3 stars"
}

test "help counts for the whole of a sitting, and a reload begins a new one" {
  tab = open("/?dinner=1")
  tab.click("Hint")
  tab.click("Start the whisper")
  tab.click("Go back")
  for again in ["Try again", "Replay from Captain Brine", "Try again"] {
    deliver_by_c(tab)
    expect stars_in(tab, ".verdict") == "2 of 3 stars"
    expect tab.is_visible("1 cough, with help. Par is 1.")
    tab.click(again)
  }

  tab.reload()
  deliver_by_c(tab)
  expect stars_in(tab, ".verdict") == "3 of 3 stars"
  expect tab.is_visible("1 cough, with no help. Par is 1.")
}

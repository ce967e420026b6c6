import test_tabs { css, wait }
import ./helpers/butler { boot_table, deliver_boot, open, stars_in }
import ./helpers/host { choose, invite, offered, open_dialog, seating, summary }

with test_tabs

test "a table is laid, sat down to and won, and laying it isn't help" {
  tab = open("/")
  open_dialog(tab)
  tab.type("The message", "  Take  my COAT ")
  invite(tab, ["Captain Brine", "Farmer Furrow"])
  expect offered(tab) == ["rake take wake", "boat boot coat colt goat"]
  expect tab.texts(css(".fixed")) == ["my"] and tab.value("Word 1, take") == ""
  choose(tab, "Word 3, coat", "boot")
  expect offered(tab) == ["take", "boat boot coat colt goat"]
  expect summary(tab) == "" and tab.is_disabled("Sit down")
  choose(tab, "Word 1, take", "take")
  expect summary(tab) == "take my boot Par: 2 coughs"
  tab.click("Sit down")
  expect tab.address() == boot_table and tab.is_visible("A Private Dinner")
  deliver_boot(tab)
  tab.reload()
  tab.click("Dinners")
  expect tab.texts(css(".own-table q")) == ["take my boot"] and tab.is_visible("0 of 36 stars")
  expect stars_in(tab, ".own-table") == "3 of 3 stars"
}

test "the menus can be filled in any order, and blanked again" {
  tab = open("/")
  open_dialog(tab)
  tab.type("The message", "hot tea")
  invite(tab, ["Dame Aria", "Farmer Furrow"])
  expect offered(tab)[0] == "cow hen hit hog hot oat"
  choose(tab, "Word 1, hot", "hog")
  expect offered(tab)[1] == "pea"
  choose(tab, "Word 2, tea", "pea")
  expect summary(tab) == "hog pea Par: 1 cough" and tab.is_enabled("Sit down")
  for menu in ["Word 1, hot", "Word 2, tea"] { choose(tab, menu, "") }
  expect summary(tab) == "" and tab.is_disabled("Sit down")
  choose(tab, "Word 2, tea", "tea")
  expect offered(tab)[0] == "cow hen hit hot oat"
  choose(tab, "Word 1, hot", "hot")
  expect summary(tab) == "Change at least one word." and tab.is_disabled("Sit down")
}

test "while the search is under way, nothing that was found for other choices is offered" {
  tab = open("/")
  open_dialog(tab)
  tab.type("The message", "hot tea")
  invite(tab, ["Dame Aria", "Farmer Furrow"])
  choose(tab, "Word 2, tea", "pea")
  choose(tab, "Word 1, hot", "hot")
  expect offered(tab)[1].contains("tea") and tab.is_enabled("Sit down")
  always(
    () => tab.value("Word 1, hot") != "hog"
      or not (offered(tab)[1].contains("tea") or summary(tab).contains("hot")),
    () => choose(tab, "Word 1, hot", "hog"),
  )

  expect summary(tab) == "hog pea Par: 1 cough"
}

test "the dialog says what's wrong with a message" {
  tab = open("/")
  open_dialog(tab)
  invite(tab, ["Captain Brine"])
  for (typed, complaint) in [
    ("it's cold", "Use only the letters A to Z and spaces."),
    ("my coats is in the hall", "Lady Drone can manage 22 letters and spaces at most."),
    ("good morning", "These guests can't mishear that."),
  ] {
    tab.type("The message", typed)
    wait(100ms)
    expect tab.texts(css(".fault")) == [complaint] and offered(tab).is_empty()
    expect summary(tab) == "" and tab.is_disabled("Sit down")
  }

  tab.type("The message", "my coat is in the hall")
  wait(100ms)
  expect offered(tab) == ["boat coat", "hall haul hull"] and tab.count(css(".fault")) == 0
}

test "typing spaces and H's leaves the dinner where it was, with no help counted" {
  set_time_limit(120s)
  tab = open("/")
  tab.type("Tempo", "By hand")
  tab.type("Move the letters", "8")
  open_dialog(tab)
  for letter in "pub hall".chars {
    tab.press(if letter == ' ' { "space" } else { "{letter}" })
  }

  expect tab.value("The message") == "pub hall"
  invite(tab, ["Captain Brine"])
  tab.click("Remove Captain Brine")
  for key in ["h", "p", "b", "right"] { tab.press(key) }
  tab.click("Close")
  expect butler.in_flight(tab) == "c" and tab.address() == "/"
  tab.press("space")
  butler.wait_for(tab, "1 cough, with no help. Par is 1.")
}

test "up to six guests are added, moved and removed, with their portraits and paces" {
  set_time_limit(120s)
  tab = open("/")
  open_dialog(tab)
  expect tab.count(css(".guest .cameo")) == 11
  invite(tab, ["Dame Aria", "Bishop Pew", "Chef Roux", "Judge Gavel", "Miss Atlas", "Mr Sterling"])
  expect tab.count(css(".guest:disabled")) == 5 and tab.count(css(".seats .cameo")) == 6
  expect tab.texts(css(".seats .portrait small"))[..3]
    == ["3 letters at a time", "1 letter at a time", "2 letters at a time"]
  for press in ["Move Dame Aria earlier", "Move Mr Sterling later"] { tab.press_in(press, "enter") }
  expect seating(tab) == "Aria Pew Roux Gavel Atlas Sterling"
  tab.click("Move Dame Aria later")
  tab.click("Move Miss Atlas earlier")
  expect seating(tab) == "Pew Aria Roux Atlas Gavel Sterling"
  tab.click("Remove Chef Roux")
  invite(tab, ["Bishop Pew", "Captain Brine"])
  expect seating(tab) == "Aria Atlas Gavel Sterling Brine"
    and tab.count(css(".guest:disabled")) == 0
}

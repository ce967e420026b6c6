// A private dinner opens from its address, and plays like any other.
import test_tabs { css, role }
import ./helpers/butler {
  boot_table, deliver_boot, follow_hints, largest_table, open, pea_table, seated, stars_in,
}

with test_tabs

test "an address opens its private dinner, which has cards, stars and a chain" {
  tab = open(
    each(boot_table, "/?target=TAKE%20MY+BOOT&guests=Brine%2CFurrow&say=+Take++My+Coat&table=")
  )
  expect tab.is_visible("A Private Dinner") and tab.count(role(:alert)) == 0
  expect tab.texts(css(".goal q")) == ["take my coat", "take my boot"]
  expect seated(tab) == ["Captain Brine", "Farmer Furrow"]
  expect tab.texts(css(".in-target")) == ["boot"] and tab.is_visible("Par: 2 coughs")
  deliver_boot(tab)
  expect stars_in(tab, ".verdict") == "3 of 3 stars"
  expect tab.texts(css(".chain li:last-child q")) == ["take my boot"]
  tab.click("Next dinner")
  expect tab.address().starts_with("/?table=") and tab.count(css(".place-card")) == 4
  tab.back()
  expect tab.is_visible("A Private Dinner")
  tab.click("Dinners")
  expect tab.is_visible("0 of 36 stars")
}

test "a table that can't be laid opens the usual dinner, and says why" {
  (query, reason) = each(
    (
      "say=take+my+coat&guests=furrow,brine&target=take+my+boot",
      "No chain of coughs delivers that target.",
    ),
    ("say=take+my+coat&guests=brine,brine&target=take+my+boot", "No guest can be seated twice."),
    (
      "say=take+my+coat&guests=brine,smith&target=take+my+boot",
      "It names someone who isn't one of the eleven guests.",
    ),
    (
      "say=take+my+coat&guests=brine,furrow&target=take+my+coat",
      "The target is the same as the message.",
    ),
    ("say=take+my+coat&guests=brine,furrow", "There's no target."),
    ("say=take+my+coat", "Nobody has been invited."),
    ("guests=brine&dinner=", "There's no message for Lady Drone to whisper."),
    ("target=boot", "There's no message for Lady Drone to whisper."),
    ("say=%ff%&guests=brine&target=boat", "Use only the letters A to Z and spaces."),
  )

  tab = open("/?{query}")
  expect tab.is_visible("1. A Quiet Supper")
  expect tab.texts(role(:alert)) == ["That table can't be laid. {reason}"]
  tab.click("Dinners")
  expect tab.is_visible("Your tables") and tab.count(css(".own-table")) == 0
}

test "a value for dinner or table outranks a private table, and blanks ask for nothing" {
  (address, title, notices) = each(
    ("{boot_table}&dinner=2", "2. Tea with the Bishop", 0),
    ("{boot_table}&table=4", "Pot Luck, Table 4", 0),
    ("{boot_table}&dinner=13", "1. A Quiet Supper", 1),
    ("{boot_table}&table=x", "1. A Quiet Supper", 1),
    (Text("/?say=7&dinner=2"), "2. Tea with the Bishop", 0),
    (Text("/?say=&guests=&target="), "1. A Quiet Supper", 0),
  )

  tab = open(address)
  expect tab.is_visible(title) and tab.count(role(:alert)) == notices
  expect tab.texts(role(:alert)).all(text => text.starts_with("That address isn't a dinner"))
}

test "the hints deliver the target in par, for two stars, even at the largest table" {
  set_time_limit(120s)
  (address, tally) = each(
    (pea_table, "1 cough, with help. Par is 1."),
    (largest_table, "6 coughs, with help. Par is 6."),
  )

  tab = open(address)
  follow_hints(tab)
  expect tab.is_visible(tally) and stars_in(tab, ".verdict") == "2 of 3 stars"
}

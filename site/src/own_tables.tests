import test_tabs { css, open_tab, role }
import ./helpers/butler {
  boat_table, boot_table, deliver_by_c, goat_table, deliver_boot, follow_hints, let_pass, open,
  pea_table, wait_for,
}
import ./helpers/saves { SavedTable, listed, save_warning, store_tables }

with test_tabs

test "a table is kept with its best stars, which aren't the season's" {
  tab = open(boot_table)
  expect listed(tab) == ["take my boot: 0 of 3 stars"]
  deliver_boot(tab)
  tab.click("Try again")
  follow_hints(tab)
  tab.click("Try again")
  for _ in 0..2 { let_pass(tab) }
  wait_for(tab, "Not quite")
  tab.visit("/")
  expect tab.is_visible("1. A Quiet Supper") and listed(tab) == ["take my boot: 3 of 3 stars"]
  tab.click("Dinners")
  expect tab.is_visible("0 of 36 stars") and tab.texts(css(".own-table b")) == ["take my coat"]
  expect tab.texts(css(".own-table small")) == ["Captain Brine, Farmer Furrow"]
  expect tab.count(css(".own-table .cameo")) == 2
}

test "the same table moves to the top with its stars, and a thirteenth drops the oldest" {
  set_time_limit(120s)
  tab = open(boot_table)
  deliver_boot(tab)
  tab.visit(pea_table)
  tab.visit("/?say=Take+My+Coat&guests=Brine,Furrow&target=TAKE+MY+BOOT")
  expect listed(tab) == ["take my boot: 3 of 3 stars", "hog pea: 0 of 3 stars"]
  for letter in "abcdefghijk".chars {
    tab.visit("/?say={letter}+coat&guests=brine&target={letter}+boat")
  }

  others = "kjihgfedcba".bytes.map(letter => "{Char(letter)} boat: 0 of 3 stars")
  expect listed(tab) == others + ["take my boot: 3 of 3 stars"]
  tab.visit(pea_table)
  tab.visit(boot_table)
  expect listed(tab) == ["take my boot: 0 of 3 stars", "hog pea: 0 of 3 stars"] + others[..10]
}

test "another message, seating or target makes another entry" {
  tab = open("/?say=coat&guests=brine,furrow&target=boat")
  tab.visit(
    each(
      "/?say=moat&guests=brine,furrow&target=boat",
      "/?say=coat&guests=furrow,brine&target=boat",
      "/?say=coat&guests=brine,furrow&target=goat",
    )
  )

  expect listed(tab).size == 2
}

test "picking a table opens it and moves it to the top, and so does Back" {
  tab = open(boot_table)
  tab.visit(pea_table)
  tab.click("Dinners")
  expect tab.texts(css(".own-table[aria-current] q")) == ["hog pea"]
  tab.click(css(".own-table", showing: "take my boot"))
  expect tab.address() == boot_table
    and tab.texts(css(".goal q")) == ["take my coat", "take my boot"]
  expect listed(tab) == ["take my boot: 0 of 3 stars", "hog pea: 0 of 3 stars"]
  tab.back()
  expect listed(tab) == ["hog pea: 0 of 3 stars", "take my boot: 0 of 3 stars"]
}

test "picking the table that's being played puts it first again" {
  tab = open(boot_table)
  _ = open(pea_table)
  tab.click("Dinners")
  tab.click(css(".own-table", showing: "take my boot"))
  expect listed(tab) == ["take my boot: 0 of 3 stars", "hog pea: 0 of 3 stars"]
}

test "two tabs that play at once keep each other's tables and stars" {
  tab = open(boot_table)
  other = open_tab(pea_table)
  other.set_frame_rate(10)
  other.click("Hint")
  deliver_boot(tab)
  follow_hints(other)
  for each_tab in [tab, other] {
    expect listed(each_tab) == ["hog pea: 2 of 3 stars", "take my boot: 3 of 3 stars"]
  }
}

test "a win puts a table first if another tab has pushed it off, and a miss doesn't" {
  set_time_limit(120s)
  tab = open(boat_table)
  other = open("/")
  for letter in "abcdefghijkl".chars {
    other.visit("/?say={letter}+coat&guests=brine&target={letter}+boat")
  }

  others = "lkjihgfedcba".bytes.map(letter => "{Char(letter)} boat: 0 of 3 stars")
  let_pass(tab)
  wait_for(tab, "Not quite")
  expect listed(tab) == others
  tab.click("Try again")
  deliver_by_c(tab)
  expect listed(other) == ["take my boat: 3 of 3 stars"] + others[..11]
  tab.reload()
  expect listed(tab) == ["take my boat: 3 of 3 stars"] + others[..11]
  tab.click("Dinners")
  expect tab.is_visible("0 of 36 stars")
}

test "an open tab doesn't bring back what the player has cleared, until they win again" {
  set_time_limit(120s)
  tab = open("/?dinner=1")
  deliver_by_c(tab)
  tab.click("Next dinner")
  boat = open(boat_table)
  deliver_by_c(boat)
  for key in ["own-tables", "best-results"] { tab.store(:local, key, none) }
  goat = open(goat_table)
  expect listed(goat) == ["take my goat: 0 of 3 stars"]
  boat.click("Try again")
  follow_hints(boat)
  expect listed(goat) == ["take my boat: 2 of 3 stars", "take my goat: 0 of 3 stars"]
  tab.click("Dinners")
  expect tab.is_visible("0 of 36 stars")
}

test "each win that can't be saved brings a warning, and the next one that can is saved" {
  set_time_limit(120s)
  tab = open("/")
  tab.set_storage_full(true)
  tab.visit(boat_table)
  for _ in 0..2 {
    tab.click("Dismiss")
    expect not tab.is_visible(save_warning)
    deliver_by_c(tab)
    test_tabs.wait(5s)
    expect tab.is_visible(save_warning)
    tab.click("Try again")
  }

  tab.set_storage_full(false)
  deliver_by_c(tab)
  tab.reload()
  expect listed(tab) == ["take my boat: 3 of 3 stars"]
}

test "tables that were saved with no sitting keep their order and stars, in both tabs" {
  tables = [("my", 1), ("his", 3), ("her", 2)].map(((whose, stars)) => {
    SavedTable { message: "{whose} coat", guests: ["sailor"], target: "{whose} boat", stars }
  })

  tab = open("/?dinner=2")
  store_tables(tab, tables)
  tab.visit("/")
  expect listed(tab)
    == ["my boat: 1 of 3 stars", "his boat: 3 of 3 stars", "her boat: 2 of 3 stars"]
  other = open("/?say=her+coat&guests=brine&target=her+boat")
  for each_tab in [tab, other] {
    expect listed(each_tab)
      == ["her boat: 2 of 3 stars", "my boat: 1 of 3 stars", "his boat: 3 of 3 stars"]
  }
}

test "a list that can't be read counts as empty, with no notice, and the next win is kept" {
  tab = open("/")
  tab.store(:local, "own-tables", "not json")
  tab.visit(boat_table)
  expect tab.count(role(:alert)) == 0 and not tab.is_visible("Dismiss")
  expect listed(tab) == ["take my boat: 0 of 3 stars"]
  deliver_by_c(tab)
  tab.reload()
  expect listed(tab) == ["take my boat: 3 of 3 stars"]
}

test "a saved table that can't be delivered doesn't open" {
  tab = open("/?dinner=2")
  guests: List<Text> = ["farmer", "sailor"]
  store_tables(tab, [
    SavedTable { message: "take my coat", guests, target: "take my boot", stars: 1 },
  ])
  tab.click("Dinners")
  tab.click(css(".own-table"))
  expect tab.is_visible("1. A Quiet Supper")
  expect tab.texts(role(:alert))
    == ["That table can't be laid. No chain of coughs delivers that target."]
}

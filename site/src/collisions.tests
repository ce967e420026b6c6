// A browser has no lock on its storage, so a tab may save without having seen another's last save.
import test_tabs { BrowserTab }
import ./helpers/butler {
  boat_table, cough_on, deliver_by_c, follow_hints, goat_table, open, stars_in, wait_for,
}
import ./helpers/saves { SavedTable, listed, store_tables }

with test_tabs

const slots: List<Text> = ["own-tables", "best-results"]

// Sitting down earns no stars, a win by the hints two, and a cough over the C three.
data Deed { address: Text, stars: Int }

// A tab in which the deed will be the next thing that's saved.
fn Deed.prepare(self) -> BrowserTab {
  open(if @stars == 0 { "/" } else { @address })
}

fn Deed.perform(self, tab: BrowserTab) {
  match @stars {
    0 => tab.visit(@address)
    2 => follow_hints(tab)
    else => {
      tab.type("Tempo", "By hand")
      cough_on(tab, 8)
      wait_for(tab, "Delivered!")
    }
  }
}

// The second deed is saved over what was there before the first. Returns a tab opened afterward.
fn collide(first: Deed, second: Deed) -> BrowserTab {
  (one, other) = (first.prepare(), second.prepare())
  before = slots.map(key => one.stored(:local, key))
  first.perform(one)
  for i, key in slots { one.store(:local, key, before[i], is_heard: false) }
  second.perform(other)
  open("/")
}

test "whichever two saves collide, both tables are kept with their best stars, ahead of older ones" {
  set_time_limit(240s)
  first = Deed { address: boat_table, stars: each(0, 3) }
  second = Deed { address: each(boat_table, goat_table), stars: each(0, 2) }
  letters = each("", "abcdefghijkl").bytes.map(letter => Char(letter))
  older = letters.map(letter => {
    SavedTable { message: "{letter} coat", guests: ["sailor"], target: "{letter} boat", stars: 1 }
  })

  store_tables(open("/"), older)
  tables = listed(collide(first, second))
  latest: List<Text> = if second.address == boat_table {
    ["take my boat: {max(first.stars, second.stars)} of 3 stars"]
  } else {
    ["take my boat: {first.stars} of 3 stars", "take my goat: {second.stars} of 3 stars"]
  }

  expect tables.size == min(12, latest.size + letters.size)
  expect tables[..latest.size].sorted() == latest
  expect tables[latest.size..]
    == letters[..tables.size - latest.size].map(letter => "{letter} boat: 1 of 3 stars")
}

test "when two wins in the season collide, each dinner keeps its best stars" {
  set_time_limit(120s)
  (address, total) = each(("/?dinner=1", 3), ("/?dinner=2", 5))
  tab = collide(Deed { address: "/?dinner=1", stars: 3 }, Deed { address, stars: 2 })
  tab.click("Dinners")
  expect tab.is_visible("{total} of 36 stars")
  expect stars_in(tab, ".invitation:first-child") == "3 of 3 stars"
}

test "two tabs that open at the same moment both keep their tables, and the stars won there" {
  boat = open(boat_table)

  // The second tab saves before it has seen what the first did.
  boat.store(:local, "own-tables", none, is_heard: false)
  goat = open(goat_table)
  for tab in [boat, goat] {
    expect listed(tab).sorted() == ["take my boat: 0 of 3 stars", "take my goat: 0 of 3 stars"]
  }

  for tab in [boat, goat] { deliver_by_c(tab) }
  for tab in [boat, goat] {
    tab.reload()
    expect listed(tab).sorted() == ["take my boat: 3 of 3 stars", "take my goat: 3 of 3 stars"]
  }
}

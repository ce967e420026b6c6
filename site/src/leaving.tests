// Back returns to the dinner that one of the game's buttons left.
import test_tabs { BrowserTab, css, role, wait }
import ./helpers/butler { deliver_by_c, open }
import ./helpers/saves { SavedTable, store_tables }

with test_tabs

fn pick(tab: BrowserTab, title: Str) {
  tab.click("Dinners")
  tab.click(css(".invitation", showing: title))
}

test "Back finds the first dinner after a reload, though a fresh visit opens the second" {
  tab = open("/")
  deliver_by_c(tab)
  if each(false, true) { pick(tab, "5. Harvest Home") } else { tab.click("Next dinner") }
  tab.reload()
  tab.back()
  expect tab.is_visible("1. A Quiet Supper")
  tab.visit("/")
  expect tab.is_visible("2. Tea with the Bishop")
}

test "Back doesn't bring a notice back, though a fresh visit does" {
  tab = open("/?dinner=13")
  expect tab.is_visible("1. A Quiet Supper") and tab.count(role(:alert)) == 1
  pick(tab, "5. Harvest Home")
  tab.back()
  expect tab.is_visible("1. A Quiet Supper") and tab.count(role(:alert)) == 0
  tab.visit("/?dinner=13")
  expect tab.count(role(:alert)) == 1
}

type Way = next_dinner | one_more_guest | same | other | pot_luck | own | spoiled | newly_laid

fn leave(tab: BrowserTab, way: Way) {
  if way is not :next_dinner | :one_more_guest { tab.click("Dinners") }
  match way {
    :next_dinner => tab.click("Next dinner")
    :one_more_guest => tab.click("One more guest")
    :same => tab.click(css(".invitation", showing: "1. A Quiet Supper"))
    :other => tab.click(css(".invitation", showing: "5. Harvest Home"))
    :pot_luck => tab.click("Take pot luck")
    :own => tab.click(css(".own-table", showing: "goat"))
    :spoiled => tab.click(css(".own-table", showing: "moat"))
    :newly_laid => {
      tab.click("Lay your own table")
      tab.type("The message", "coat")
      tab.click(css("#invite-sailor"))
      wait(200ms)
      tab.type("Word 1, coat", "boat")
      wait(200ms)
      tab.click("Sit down")
    }
  }
}

test "whichever button leaves a dinner that has no address, one Back finds it, with no notice" {
  set_time_limit(120s)
  tab = open("/?dinner=3")

  // The second of these can't be laid, so its button leads to a notice.
  tables =
    ["goat", "moat"].map(target => { SavedTable { message: "coat", guests: ["farmer"], target } })

  store_tables(tab, tables)
  tab.visit(each("/", "/?dinner=13"))
  deliver_by_c(tab)
  leave(tab, each(Way.all))
  tab.reload()
  tab.back()
  expect tab.is_visible("1. A Quiet Supper") and tab.count(role(:alert)) == 0
  tab.back()
  expect tab.is_visible("3. A Small Scandal")
}

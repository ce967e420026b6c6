// Back returns to the dinner that one of the game's buttons left.
import test_tabs { BrowserTab, css, role }
import ./helpers/butler { deliver_by_c, open }
import ./helpers/ways { Way, store_tables_to_pick }

with test_tabs

fn pick(tab: BrowserTab, title: Str) {
  tab.click("Dinners")
  tab.click(css(".invitation", showing: title))
}

test "Back finds the first dinner after a reload, though a fresh visit opens the second" {
  tab = open("/")
  deliver_by_c(tab)
  if each(false, true) { pick(tab, "5. Harvest Home") } else { tab.click("Next dinner") }
  tab.reload()
  tab.back()
  expect tab.is_visible("1. A Quiet Supper")
  tab.visit("/")
  expect tab.is_visible("2. Tea with the Bishop")
}

test "Back doesn't bring a notice back, though a fresh visit does" {
  tab = open("/?dinner=13")
  expect tab.is_visible("1. A Quiet Supper") and tab.count(role(:alert)) == 1
  pick(tab, "5. Harvest Home")
  tab.back()
  expect tab.is_visible("1. A Quiet Supper") and tab.count(role(:alert)) == 0
  tab.visit("/?dinner=13")
  expect tab.count(role(:alert)) == 1
}

test "whichever button leaves a dinner that has no address, one Back finds it, with no notice" {
  set_time_limit(120s)

  // Only a private dinner can be changed, and that always has an address.
  way = each(Way.all.filter(way => way != :changed_table))
  tab = open("/?dinner=3")
  store_tables_to_pick(tab)
  tab.visit(each("/", "/?dinner=13"))
  deliver_by_c(tab)
  tab.click(way.first_button)
  way.finish(tab, target => tab.click(target))
  tab.reload()
  tab.back()
  expect tab.is_visible("1. A Quiet Supper") and tab.count(role(:alert)) == 0
  tab.back()
  expect tab.is_visible("3. A Small Scandal")
}

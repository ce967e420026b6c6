// Back returns to the dinner that one of the game's buttons left.
import test_tabs { BrowserTab, css, role }
import ./butler { deliver_by_c, open }

with test_tabs

fn pick(tab: BrowserTab, title: Str) {
  tab.click("Dinners")
  tab.click(css(".invitation", showing: title))
}

test "Back finds the first dinner after a reload, though a fresh visit opens the second" {
  tab = open("/")
  deliver_by_c(tab)
  if each(false, true) { pick(tab, "5. Harvest Home") } else { tab.click("Next dinner") }
  tab.reload()
  tab.back()
  expect tab.is_visible("1. A Quiet Supper")
  tab.visit("/")
  expect tab.is_visible("2. Tea with the Bishop")
}

test "Back doesn't bring a notice back, though a fresh visit does" {
  tab = open("/?dinner=13")
  expect tab.is_visible("1. A Quiet Supper") and tab.count(role(:alert)) == 1
  pick(tab, "5. Harvest Home")
  tab.back()
  expect tab.is_visible("1. A Quiet Supper") and tab.count(role(:alert)) == 0
  tab.visit("/?dinner=13")
  expect tab.count(role(:alert)) == 1
}

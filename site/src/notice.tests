import test_tabs { BrowserTab, css, role }
import ./butler { in_flight, open }

with test_tabs

const warning =
  "That address isn't a dinner we know. Dinners go from 1 to 12, and tables from 1 to 999."

fn has_notice(tab: BrowserTab) -> Bool { tab.texts(role(:alert)) == [warning] }

test "a mistyped address says so, and dismissing that leaves the dinner where it was" {
  tab = open(each("/?table=1000", "/?table=0", "/?dinner=13", "/?dinner=x", "/?dinner=99&table=4"))
  expect tab.is_visible("1. A Quiet Supper") and has_notice(tab)
  tab.type("Tempo", "By hand")
  tab.type("Move the letters", "8")
  tab.click("Dismiss")
  expect not has_notice(tab) and in_flight(tab) == "c"
  tab.press("space")
  butler.wait_for_bubble(tab, "boat")
}

test "picking any dinner takes the notice away, and Back brings it back" {
  tab = open(each("/?table=1000", "/?table=0", "/?dinner=13", "/?dinner=x", "/?dinner=99&table=4"))
  title = each("1. A Quiet Supper", "2. Tea with the Bishop")
  if each(false, true) { tab.click("Dismiss") }
  tab.click("Dinners")
  tab.click(css(".invitation", showing: title))
  expect tab.is_visible(title) and not has_notice(tab)
  tab.back()
  expect tab.is_visible("1. A Quiet Supper") and has_notice(tab)
}

test "there's no notice at an address that names a real dinner, or none at all" {
  (address, title) = each(
    ("/", "1. A Quiet Supper"),
    ("/?from=mail", "1. A Quiet Supper"),
    ("/?table=999", "Pot Luck, Table 999"),
    ("/?dinner=2&table=4", "2. Tea with the Bishop"),
    ("/?dinner=x&table=4", "Pot Luck, Table 4"),
  )

  tab = open(address)
  expect tab.is_visible(title) and not has_notice(tab)
}

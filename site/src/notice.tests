import test_tabs { BrowserTab, css, role }
import ./helpers/butler { in_flight, open, pick_dinner }
import ./helpers/saves { store_results }

with test_tabs

const warning =
  "That address isn't a dinner we know. Dinners go from 1 to 12, and tables from 1 to 999."

const mistyped: List<Text> = [
  "/?table=1000",
  "/?table=0",
  "/?dinner=0",
  "/?dinner=13",
  "/?dinner=x",
  "/?dinner=soup",
  "/?dinner=99&table=4",
]

fn has_notice(tab: BrowserTab) -> Bool { tab.texts(role(:alert)) == [warning] }

test "a mistyped address says so, and dismissing that leaves the dinner where it was" {
  tab = open(each(mistyped))
  expect tab.is_visible("1. A Quiet Supper") and has_notice(tab)
  tab.type("Tempo", "By hand")
  tab.type("Move the letters", "8")
  tab.click("Dismiss")
  expect not has_notice(tab) and in_flight(tab) == "c"
  tab.press("space")
  butler.wait_for_bubble(tab, "boat")
}

test "picking any dinner takes the notice away, and a fresh visit brings it back, but Back doesn't" {
  address = each(mistyped)
  title = each("1. A Quiet Supper", "2. Tea with the Bishop", "5. Harvest Home")
  tab = open(address)
  expect tab.is_visible("1. A Quiet Supper") and has_notice(tab)
  if each(false, true) { tab.click("Dismiss") }
  pick_dinner(tab, title)
  expect tab.is_visible(title) and tab.count(role(:alert)) == 0
  tab.back()
  expect tab.is_visible("1. A Quiet Supper") and tab.count(role(:alert)) == 0
  tab.visit(address)
  expect has_notice(tab)
}

test "there's no notice at an address that names a real dinner, or none at all" {
  (address, title) = each(
    ("/", "1. A Quiet Supper"),
    ("/?from=mail", "1. A Quiet Supper"),
    ("/?table=999", "Pot Luck, Table 999"),
    ("/?dinner=2&table=4", "2. Tea with the Bishop"),
    ("/?dinner=x&table=4", "Pot Luck, Table 4"),
  )

  tab = open(address)
  expect tab.is_visible(title) and not has_notice(tab)
}

// What an address can give for `dinner` or `table`.
type Given = absent | blank | number(Int) | other(Text)

const values: List<Given> = [
  :absent,
  :blank,
  :number(-1),
  :number(0),
  :number(1),
  :number(12),
  :number(13),
  :number(999),
  :number(1000),
  :other("x"),
  :other("2.0"),
  :other("%202"),
  :other("99999999999999999999"),
]

fn parameter(name: Str, given: Given) -> Text {
  match given {
    :absent => ""
    :blank => "&{name}="
    :number(number) => "&{name}={number}"
    :other(text) => "&{name}={text}"
  }
}

// How the title of the dinner that's asked for begins, if there's such a dinner.
fn title_for(dinner: Given, table_number: Given) -> Text? {
  match (dinner, table_number) {
    (:number(number), _) => if 1 <= number <= 12 { "{number}. " } else { none }
    (_, :number(number)) if 1 <= number <= 999 => "Pot Luck, Table {number}"
    else => none
  }
}

test "an address opens the dinner that it asks for, or else the usual one with the notice" {
  set_time_limit(120s)
  dinner = values[each(0..values.size)]
  tab = open("/")

  // With the first dinner delivered, the usual one is the second, which no value here names.
  store_results(tab, [1], 3)
  for table_number in values {
    tab.visit("/?from=mail{parameter("dinner", dinner)}{parameter("table", table_number)}")
    title = title_for(dinner, table_number)
    has_value = [dinner, table_number].any(given => given is :number(_) | :other(_))
    expect tab.texts(css("aside h2")).join("").starts_with(title else "2. ")
    expect has_notice(tab) == (has_value and title is none)
  }
}

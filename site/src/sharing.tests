import test_tabs { css, open_tab, wait }
import ./helpers/butler {
  boot_table, deliver_boot, largest_table, open, open_phone, pea_table, seated,
}
import ./helpers/host { choose, offered, summary }
import ./helpers/sight

with test_tabs

test "the copied link is the table's whole address, and gives a friend the same dinner" {
  tab = open("/?from=mail&say=Take+my+coat&guests=Brine,furrow&target=take+my+boot#top")
  if each(false, true) { deliver_boot(tab) }
  expect not tab.is_visible("Link copied.")
  tab.click("Copy link")
  link = tab.copied() else panic("nothing was copied")
  expect tab.is_visible("Link copied.") and link.starts_with("http") and link.ends_with(boot_table)
  [_, "", _, query] = link.split('/').list() else panic("the link isn't to this page")
  friend = open_tab("/{query}", browser: "friend")
  expect friend.texts(css(".goal q, .place-card h3"))
    == ["take my coat", "take my boot", "Captain Brine", "Farmer Furrow"]
  expect friend.is_visible("Par: 2 coughs")
}

test "Space starts the whisper after a copy, and another table hasn't been copied yet" {
  tab = open(pea_table)
  tab.visit(boot_table)
  tab.click("Copy link")
  tab.press("space")
  expect tab.is_visible("Cough!") and tab.is_visible("Link copied.")
  tab.click("Dinners")
  tab.click(css(".own-table", showing: "hog pea"))
  expect tab.is_visible("Copy link") and not tab.is_visible("Link copied.")
}

test "a copy leaves the page and the focus where they are, if the buttons are below the game" {
  set_time_limit(120s)
  tab = open_phone(boot_table, 667, 375)
  tab.scroll_by(css(".stage"), 0.0, 300.0)
  before = tab.bounding_box("Copy link")
  tab.tap("Copy link")
  wait(500ms)
  expect tab.is_visible("Link copied.") and tab.is_focused("Copy link")
  expect sight.is_scrolled(tab) and tab.bounding_box("Copy link") == before
}

test "a copy hands the focus back to the big button, if that's beside it" {
  tab = open(boot_table)
  tab.resize(1093, 500)
  tab.click("Copy link")
  expect tab.is_visible("Link copied.") and tab.is_focused("Start the whisper")
}

test "only a private dinner has these buttons" {
  tab = open(each("/", "/?table=1"))
  expect not tab.is_visible("Copy link") and not tab.is_visible("Change this table")
}

shared type RefusingClipboard {}

RefusingClipboard is Copier {
  fn put(self, _link: Str) -> Copier.put { :refused }
}

test "the link is shown for copying if the browser refuses" with Copier = RefusingClipboard {} {
  tab = open(boot_table)
  tab.click("Copy link")
  expect not tab.is_visible("Link copied.") and tab.is_focused("This table's link")
  expect tab.value("This table's link").starts_with("http")
  expect tab.value("This table's link").ends_with(boot_table)
}

test "changing a table starts from that table, and closing the dialog leaves it as it was" {
  set_time_limit(120s)
  tab = open(boot_table)
  tab.click("Change this table")
  wait(200ms)
  expect tab.value("The message") == "take my coat" and summary(tab) == "take my boot Par: 2 coughs"
  expect tab.value("Word 1, take") == "take" and tab.value("Word 3, coat") == "boot"
  expect offered(tab) == ["take", "boat boot coat colt goat"]
  tab.click("Move Farmer Furrow earlier")
  wait(200ms)
  expect tab.value("Word 1, take") == "" and tab.value("Word 3, coat") == ""
  expect tab.is_disabled("Sit down") and offered(tab)[1] == "boat coat colt goat"
  choose(tab, "Word 1, take", "take")
  choose(tab, "Word 3, coat", "coat")
  expect summary(tab) == "Change at least one word." and tab.is_disabled("Sit down")
  tab.click("Close")
  expect seated(tab) == ["Captain Brine", "Farmer Furrow"]
  tab.click("Change this table")
  wait(200ms)
  choose(tab, "Word 3, coat", "goat")
  tab.click("Sit down")
  expect tab.texts(css(".goal q")) == ["take my coat", "take my goat"]
  expect tab.is_visible("Par: 1 cough")
}

test "a click outside the dialog drops the draft" {
  set_time_limit(120s)
  tab = open(boot_table)
  tab.click("Change this table")
  tab.type("The message", "hot tea")
  tab.point_at(css("dialog"), -100, 100)
  tab.pointer_down()
  tab.pointer_up()
  expect tab.count(css("dialog")) == 0 and tab.texts(css(".target")) == ["take my boot"]
  tab.click("Change this table")
  wait(200ms)
  expect tab.value("The message") == "take my coat" and summary(tab) == "take my boot Par: 2 coughs"
}

test "the largest table's five menus are filled in" {
  tab = open(largest_table)
  tab.click("Change this table")
  wait(200ms)
  expect summary(tab) == "bar owl buy bee ham Par: 6 coughs"

  // These come from going through all 58,705 messages that can get back.
  expect offered(tab) == [
    "bar bat",
    "bat bed bet gut ill imp odd owl",
    "bid big buy",
    "bee boa bog",
    "egg ham hog hot",
  ]
}

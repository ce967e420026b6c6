// A dinner that one of the game's buttons opens is in sight, however far the page had been
// scrolled.
import test_tabs { BoundingBox, BrowserTab, css, wait }
import ./butler { boot_table }
import ./sideways { is_inside, open_phone }

with test_tabs

fn scroll_to_the_end(tab: BrowserTab) {
  tab.scroll_by(css("aside h2"), 0.0, 5000.0)
  expect tab.bounding_box(css(".app")).y < 0.0
}

fn expect_game_in_sight(tab: BrowserTab, width: Int, height: Int) {
  wait(500ms)
  window = BoundingBox { x: 0.0, y: 0.0, width: F64(width), height: F64(height) }
  boxes = tab.bounding_boxes(css(".target, .stage, .controls button"))
  expect boxes.size == 6 and boxes.all(box => is_inside(box, window))
}

test "sitting down to a changed table brings the game back from the end of the cards" {
  set_time_limit(120s)
  (width, height) = each((667, 375), (844, 390), (390, 844))
  tab = open_phone(boot_table, width, height)
  scroll_to_the_end(tab)
  tab.tap("Change this table")
  wait(200ms)
  tab.type("Word 3, coat", "goat")
  wait(200ms)
  tab.tap("Sit down")
  expect_game_in_sight(tab, width, height)
  expect tab.texts(css(".target")) == ["take my goat"] and tab.is_visible("Par: 1 cough")
  tab.press("space")
  expect tab.is_visible("Cough!")
}

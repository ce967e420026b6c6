// A dinner that one of the game's buttons opens is in sight, however far the page had been
// scrolled.
import test_tabs { BoundingBox, BrowserTab, css, wait }
import ./helpers/butler { boot_table }
import ./sideways { is_inside, open_phone }

with test_tabs

fn scroll_to_the_end(tab: BrowserTab) {
  tab.scroll_by(css("aside h2"), 0.0, 5000.0)
  expect tab.bounding_box(css(".app")).y < 0.0
}

fn expect_game_in_sight(tab: BrowserTab, width: Int, height: Int) {
  wait(500ms)
  window = BoundingBox { x: 0.0, y: 0.0, width: F64(width), height: F64(height) }
  boxes = tab.bounding_boxes(css(".target, .stage, .controls button"))
  expect boxes.size == 6 and boxes.all(box => is_inside(box, window))
}

test "sitting down to a changed table brings the game back from the end of the cards" {
  set_time_limit(120s)
  (width, height) = each((667, 375), (844, 390), (390, 844))
  tab = open_phone(boot_table, width, height)
  scroll_to_the_end(tab)
  tab.tap("Change this table")
  wait(200ms)
  tab.type("Word 3, coat", "goat")
  wait(200ms)
  tab.tap("Sit down")
  expect_game_in_sight(tab, width, height)
  expect tab.texts(css(".target")) == ["take my goat"] and tab.is_visible("Par: 1 cough")
  tab.press("space")
  expect tab.is_visible("Cough!")
}

// Every button that opens a dinner, and the one that has to be pressed before it.
table Way        | before: Str?        | button: Str {
  next_dinner    | none                | "Next dinner"
  one_more_guest | none                | "One more guest"
  invitation     | "Dinners"           | ".invitation:nth-child(4)"
  pot_luck       | "Dinners"           | ".pot-luck button"
  own_table      | "Dinners"           | ".own-table"
  sit_down       | "Change this table" | ".laying footer button"
}

test "whichever button opens a dinner, it's in sight, even on a phone that has to scroll to it" {
  set_time_limit(120s)
  way = each(Way.all)
  (width, height) = each((667, 375), (390, 844), (320, 568))
  tab = open_phone(boot_table, width, height)
  tab.type("Tempo", "By hand")
  if way.before is none {
    for beat in [8, 10] { butler.cough_on(tab, beat) }
    butler.wait_for(tab, "Delivered!")
  }

  // The keyboard can press a button that has been scrolled away.
  tab.focus(way.before else way.button)
  scroll_to_the_end(tab)
  tab.press("enter")
  if way.before is not none {
    wait(200ms)
    tab.tap(css(way.button))
  }

  expect_game_in_sight(tab, width, height)
}

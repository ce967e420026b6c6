// A button that opens or replays a dinner brings it into sight, however far the page had been
// scrolled.
import test_tabs { BrowserTab, css, role, wait }
import ./helpers/butler { boot_table, open_phone }
import ./helpers/sight {
  expect_finger_sized, expect_game_in_sight, expect_legible, is_inside, window_box,
}
import ./helpers/ways { Way, store_tables_to_pick }

with test_tabs

fn scroll_to_the_end(tab: BrowserTab) {
  tab.scroll_by(css("aside h2"), 0.0, 5000.0)
  expect tab.bounding_box(css(".app")).y < 0.0
}

test "sitting down to a changed table brings the game back from the end of the cards" {
  set_time_limit(120s)
  (width, height) = each((667, 375), (844, 390), (390, 844))
  tab = open_phone(boot_table, width, height)
  scroll_to_the_end(tab)
  tab.tap("Change this table")
  wait(200ms)
  tab.type("Word 3, coat", "goat")
  wait(200ms)
  tab.tap("Sit down")
  wait(500ms)
  expect_game_in_sight(tab, width, height)
  expect tab.texts(css(".target")) == ["take my goat"] and tab.is_visible("Par: 1 cough")
  tab.press("space")
  expect tab.is_visible("Cough!")
}

test "whichever button opens a dinner, it's in sight, even on a phone that has to scroll to it" {
  set_time_limit(120s)
  way = each(Way.all)
  (width, height) = each((667, 375), (390, 844), (320, 568))
  tab = open_phone(boot_table, width, height)
  store_tables_to_pick(tab)
  tab.reload()
  tab.type("Tempo", "By hand")
  if way.needs_a_win {
    for beat in [8, 10] { butler.cough_on(tab, beat) }
    butler.wait_for(tab, "Delivered!")
  }

  // The keyboard can press a button that has been scrolled away.
  tab.focus(way.first_button)
  scroll_to_the_end(tab)
  tab.press("enter")
  way.finish(tab, target => tab.tap(target))
  wait(500ms)
  if way == :spoiled_table {
    // Its notice comes first, and may push the game down.
    expect is_inside(tab.bounding_box(role(:alert)), window_box(width, height))
  } else {
    expect_game_in_sight(tab, width, height)
  }
}

test "replaying from the chain, which is below the game, brings the game back" {
  set_time_limit(120s)
  tab = open_phone("/", 667, 375)
  butler.let_pass(tab)
  butler.wait_for(tab, "Not quite")
  tab.scroll_by(css(".stage"), 0.0, each(170.0, 400.0))
  tab.tap("Replay from Captain Brine")
  expect_game_in_sight(tab, 667, 375)
  expect_legible(tab, 667, 375)
  expect_finger_sized(tab)
}

// Every window from 667 by 375 up shows the whole game, with no scrolling.
import test_tabs { BoundingBox, BrowserTab, becomes_true, css }
import ./helpers/butler { open }
import ./occasion { Occasion }
import ./sideways {
  expect_game_is_legible, expect_picture_is_legible, follow_dinner, is_inside, open_phone,
}

with test_tabs

fn expect_all_shows(tab: BrowserTab, width: Int, height: Int) {
  window = BoundingBox { x: 0.0, y: 0.0, width: F64(width), height: F64(height) }
  (page, frame) = (tab.bounding_box(css(".app")), tab.bounding_box(css(".table")))
  expect page.y == 0.0 and not tab.overflows_horizontally(css("html"))
  boxes = tab.bounding_boxes(css(".target, .stage, .ribbon, .verdict, .deck button"))
  expect boxes.all(box => is_inside(box, window) and is_inside(box, frame))
  if tab.is_visible("Try again") {
    expect_picture_is_legible(tab)
  } else {
    expect_game_is_legible(tab, width, height)
  }

  // Where the cards are beside the game, the page has nowhere to scroll to.
  is_beside = tab.bounding_box(css("aside")).x >= frame.x + frame.width
  expect is_beside == (width >= if height < 480 { 992 } else { 896 })
  if is_beside { expect is_inside(page, window) }
}

fn expect_all_shows_in(tab: BrowserTab, windows: [(Int, Int)]) {
  for (width, height) in windows {
    tab.resize(width, height)
    expect_all_shows(tab, width, height)
  }
}

test "a low window shows the whole of a long dinner, and its ending" {
  set_time_limit(300s)
  (number, tempo) = (each(7, 12), each("Steady", "By hand"))
  windows = [(1093, 500), (1000, 470), (960, 540), (1920, 375), (800, 480), (667, 500)]
  solution = Occasion.in_season(number).dinner().solution
  tab = open("/?dinner={number}")
  tab.set_reduced_motion(true)
  tab.set_frame_rate(4)
  tab.type("Tempo", tempo)
  follow_dinner(
    tab,
    () => expect_all_shows_in(tab, windows),
    () => {
      if tempo == "By hand" and solution[tab.count(css(".past"))] is some(beat) {
        butler.cough_on(tab, beat)
      } else {
        tab.click("Let it pass")
      }
    },
  )

  expect tab.is_visible(if tempo == "By hand" { "Delivered!" } else { "Not quite" })
  expect_all_shows_in(tab, windows)
}

// The layout changes with the window's size, so these fall on both sides of each change.
fn expect_all_shows_everywhere(tab: BrowserTab) {
  for width in [667, 895, 896, 991, 992, 1280, 1920] {
    expect_all_shows_in(tab, [375, 479, 480, 560, 639, 640, 800].map(height => (width, height)))
  }
}

test "a window of any shape has room for the longest narration and the longest endings" {
  set_time_limit(300s)
  (address, coughs): (Text, List<Int?>) = each(
    ("/?dinner=3", [6, none, 12]),
    ("/?say=wmwmwmwmw+mwmwmwmw+bow&guests=aria,furrow&target=wmwmwmwmw+mwmwmwmw+cow", [none, 10]),
  )

  // A touch screen has larger controls, and a mouse has the word "space" on the big button.
  tab = if each(false, true) { open_phone(address, 667, 375) } else { open(address) }
  tab.set_reduced_motion(true)
  tab.type("Tempo", "By hand")
  expect_all_shows_everywhere(tab)
  for cough in coughs {
    if cough is some(beat) { butler.cough_on(tab, beat) } else { butler.let_pass(tab) }
  }

  expect becomes_true(30s, () => tab.has_text(css(".narration"), "“"))
  expect_all_shows_everywhere(tab)
  butler.wait_for(tab, "Try again")
  expect_all_shows_everywhere(tab)
}

// Every window from 667 by 375 up shows the whole game, with no scrolling.
import test_tabs { BrowserTab, becomes_true, css }
import ./helpers/butler { follow_dinner, open, open_phone }
import ./helpers/sight { Showing, expect_no_need_to_scroll, is_inside, window_box }
import ./occasion { Occasion }

with test_tabs

// Where the cards are beside the game, the page has nowhere to scroll to.
fn expect_cards_in_place(tab: BrowserTab, width: Int, height: Int) {
  game = tab.bounding_box(css(".table"))
  is_beside = tab.bounding_box(css("aside")).x >= game.x + game.width
  expect is_beside == (width >= if height < 480 { 992 } else { 896 })
  if is_beside {
    expect is_inside(tab.bounding_box(css(".app")), window_box(width, height))
  }
}

fn try_windows(tab: BrowserTab, windows: [(Int, Int)]) {
  is_over = tab.is_visible("Try again")
  showing: Showing = if is_over { :ending(tab.count(css(".choices button"))) } else { :turn }
  for (width, height) in windows {
    tab.resize(width, height)
    expect_no_need_to_scroll(tab, width, height, showing: showing)
    expect_cards_in_place(tab, width, height)
  }
}

test "a low window shows the whole of a long dinner, and its ending" {
  set_time_limit(300s)
  (number, tempo) = (each(7, 12), each("Steady", "By hand"))
  windows = [(1093, 500), (1000, 470), (960, 540), (1920, 375), (800, 480), (667, 500)]
  solution = Occasion.in_season(number).dinner().solution
  tab = open("/?dinner={number}")
  tab.set_reduced_motion(true)
  tab.set_frame_rate(4)
  tab.type("Tempo", tempo)
  follow_dinner(
    tab,
    () => try_windows(tab, windows),
    () => {
      if tempo == "By hand" and solution[tab.count(css(".past"))] is some(beat) {
        butler.cough_on(tab, beat)
      } else {
        tab.click("Let it pass")
      }
    },
  )

  expect tab.is_visible(if tempo == "By hand" { "Delivered!" } else { "Not quite" })
  try_windows(tab, windows)
}

// The layout changes with the window's size, so these fall on both sides of each change.
fn try_every_layout(tab: BrowserTab) {
  for width in [667, 895, 896, 991, 992, 1280, 1920] {
    try_windows(tab, [375, 479, 480, 560, 639, 640, 800].map(height => (width, height)))
  }
}

test "a window of any shape has room for the longest narration and the longest endings" {
  set_time_limit(300s)
  (address, coughs): (Text, List<Int?>) = each(
    ("/?dinner=3", [6, none, 12]),
    ("/?say=wmwmwmwmw+mwmwmwmw+bow&guests=aria,furrow&target=wmwmwmwmw+mwmwmwmw+cow", [none, 10]),
  )

  // A touch screen has larger controls, and a mouse has the word "space" on the big button.
  tab = if each(false, true) { open_phone(address, 667, 375) } else { open(address) }
  tab.set_reduced_motion(true)
  tab.type("Tempo", "By hand")
  try_every_layout(tab)
  for cough in coughs {
    if cough is some(beat) { butler.cough_on(tab, beat) } else { butler.let_pass(tab) }
  }

  expect becomes_true(30s, () => tab.has_text(css(".narration"), "“"))
  try_every_layout(tab)
  butler.wait_for(tab, "Try again")
  try_every_layout(tab)
}

test "the longest message fits a small phone" {
  set_time_limit(120s)
  tab = open("/?dinner=4")
  tab.resize(340, 700)
  expect not tab.overflows_horizontally(css("html"))
  expect not tab.overflows_horizontally(css(".ribbon"))
}

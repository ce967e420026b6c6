// Measures what a player can see, read and hit. A test that uses these runs in Chromium.
import test_tabs { BoundingBox, BrowserTab, css }

pub fn window_box(width: Int, height: Int) -> BoundingBox {
  BoundingBox { x: 0.0, y: 0.0, width: F64(width), height: F64(height) }
}

pub fn is_inside(box: BoundingBox, frame: BoundingBox) -> Bool {
  frame.x <= box.x
    and box.x + box.width <= frame.x + frame.width
    and frame.y <= box.y
    and box.y + box.height <= frame.y + frame.height
}

pub fn is_scrolled(tab: BrowserTab) -> Bool { tab.bounding_box(css(".app")).y != 0.0 }

// What goes with the target and the picture.
pub type Showing = turn | ending(buttons: Int)

const parts = ".target, .stage, .ribbon, .narration, .verdict, .deck button, .deck input"

// Every part of the game is in the window, and none is cropped by the table's frame or covered by
// another. The page may have been scrolled to it.
pub fn expect_game_in_sight(tab: BrowserTab, width: Int, height: Int, showing: Showing = :turn) {
  frame = tab.bounding_box(css(".table"))
  boxes = tab.bounding_boxes(css(parts))
  expect boxes.size == match showing {
    :turn => if tab.value("Tempo") == "by_hand" { 9 } else { 8 }
    :ending(buttons) => 3 + buttons
  }

  for i, box in boxes {
    expect is_inside(box, window_box(width, height)) and is_inside(box, frame)
    expect not boxes[..i].any(other => other.overlaps(box))
  }

  expect not tab.overflows_horizontally(css("html"))
}

// The writing in the picture, and the heads at the two ends of the letters' flight.
const picture = """
  .stage text, .bubble,
  .diner[transform^='translate(202'] .head, .diner[transform^='translate(-202'] .head
  """

pub fn expect_legible(tab: BrowserTab, width: Int, height: Int, showing: Showing = :turn) {
  frame = tab.bounding_box(css(".stage"))
  expect tab.bounding_boxes(css(picture)).all(box => is_inside(box, frame) and box.height >= 9.0)
  if showing == :turn {
    letters = tab.bounding_boxes(css(".slot"))
    expect letters.all(box => is_inside(box, window_box(width, height)) and box.width >= 20.0)
  }
}

// What's promised of every window from 667 by 375 up.
pub fn expect_no_need_to_scroll(
  tab: BrowserTab,
  width: Int,
  height: Int,
  showing: Showing = :turn,
) {
  expect not is_scrolled(tab)
  expect_game_in_sight(tab, width, height, showing: showing)
  expect_legible(tab, width, height, showing: showing)
}

// No control is too small for a finger, and nor are the picture and the verdict.
pub fn expect_finger_sized(tab: BrowserTab) {
  for box in tab.bounding_boxes(css(".stage, .verdict, .deck button, .deck input")) {
    expect box.width >= 44.0 and box.height >= 44.0
  }
}

// A phone on its side shows all that a turn needs, with no scrolling.
import test_tabs { BoundingBox, BrowserTab, css, open_blank_tab }
import ./butler { wait_for, wait_for_bubble }

with test_tabs

fn open_phone(address: Str, width: Int, height: Int) -> BrowserTab {
  tab = open_blank_tab()
  tab.add_touch_screen()
  tab.resize(width, height)
  tab.set_reduced_motion(true)
  tab.store(:local, "preferences", `{"is_muted": true}`)
  tab.visit(address)
  tab.set_frame_rate(4)
  tab
}

fn is_inside(box: BoundingBox, frame: BoundingBox) -> Bool {
  frame.x <= box.x
    and box.x + box.width <= frame.x + frame.width
    and frame.y <= box.y
    and box.y + box.height <= frame.y + frame.height
}

const game = ".target, .stage, .ribbon .slot, .narration, .controls button, .deck input"

fn expect_game_shows(tab: BrowserTab, width: Int, height: Int) {
  window = BoundingBox { x: 0.0, y: 0.0, width: F64(width), height: F64(height) }
  for box in tab.bounding_boxes(css(game)) { expect is_inside(box, window) }

  // The page hasn't been scrolled.
  expect tab.bounding_box(css(".app")).y == 0.0
}

test "the cow gets into the lake with no scrolling" {
  set_time_limit(120s)
  (width, height) = each((667, 375), (844, 390))
  tab = open_phone("/?dinner=4", width, height)
  tab.type("Tempo", "By hand")
  for (beat, letters, heard, said) in [(20, "n", "la?e", "lake"), (6, "ar", "c??", "cow")] {
    wait_for(tab, "Start the whisper")
    expect_game_shows(tab, width, height)
    tab.tap("Start the whisper")
    tab.type("Move the letters", "{beat}")
    expect butler.in_flight(tab) == letters
    expect_game_shows(tab, width, height)
    tab.tap("Cough!")
    for text in [heard, said] {
      wait_for_bubble(tab, text)
      expect_game_shows(tab, width, height)
    }
  }

  wait_for(tab, "Farmer Furrow returns the message to Lady Drone…")
  expect_game_shows(tab, width, height)
  wait_for(tab, "Delivered!")
  expect tab.texts(css(".bubble")) == ["the cow is in the lake!"]
}

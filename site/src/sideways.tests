// A phone on its side shows all that a turn needs, with no scrolling.
import test_tabs { BoundingBox, BrowserTab, css, open_blank_tab, wait }
import ./helpers/butler { wait_for, wait_for_bubble }
import ./occasion { Occasion }
import ./phrase
import ./private_dinner { Plan, PrivateDinner }

with test_tabs

pub fn open_phone(address: Str, width: Int, height: Int) -> BrowserTab {
  tab = open_blank_tab()
  tab.add_touch_screen()
  tab.resize(width, height)
  tab.set_reduced_motion(true)
  tab.store(:local, "preferences", `{"is_muted": true}`)
  tab.visit(address)
  tab.set_frame_rate(4)
  tab
}

pub fn is_inside(box: BoundingBox, frame: BoundingBox) -> Bool {
  frame.x <= box.x
    and box.x + box.width <= frame.x + frame.width
    and frame.y <= box.y
    and box.y + box.height <= frame.y + frame.height
}

const parts = ".target, .stage, .ribbon, .narration, .deck button, .deck input"

// The writing in the picture, and the heads at the two ends of the letters' flight.
const picture = """
  .stage text, .bubble,
  .diner[transform^='translate(202'] .head, .diner[transform^='translate(-202'] .head
  """

pub fn expect_game_is_legible(tab: BrowserTab, width: Int, height: Int) {
  window = BoundingBox { x: 0.0, y: 0.0, width: F64(width), height: F64(height) }
  boxes = tab.bounding_boxes(css(parts))
  expect boxes.size == if tab.value("Tempo") == "by_hand" { 9 } else { 8 }
  for i, box in boxes {
    expect is_inside(box, window) and not boxes[..i].any(other => other.overlaps(box))
  }

  expect_picture_is_legible(tab)
  expect tab.bounding_boxes(css(".slot")).all(box => is_inside(box, window) and box.width >= 20.0)
}

pub fn expect_picture_is_legible(tab: BrowserTab) {
  frame = tab.bounding_box(css(".stage"))
  expect tab.bounding_boxes(css(picture)).all(box => is_inside(box, frame) and box.height >= 9.0)
}

// It can all be read, and a finger can hit each control.
fn expect_game_shows(tab: BrowserTab, width: Int, height: Int) {
  expect_game_is_legible(tab, width, height)
  for box in tab.bounding_boxes(css(".deck button, .deck input")) {
    expect box.width >= 44.0 and box.height >= 44.0
  }
}

fn expect_no_need_to_scroll(tab: BrowserTab, width: Int, height: Int) {
  expect tab.bounding_box(css(".app")).y == 0.0
  expect_game_shows(tab, width, height)
}

test "the cow gets into the lake with no scrolling" {
  set_time_limit(120s)
  (width, height) = each((667, 375), (844, 390))
  tab = open_phone("/?dinner=4", width, height)
  tab.type("Tempo", "By hand")
  for (beat, letters, heard, said) in [(20, "n", "la?e", "lake"), (6, "ar", "c??", "cow")] {
    wait_for(tab, "Start the whisper")
    expect_no_need_to_scroll(tab, width, height)
    tab.tap("Start the whisper")
    tab.type("Move the letters", "{beat}")
    expect butler.in_flight(tab) == letters
    expect_no_need_to_scroll(tab, width, height)
    tab.tap("Cough!")
    for text in [heard, said] {
      wait_for_bubble(tab, text)
      expect_no_need_to_scroll(tab, width, height)
    }
  }

  wait_for(tab, "Farmer Furrow returns the message to Lady Drone…")
  expect_no_need_to_scroll(tab, width, height)
  wait_for(tab, "Delivered!")
  expect tab.texts(css(".bubble")) == ["the cow is in the lake!"]
}

// Calls `look` whenever the narration changes, and `take_turn` for each guest, until the message is
// back with the host.
pub fn follow_dinner(tab: BrowserTab, look: fn(), take_turn: fn()) {
  var seen = List<Text>()
  for _ in 0..200 {
    line = tab.texts(css(".narration"))
    if line.is_empty() { break }
    if line != seen { look() }
    seen = line
    if tab.is_visible("Start the whisper") { take_turn() } else { wait(600ms) }
  }

  expect tab.is_visible("Try again")
}

fn watch_dinner(tab: BrowserTab, windows: [(Int, Int)], take_turn: fn()) {
  follow_dinner(tab, () => {
    for (width, height) in windows {
      tab.resize(width, height)
      expect_no_need_to_scroll(tab, width, height)
    }
  }, take_turn)
}

test "the whole game shows at every dinner, from the first whisper to the last" {
  set_time_limit(300s)
  number = each(1..=12)
  opening = Occasion.in_season(number).dinner().party.opening
  tab = open_phone("/?dinner={number}", 667, 375)

  // The slider leaves the least room. At Dame Aria's pace, a cough as the last word begins makes
  // holes in two words, and so the longest narration.
  tab.type("Tempo", "By hand")
  watch_dinner(tab, [(667, 375), (844, 390)], () => {
    tab.type("Move the letters", "{phrase.start_of(opening, opening.size - 1)}")
    tab.press("space")
  })
}

test "the whole game shows at a private dinner, even with the widest words" {
  set_time_limit(300s)
  (address, beat) = each(
    (butler.pea_table, 4),
    (butler.largest_table, 16),
    ("/?say=wmwmwmwmwmwmwmwmwm+bow&guests=aria,furrow&target=wmwmwmwmwmwmwmwmwm+cow", 19),
    ("/?say=wmwmwmwmw+mwmwmwmw+bow&guests=aria,furrow&target=wmwmwmwmw+mwmwmwmw+cow", 10),
  )

  tab = open_phone(address, 667, 375)
  tab.type("Tempo", "By hand")
  watch_dinner(tab, [(667, 375)], () => {
    tab.type("Move the letters", "{beat}")
    tab.press("space")
  })

  expect is_inside(tab.bounding_box(css(".bubble text")), tab.bounding_box(css(".bubble")))
  window = BoundingBox { x: 0.0, y: 0.0, width: 667.0, height: 375.0 }
  expect is_inside(tab.bounding_box(css(".outcome")), window)
  expect not tab.overflows_horizontally(css("html"))
}

test "the whole game shows at every tempo, and on a larger phone" {
  set_time_limit(300s)
  tab = open_phone("/?dinner=4", 932, 430)
  tab.type("Tempo", each("By hand", "Steady", "Lively"))
  watch_dinner(tab, [(667, 375), (844, 390), (932, 430)], () => {
    tab.tap("Hint")
    expect_no_need_to_scroll(tab, 932, 430)
    tab.tap("Let it pass")
  })
}

// The verdict and all three buttons are in view, and the table's frame crops none of them.
fn expect_ending_shows(tab: BrowserTab, width: Int, height: Int) {
  window = BoundingBox { x: 0.0, y: 0.0, width: F64(width), height: F64(height) }
  frame = tab.bounding_box(css(".table"))
  expect tab.bounding_box(css(".app")).y == 0.0 and is_inside(frame, window)
  boxes = tab.bounding_boxes(css(".target, .stage, .verdict, .choices button"))
  expect boxes.size == 6 and not tab.overflows_horizontally(css("html"))
  for i, box in boxes {
    expect is_inside(box, frame) and not boxes[..i].any(other => other.overlaps(box))
    expect i == 0 or box.height >= 44.0
  }
}

test "the ending's three buttons show, and so does the game once a guest has turned up" {
  set_time_limit(300s)

  // Dinner 3 has the longest ending, and the widest words take two lines above the picture.
  widest = Plan.read("wmwmwmwmwmwmwmwmw coat", "brine,furrow", "wmwmwmwmwmwmwmwmw boot")
  occasion = each(Occasion.in_season(3), :pot_luck(41), :private(PrivateDinner(widest)))
  tab = open_phone("/{occasion.address()}", 667, 375)
  tab.type("Tempo", "By hand")
  for cough in occasion.dinner().solution {
    if cough is some(beat) { butler.cough_on(tab, beat) } else { butler.let_pass(tab) }
  }

  // The tally is longest with no help.
  wait_for(tab, "Delivered!")
  expect tab.has_text(css(".tally"), "with no help")
  for (width, height) in [(390, 844), (844, 390), (667, 375)] {
    tab.resize(width, height)
    expect_ending_shows(tab, width, height)
  }

  tab.tap("One more guest")
  expect tab.has_text(css(".narration:not(.wordy)"), "has turned up uninvited.")
  for (width, height) in [(844, 390), (667, 375)] {
    tab.resize(width, height)
    expect_no_need_to_scroll(tab, width, height)
  }
}

test "a phone's keyboard wins dinner 2, lets one more guest in, and starts the whisper" {
  set_time_limit(120s)
  (width, height) = each((667, 375), (390, 844))
  tab = open_phone("/?dinner=2", width, height)
  for letter in ["c", "d"] {
    wait_for(tab, "Start the whisper")
    tab.press("space")
    butler.wait_for_letters(tab, letter)
    tab.press("space")
  }

  wait_for(tab, "Delivered!")
  for _ in 0..3 { tab.press("tab") }
  expect tab.is_focused("One more guest")
  expect_ending_shows(tab, width, height)
  tab.press("enter")
  for line in ["has turned up uninvited.", "Lady Drone whispers to"] {
    expect tab.has_text(css(".narration"), line) and not tab.overflows_horizontally(css("html"))
    if width > height { expect_no_need_to_scroll(tab, width, height) }
    tab.press("space")
  }
}

test "replaying from the chain, which is below the game, brings the game back" {
  set_time_limit(120s)
  tab = open_phone("/", 667, 375)
  butler.let_pass(tab)
  wait_for(tab, "Not quite")
  tab.scroll_by(css(".stage"), 0.0, each(170.0, 400.0))
  tab.tap("Replay from Captain Brine")
  expect_game_shows(tab, 667, 375)
}

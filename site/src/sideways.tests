// A phone on its side shows all that a turn needs, with no scrolling.
import test_tabs { BrowserTab, css }
import ./helpers/butler { follow_dinner, open_phone, wait_for, wait_for_bubble }
import ./helpers/sight { expect_finger_sized, expect_no_need_to_scroll, is_inside, window_box }
import ./occasion { Occasion }
import ./phrase
import ./private_dinner { Plan, PrivateDinner }

with test_tabs

fn expect_phone_is_playable(tab: BrowserTab, width: Int, height: Int) {
  expect_no_need_to_scroll(tab, width, height)
  expect_finger_sized(tab)
}

test "the cow gets into the lake with no scrolling" {
  set_time_limit(120s)
  (width, height) = each((667, 375), (844, 390))
  tab = open_phone("/?dinner=4", width, height)
  tab.type("Tempo", "By hand")
  for (beat, letters, heard, said) in [(20, "n", "la?e", "lake"), (6, "ar", "c??", "cow")] {
    wait_for(tab, "Start the whisper")
    expect_phone_is_playable(tab, width, height)
    tab.tap("Start the whisper")
    tab.type("Move the letters", "{beat}")
    expect butler.in_flight(tab) == letters
    expect_phone_is_playable(tab, width, height)
    tab.tap("Cough!")
    for text in [heard, said] {
      wait_for_bubble(tab, text)
      expect_phone_is_playable(tab, width, height)
    }
  }

  wait_for(tab, "Farmer Furrow returns the message to Lady Drone…")
  expect_phone_is_playable(tab, width, height)
  wait_for(tab, "Delivered!")
  expect tab.texts(css(".bubble")) == ["the cow is in the lake!"]
}

fn watch_dinner(tab: BrowserTab, windows: [(Int, Int)], take_turn: fn()) {
  follow_dinner(tab, () => {
    for (width, height) in windows {
      tab.resize(width, height)
      expect_phone_is_playable(tab, width, height)
    }
  }, take_turn)
}

test "the whole game shows at every dinner, from the first whisper to the last" {
  set_time_limit(300s)
  number = each(1..=12)
  opening = Occasion.in_season(number).dinner().party.opening
  tab = open_phone("/?dinner={number}", 667, 375)

  // The slider leaves the least room. At Dame Aria's pace, a cough as the last word begins makes
  // holes in two words, and so the longest narration.
  tab.type("Tempo", "By hand")
  watch_dinner(tab, [(667, 375), (844, 390)], () => {
    tab.type("Move the letters", "{phrase.start_of(opening, opening.size - 1)}")
    tab.press("space")
  })
}

test "the whole game shows at a private dinner, even with the widest words" {
  set_time_limit(300s)
  (address, beat) = each(
    (butler.pea_table, 4),
    (butler.largest_table, 16),
    ("/?say=wmwmwmwmwmwmwmwmwm+bow&guests=aria,furrow&target=wmwmwmwmwmwmwmwmwm+cow", 19),
    ("/?say=wmwmwmwmw+mwmwmwmw+bow&guests=aria,furrow&target=wmwmwmwmw+mwmwmwmw+cow", 10),
  )

  tab = open_phone(address, 667, 375)
  tab.type("Tempo", "By hand")
  watch_dinner(tab, [(667, 375)], () => {
    tab.type("Move the letters", "{beat}")
    tab.press("space")
  })

  expect is_inside(tab.bounding_box(css(".bubble text")), tab.bounding_box(css(".bubble")))
  expect is_inside(tab.bounding_box(css(".outcome")), window_box(667, 375))
  expect not tab.overflows_horizontally(css("html"))
}

test "the whole game shows at every tempo, and on a larger phone" {
  set_time_limit(300s)
  tab = open_phone("/?dinner=4", 932, 430)
  tab.type("Tempo", each("By hand", "Steady", "Lively"))
  watch_dinner(tab, [(667, 375), (844, 390), (932, 430)], () => {
    tab.tap("Hint")
    expect_phone_is_playable(tab, 932, 430)
    tab.tap("Let it pass")
  })
}

fn expect_room_for_three_buttons(tab: BrowserTab, width: Int, height: Int) {
  expect_no_need_to_scroll(tab, width, height, showing: :ending(3))
  expect_finger_sized(tab)
  expect is_inside(tab.bounding_box(css(".table")), window_box(width, height))
}

test "the ending's three buttons show, and so does the game once a guest has turned up" {
  set_time_limit(300s)

  // Dinner 3 has the longest ending, and the widest words take two lines above the picture.
  widest = Plan.read("wmwmwmwmwmwmwmwmw coat", "brine,furrow", "wmwmwmwmwmwmwmwmw boot")
  occasion = each(Occasion.in_season(3), :pot_luck(41), :private(PrivateDinner(widest)))
  tab = open_phone("/{occasion.address()}", 667, 375)
  tab.type("Tempo", "By hand")
  for cough in occasion.dinner().solution {
    if cough is some(beat) { butler.cough_on(tab, beat) } else { butler.let_pass(tab) }
  }

  // The tally is longest with no help.
  wait_for(tab, "Delivered!")
  expect tab.has_text(css(".tally"), "with no help")
  for (width, height) in [(390, 844), (844, 390), (667, 375)] {
    tab.resize(width, height)
    expect_room_for_three_buttons(tab, width, height)
  }

  tab.tap("One more guest")
  expect tab.has_text(css(".narration:not(.wordy)"), "has turned up uninvited.")
  for (width, height) in [(844, 390), (667, 375)] {
    tab.resize(width, height)
    expect_phone_is_playable(tab, width, height)
  }
}

test "a phone's keyboard wins dinner 2, lets one more guest in, and starts the whisper" {
  set_time_limit(120s)
  (width, height) = each((667, 375), (390, 844))
  tab = open_phone("/?dinner=2", width, height)
  for letter in ["c", "d"] {
    wait_for(tab, "Start the whisper")
    tab.press("space")
    butler.wait_for_letters(tab, letter)
    tab.press("space")
  }

  wait_for(tab, "Delivered!")
  for _ in 0..3 { tab.press("tab") }
  expect tab.is_focused("One more guest")
  expect_room_for_three_buttons(tab, width, height)
  tab.press("enter")
  for line in ["has turned up uninvited.", "Lady Drone whispers to"] {
    expect tab.has_text(css(".narration"), line) and not tab.overflows_horizontally(css("html"))
    if width > height { expect_phone_is_playable(tab, width, height) }
    tab.press("space")
  }
}

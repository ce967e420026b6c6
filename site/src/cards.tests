import test_tabs { css, wait }
import ./helpers/butler { cough_over, open, seated, wait_for, wait_for_bubble }
import ./helpers/sight { is_inside, is_scrolled, window_box }

with test_tabs

test "each card has its guest's words in order, and the pace of whoever whispers to them" {
  tab = open("/?dinner=5")
  expect tab.is_visible("Par: 2 coughs")
  expect seated(tab) == ["Chef Roux", "Colonel Blast", "Farmer Furrow"]
  expect tab.texts(css(".place-card small"))
    == ["hears 1 letter at a time", "hears 2 letters at a time", "hears 1 letter at a time"]
  expect tab.texts(css("#current-card .words li")).join(" ") == "soup cake pie ham jam egg meat"
  expect tab.texts(css(".words .in-target")) == ["goat"]
}

test "a card shows which word won, and which it outranked" {
  tab = open("/?dinner=10")
  butler.let_pass(tab)
  cough_over(tab, "b")
  wait_for_bubble(tab, "?ell")
  expect tab.count(css(".chosen")) == 0
  wait_for_bubble(tab, "sell")
  expect tab.texts(css("#current-card .chosen")) == ["sell"]

  tab.visit("/?dinner=4")
  butler.let_pass(tab)
  cough_over(tab, "ar")
  wait_for_bubble(tab, "cow")
  expect tab.texts(css(".chosen")) == ["cow"] and tab.texts(css(".outranked")) == ["cat"]
}

test "the listener's card is scrolled to if it's beside the game, and goes first if it's below" {
  set_time_limit(240s)
  (width, height, is_beside) =
    each((1093, 500, true), (1000, 470, true), (960, 400, false), (390, 844, false))
  tab = open("/?dinner=12")
  tab.resize(width, height)
  tab.set_reduced_motion(true)
  tab.set_frame_rate(4)
  for _ in 0..5 {
    tab.press("p")
    wait_for(tab, "Start the whisper")
  }

  wait(500ms)
  expect not is_scrolled(tab) and tab.texts(css("#current-card h3")) == ["Bishop Pew"]
  cards = tab.bounding_boxes(css(".place-card"))
  from_the_top = [0, 1, 2, 3, 4, 5].sorted_by(seat => cards[seat].y.to_int_clamped(-9999, 9999))
  if is_beside {
    expect from_the_top == [0, 1, 2, 3, 4, 5] and is_inside(cards[5], window_box(width, height))
  } else {
    expect from_the_top == [5, 0, 1, 2, 3, 4]
  }
}

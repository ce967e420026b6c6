import test_tabs { css }
import ./helpers/butler { cough_over, open, seated, wait_for, wait_for_bubble }

with test_tabs

test "each card has its guest's words in order, and the pace of whoever whispers to them" {
  tab = open("/?dinner=5")
  expect tab.is_visible("Par: 2 coughs")
  expect seated(tab) == ["Chef Roux", "Colonel Blast", "Farmer Furrow"]
  expect tab.texts(css(".place-card small"))
    == ["hears 1 letter at a time", "hears 2 letters at a time", "hears 1 letter at a time"]
  expect tab.texts(css("#current-card .words li")).join(" ") == "soup cake pie ham jam egg meat"
  expect tab.texts(css(".words .in-target")) == ["goat"]
}

test "a card shows which word won, and which it outranked" {
  tab = open("/?dinner=10")
  butler.let_pass(tab)
  cough_over(tab, "b")
  wait_for_bubble(tab, "?ell")
  expect tab.count(css(".chosen")) == 0
  wait_for_bubble(tab, "sell")
  expect tab.texts(css("#current-card .chosen")) == ["sell"]

  tab.visit("/?dinner=4")
  butler.let_pass(tab)
  cough_over(tab, "ar")
  wait_for_bubble(tab, "cow")
  expect tab.texts(css(".chosen")) == ["cow"] and tab.texts(css(".outranked")) == ["cat"]
}

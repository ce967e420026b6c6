import test_tabs { css, open_tab }
import ./helpers/butler { open, seated }

with test_tabs

test "a pot luck table's address gives a friend the same dinner" {
  tab = open("/")
  tab.click("Dinners")
  tab.click("Take pot luck")
  expect tab.count(css(".place-card")) == 4
  friend = open_tab(tab.address(), browser: "friend")
  shown = css("aside h2, .goal q, .place-card")
  expect friend.texts(shown) == tab.texts(shown)
}

test "the page finds the same dinner at a table's address as the rules' tests do" {
  tab = open("/?table=41")
  expect tab.texts(css(".goal q")) == ["the cab is in the lane", "the cat is in the band"]
  expect seated(tab) == ["Judge Gavel", "Farmer Furrow", "Captain Brine", "Dame Aria"]
  expect tab.is_visible("Par: 3 coughs")
}

test "the dialog lists each dinner with its target and guests, and marks this one" {
  tab = open("/?dinner=7")
  tab.click("Dinners")
  expect tab.count(css(".invitation")) == 12
  expect tab.texts(css(".invitation[aria-current] b")) == ["7. The Assize Dinner"]
  expect tab.texts(css(".invitation[aria-current] q")) == ["jail the mole"]
  expect tab.count(css(".invitation[aria-current] .cameo")) == 4
}

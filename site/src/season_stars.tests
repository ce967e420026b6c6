import test_tabs
import ./helpers/butler { cough_over, deliver_by_c, let_pass, open, stars_in, wait_for }
import ./helpers/saves { save_warning, season_total, store_results }

with test_tabs

test "the best result is kept, and the next visit opens the next dinner" {
  tab = open("/")
  deliver_by_c(tab)
  expect stars_in(tab, ".verdict") == "3 of 3 stars"
  tab.click("Try again")
  tab.click("Hint")
  deliver_by_c(tab)
  expect stars_in(tab, ".verdict") == "2 of 3 stars"
  expect tab.is_visible("1 cough, with help. Par is 1.")
  tab.reload()
  expect tab.is_visible("2. Tea with the Bishop")
  tab.click("Dinners")
  expect tab.is_visible("3 of 36 stars")
  expect stars_in(tab, ".invitation:first-child") == "3 of 3 stars"
}

test "a win at one dinner leaves the stars of the others alone" {
  tab = open("/")
  deliver_by_c(tab)
  tab.click("Next dinner")
  tab.click("Hint")
  cough_over(tab, "c")
  cough_over(tab, "d")
  wait_for(tab, "Delivered!")
  tab.reload()
  tab.click("Dinners")
  expect tab.is_visible("5 of 36 stars")
  expect stars_in(tab, ".invitation:first-child") == "3 of 3 stars"
  expect stars_in(tab, ".invitation:nth-child(2)") == "2 of 3 stars"
}

test "a pot luck table can be won, and adds nothing to the season's stars" {
  tab = open("/?table=1")
  tab.type("Tempo", "By hand")
  let_pass(tab)
  for beat in [12, 11, 5] {
    wait_for(tab, "Start the whisper")
    tab.type("Move the letters", "{beat}")
    tab.press("space")
  }

  wait_for(tab, "3 coughs, with no help. Par is 3.")
  tab.click("Dinners")
  expect tab.is_visible("0 of 36 stars")
}

test "a visit opens the first dinner that has no star, or the very first once they all have one" {
  (missing, title, tally) = each(
    (0, "1. A Quiet Supper", "12 of 36 stars"),
    (9, "9. The Eve of the Derby", "11 of 36 stars"),
  )

  tab = open("/?dinner=2")
  store_results(tab, List.filled_by(12, i => i + 1).filter(dinner => dinner != missing), 1)
  tab.visit("/")
  expect tab.is_visible(title) and season_total(tab) == tally
}

test "results that can't be read count as none, and the next win is kept" {
  tab = open("/?dinner=2")
  tab.store(:local, "best-results", "not json")
  tab.visit("/")
  expect tab.is_visible("1. A Quiet Supper") and season_total(tab) == "0 of 36 stars"
  deliver_by_c(tab)
  tab.reload()
  expect season_total(tab) == "3 of 36 stars"
}

test "wins that can't be saved still count, and only the first brings a warning" {
  set_time_limit(120s)
  tab = open("/?dinner=1")
  tab.type("Tempo", "By hand")
  tab.set_storage_full(true)
  butler.cough_on(tab, 8)
  wait_for(tab, "Delivered!")
  expect tab.is_visible(save_warning)
  tab.click("Dismiss")
  tab.click("Next dinner")
  for beat in [11, 14] { butler.cough_on(tab, beat) }
  wait_for(tab, "Delivered!")
  expect not tab.is_visible(save_warning) and season_total(tab) == "6 of 36 stars"
}

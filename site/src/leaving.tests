// Back returns to the dinner that one of the game's buttons left.
import test_tabs { css, role, wait }
import ./helpers/butler { cough_over, deliver_by_c, open, pick_dinner, wait_for_letters }
import ./helpers/ways { Way, store_tables_to_pick }

with test_tabs

test "Back finds the first dinner after a reload, though a fresh visit opens the second" {
  tab = open("/")
  deliver_by_c(tab)
  if each(false, true) { pick_dinner(tab, "5. Harvest Home") } else { tab.click("Next dinner") }
  tab.reload()
  tab.back()
  expect tab.is_visible("1. A Quiet Supper")
  tab.visit("/")
  expect tab.is_visible("2. Tea with the Bishop")
}

test "Forward returns to the dinner that was picked from a mistyped address" {
  tab = open("/?dinner=13")
  pick_dinner(tab, "5. Harvest Home")
  tab.back()
  tab.forward()
  expect tab.is_visible("5. Harvest Home") and tab.address() == "/?dinner=5"
}

test "whichever button leaves a dinner that has no address, one Back finds it, with no notice" {
  set_time_limit(120s)

  // Only a private dinner can be changed, and that always has an address.
  way = each(Way.all.filter(way => way != :changed_table))
  tab = open("/?dinner=3")
  store_tables_to_pick(tab)
  tab.visit(each("/", "/?dinner=13"))
  deliver_by_c(tab)
  tab.click(way.first_button)
  way.finish(tab, target => tab.click(target))
  tab.reload()
  tab.back()
  expect tab.is_visible("1. A Quiet Supper") and tab.count(role(:alert)) == 0
  tab.back()
  expect tab.is_visible("3. A Small Scandal")
}

test "leaving in the middle of a turn starts the other dinner cleanly, and Back returns" {
  tab = open("/?dinner=2")
  cough_over(tab, "c")
  wait(2s)
  tab.click("Dinners")
  tab.click(css(".invitation:first-child"))
  wait(5s)
  expect tab.texts(css(".ribbon .tile")).join("") == "takemycoat"
  tab.press("space")
  wait_for_letters(tab, "t")
  tab.back()
  expect tab.is_visible("2. Tea with the Bishop") and tab.is_visible("Start the whisper")
}

// The big button both starts a whisper and coughs, so one gesture mustn't do both.
import test_tabs { BrowserTab, css, wait }
import ./butler { in_flight, open, wait_for, wait_for_bubble }

with test_tabs

fn open_at_tempo(tempo: Str) -> BrowserTab {
  tab = open("/?dinner=1")
  tab.type("Tempo", tempo)
  tab
}

fn has_coughed(tab: BrowserTab) -> Bool { tab.count(css(".ahem")) == 1 }

test "a double click on Start doesn't spend the cough, even if its second press is held" {
  set_time_limit(120s)
  tab = open_at_tempo("By hand")
  tab.click("Start the whisper")
  wait(150ms)
  tab.point_at("Cough!", 20, 20)
  tab.pointer_down()
  wait(1s)
  tab.pointer_up()
  expect in_flight(tab) == "t" and not has_coughed(tab)
  tab.click("Cough!")
  wait_for(tab, "Captain Brine takes “?ake” for “wake”. “Aye aye!”")
}

test "there's no wait once the letters have been moved, and none for the space bar" {
  tab = open_at_tempo("By hand")
  tab.click("Start the whisper")
  tab.type("Move the letters", "8")
  tab.click("Cough!")
  wait_for_bubble(tab, "boat")
  tab.click("Go back")
  tab.click("Start the whisper")
  tab.press("space")
  wait_for_bubble(tab, "wake")
}

import test_tabs { BrowserTab, css, wait }
import ../butler { let_pass, open, wait_for }

// The colors of the coats at the two ends of the letters' flight.
fn coats(tab: BrowserTab) -> List<Text?> {
  [202, -202].map(x => {
    coat = css(".diner[transform^='translate({x}'] .figure > path:first-child")
    tab.attribute(coat, "fill")
  })
}

test "the view turns so that the letters fly from the speaker to the listener" with test_tabs {
  (purple, white, red) = ("#6c3f82", "#f2ede2", "#c23a32")
  tab = open("/?dinner=5")
  expect coats(tab) == [purple, white]
  let_pass(tab)
  wait_for(tab, "Start the whisper")
  wait(2s)
  expect coats(tab) == [white, red]
}

test "a guest's bubble shows on a phone that's turned on its side" with test_tabs {
  set_time_limit(120s)
  tab = open("/")
  tab.set_reduced_motion(true)
  tab.resize(844, 390)
  butler.cough_over(tab, "c")
  butler.wait_for_bubble(tab, "?oat")
  expect tab.bounding_box(css(".bubble")).y >= tab.bounding_box(css(".stage")).y
}

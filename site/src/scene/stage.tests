import test_tabs { BrowserTab, css, wait }
import ../helpers/butler { let_pass, open, wait_for }
import ../helpers/sight { is_inside }

// The colors of the coats at the two ends of the letters' flight.
fn coats(tab: BrowserTab) -> List<Text?> {
  [202, -202].map(x => {
    coat = css(".diner[transform^='translate({x}'] .figure > path:first-child")
    tab.attribute(coat, "fill")
  })
}

test "the view turns so that the letters fly from the speaker to the listener" with test_tabs {
  (purple, white, red) = ("#6c3f82", "#f2ede2", "#c23a32")
  tab = open("/?dinner=5")
  expect coats(tab) == [purple, white]
  let_pass(tab)
  wait_for(tab, "Start the whisper")
  wait(2s)
  expect coats(tab) == [white, red]
}

test "a guest's bubble shows on a phone that's turned on its side" with test_tabs {
  set_time_limit(120s)
  tab = open("/")
  tab.set_reduced_motion(true)
  tab.resize(844, 390)
  butler.cough_over(tab, "c")
  butler.wait_for_bubble(tab, "?oat")
  expect tab.bounding_box(css(".bubble")).y >= tab.bounding_box(css(".stage")).y
}

// The picture is cropped to fill its space. These widths fall on both sides of the one at which
// the cards move beside it.
fn expect_no_writing_is_cropped(tab: BrowserTab) {
  for width in [320, 390, 667, 895, 896, 1320, 1920] {
    for height in [320, 600, 1400] {
      tab.resize(width, height)
      frame = tab.bounding_box(css(".stage"))
      expect tab.bounding_boxes(css(".stage text")).all(box => is_inside(box, frame))
    }
  }
}

test "all the writing in the picture shows, in a window of any shape" with test_tabs {
  set_time_limit(240s)

  // This dinner has the longest message, and the slider leaves the picture the least room.
  tab = open("/?dinner=4")
  tab.set_reduced_motion(true)
  tab.type("Tempo", "By hand")
  expect tab.texts(css(".stage text")) == ["You"]
  expect_no_writing_is_cropped(tab)
  let_pass(tab)
  wait_for(tab, "Start the whisper")
  tab.type("Move the letters", "6")
  tab.press("space")
  expect tab.texts(css(".stage text")) == ["Ahem!", "?", "?"]
  expect_no_writing_is_cropped(tab)
  for text in ["c??", "the cow is in the lane?"] {
    butler.wait_for_bubble(tab, text)
    expect_no_writing_is_cropped(tab)
  }
}

// Steps for page tests that lay a table. Each waits for the menus to be worked out.
import test_tabs { BrowserTab, css, wait }

pub fn open_dialog(tab: BrowserTab) {
  tab.click("Dinners")
  tab.click("Lay your own table")
}

pub fn invite(tab: BrowserTab, titles: [Str]) {
  for title in titles { tab.click(css(".guest", showing: title)) }
  wait(200ms)
}

pub fn choose(tab: BrowserTab, menu: Str, word: Str) {
  tab.type(menu, word)
  wait(200ms)
}

// The last names of those who've been invited, in the order of their seats.
pub fn seating(tab: BrowserTab) -> Text {
  tab.texts(css(".seats b")).map(title => copy (title.cut(' ').1 else "")).join(" ")
}

// The words in each menu, after its blank.
pub fn offered(tab: BrowserTab) -> List<Text> {
  List.filled_by(tab.count(css(".menu")), i => {
    tab.texts(css(":nth-child({i + 1} of .menu) option")).join(" ").trim()
  })
}

pub fn summary(tab: BrowserTab) -> Text { tab.texts(css(".summary")).join("") }

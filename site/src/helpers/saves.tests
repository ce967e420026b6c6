// What the browser has saved: as a test writes it beforehand, and as "Dinners" then shows it.
import test_tabs { BrowserTab, css }
import ./butler { stars_in }

// These are written out as text, and not by the page's own types, so that they stay as players have
// them. The guests go by their saved names, such as "sailor".
pub data SavedTable { message: Text, guests: List<Text>, target: Text, stars: Int? = none }

// Saves "Your tables" as the page did before it numbered the sittings.
pub fn store_tables(tab: BrowserTab, tables: [SavedTable]) {
  entries = tables.map(saved => {
    guests = saved.guests.map(name => "\"{name}\"").join(",")
    plan = "\"message\":\"{saved.message}\",\"guests\":[{guests}],\"target\":\"{saved.target}\""
    stars = if saved.stars is some(count) { ",\"stars\":{count}" } else { "" }
    "\{\"plan\":\{{plan}}{stars}}"
  })

  tab.store(:local, "own-tables", "[{entries.join(",")}]")
}

// Saves the same stars at each of these dinners of the season.
pub fn store_results(tab: BrowserTab, dinners: [Int], stars: Int) {
  results = dinners.map(dinner => "\{\"dinner\":{dinner},\"stars\":{stars}}")
  tab.store(:local, "best-results", "[{results.join(",")}]")
}

pub const save_warning = "Your changes couldn't be saved on this device."

// The season's total, as in "3 of 36 stars".
pub fn season_total(tab: BrowserTab) -> Text {
  tab.click("Dinners")
  total = tab.texts(css(".diary header p")).join("")
  tab.click("Close")
  total
}

// Each of "Your tables", as its target and its stars.
pub fn listed(tab: BrowserTab) -> List<Text> {
  tab.click("Dinners")
  targets = tab.texts(css(".own-table q"))
  lines = List.filled_by(targets.size, i => {
    "{targets[i]}: {stars_in(tab, ".own-table:nth-child({i + 1})") else "no stars"}"
  })

  tab.click("Close")
  lines
}

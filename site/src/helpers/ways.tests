// Every way to leave one dinner for another by the game's own buttons. A new one gets a row here,
// and in_sight.tests and leaving.tests then both try it.
import test_tabs { BrowserTab, css, wait }
import ./host { choose }
import ./saves { SavedTable, store_tables }

pub table Way    | first_button: Str   | needs_a_win: Bool {
  next_dinner    | "Next dinner"       | true
  one_more_guest | "One more guest"    | true
  first_dinner   | "Dinners"           | false
  fourth_dinner  | "Dinners"           | false
  fifth_dinner   | "Dinners"           | false
  pot_luck       | "Dinners"           | false
  latest_table   | "Dinners"           | false
  spoiled_table  | "Dinners"           | false
  newly_laid     | "Dinners"           | false
  changed_table  | "Change this table" | false
}

// Fills "Your tables" for the ways that need it. The second can't be laid, so it leads to a notice.
pub fn store_tables_to_pick(tab: BrowserTab) {
  tables =
    ["goat", "moat"].map(target => SavedTable { message: "coat", guests: ["farmer"], target })
  store_tables(tab, tables)
}

// Goes on from the first button. `press` clicks or taps.
pub fn Way.finish(self, tab: BrowserTab, press: fn(Str)) {
  if not @needs_a_win { wait(200ms) }
  match self {
    :next_dinner | :one_more_guest => {}
    :first_dinner => press(css(".invitation", showing: "1. A Quiet Supper"))
    :fourth_dinner => press(css(".invitation:nth-child(4)"))
    :fifth_dinner => press(css(".invitation", showing: "5. Harvest Home"))
    :pot_luck => press("Take pot luck")
    :latest_table => press(css(".own-table:first-child"))
    :spoiled_table => press(css(".own-table", showing: "moat"))
    :newly_laid => {
      press("Lay your own table")
      tab.type("The message", "coat")
      press(css("#invite-sailor"))
      wait(200ms)
      choose(tab, "Word 1, coat", "boat")
      press("Sit down")
    }
    :changed_table => press("Sit down")
  }
}

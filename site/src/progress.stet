// The player's best results at the season's dinners and their own, which are kept in the browser.
// A browser has no lock on its storage, so of two tabs that save at the same moment, one overwrites
// the other. Each tab hears of the other's save, and then puts back whatever was lost.
import icons { Icon }
import json { Json }
import storage
import ./guest_book { Entry }
import ./occasion { DinnerNumber }
import ./private_dinner { Plan }
import ./season

pub type StarCount = Int where 0 <= it <= 3

data Best { dinner: Int, stars: StarCount }
Best is Json

live saved = storage.slot("best-results", List<Best>(), on.outside_change: mend_results())

var won_here = Map<Int, StarCount>()

pub live total_stars = @saved.value.sum(best => Int(best.stars))

pub fn stars_at(dinner: Int) -> StarCount {
  @saved.value.first_where(best => best.dinner == dinner)?.stars else 0
}

pub fn record(dinner: Int, stars: StarCount) {
  if stars <= stars_at(dinner) { return }
  @won_here[dinner] = stars
  @saved.change(results => {
    results.retain(best => best.dinner != dinner)
    results.push(Best { dinner, stars })
  })
}

fn mend_results() {
  // No tab saves an empty list, so the player has cleared the site's data.
  if @saved.value.is_empty() { @won_here = Map() }
  for dinner, stars in copy @won_here { record(dinner, stars) }
}

// Someone who has delivered them all starts again from the first.
pub fn first_undelivered() -> DinnerNumber {
  for number in 1..=season.invitations.size {
    if stars_at(number) == 0 { return number }
  }

  1
}

live saved_tables = storage.slot("own-tables", List<Entry>(), on.outside_change: mend_tables())

pub live own_tables = @saved_tables.value

// The list as it was before any save by another tab that's still to be heard of.
var known_tables = List<Entry>()

pub fn sit_down_to(plan: Plan) {
  @saved_tables.change(entries => entries = guest_book.after_sitting(entries, plan))
  @known_tables = @own_tables
}

pub fn record_own(plan: Plan, stars: StarCount) {
  @saved_tables.change(entries => entries = guest_book.after_result(entries, plan, stars))
  @known_tables = @own_tables
}

fn mend_tables() {
  // A list with no numbered sitting was cleared, or saved by an older version, and stands as it is.
  is_numbered = @own_tables.any(entry => entry.sitting > 0)
  known = copy @known_tables
  if is_numbered and guest_book.merged(@own_tables, known) != @own_tables {
    @saved_tables.change(entries => entries = guest_book.merged(entries, known))
  }

  @known_tables = @own_tables
}

// This draws nothing. A slot only warns of the first save that fails, and that warning may have
// been dismissed. So an unsaved win is tried again in a new slot, which either saves it or warns
// again.
pub view SecondTry(plan: Plan, stars: StarCount) {
  live slot = storage.slot("own-tables", List<Entry>())

  task save {
    if not @saved_tables.has_failed { return }
    won = Entry { plan, stars }
    @slot.change(entries => entries = guest_book.after_result(entries, won.plan, won.stars))
  }
}

pub view Stars(count: Int) {
  <span class="stars" role="img" aria-label="{count} of 3 stars">
    for star in 0..3 {
      <span class.earned={star < count}><Icon name={icons.star}/></span>
    }
  </span>
}

// The player's best stars at each of the season's dinners, which are kept in the browser.
import json { Json }
import storage
import ./occasion { DinnerNumber }
import ./round { StarCount }
import ./season

data Best { dinner: Int, stars: StarCount }
Best is Json

live saved = storage.slot("best-results", List<Best>(), on.outside_change: mend())

// What `mend` puts back.
var won_in_this_tab = Map<Int, StarCount>()

pub live total = @saved.value.sum(best => Int(best.stars))

pub fn best_at(dinner: Int) -> StarCount {
  @saved.value.first_where(best => best.dinner == dinner)?.stars else 0
}

// Someone who has delivered them all starts again from the first.
pub fn first_undelivered() -> DinnerNumber {
  for number in 1..=season.invitations.size {
    if best_at(number) == 0 { return number }
  }

  1
}

pub fn record(dinner: Int, stars: StarCount) {
  if stars <= best_at(dinner) { return }
  @won_in_this_tab[dinner] = stars
  @saved.change(results => {
    results.retain(best => best.dinner != dinner)
    results.push(Best { dinner, stars })
  })
}

// A browser has no lock on its storage, so of two tabs that save at the same moment, one overwrites
// the other. Each hears of the other's save, and then puts back whatever was lost. These results
// have no order and never drop off, so it's enough for a tab to record its own wins again.
fn mend() {
  // No tab saves an empty list, so the player has cleared the site's data.
  if @saved.value.is_empty() { @won_in_this_tab = Map() }
  for dinner, stars in copy @won_in_this_tab { record(dinner, stars) }
}

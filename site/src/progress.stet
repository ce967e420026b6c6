// The player's best results at the season's dinners and their own, which are kept in the browser.
import icons { Icon }
import json { Json }
import storage
import ./guest_book { Entry }
import ./occasion { DinnerNumber }
import ./private_dinner { Plan }
import ./season

pub type StarCount = Int where 0 <= it <= 3

data Best { dinner: Int, stars: StarCount }
Best is Json

live saved = storage.slot("best-results", List<Best>())

pub live total_stars = @saved.value.sum(best => Int(best.stars))

pub fn stars_at(dinner: Int) -> StarCount {
  @saved.value.first_where(best => best.dinner == dinner)?.stars else 0
}

pub fn record(dinner: Int, stars: StarCount) {
  if stars <= stars_at(dinner) { return }
  @saved.change(results => {
    results.retain(best => best.dinner != dinner)
    results.push(Best { dinner, stars })
  })
}

// Someone who has delivered them all starts again from the first.
pub fn first_undelivered() -> DinnerNumber {
  for number in 1..=season.invitations.size {
    if stars_at(number) == 0 { return number }
  }

  1
}

live saved_tables = storage.slot("own-tables", List<Entry>())

pub live own_tables = @saved_tables.value

pub fn sit_down_to(plan: Plan) {
  @saved_tables.change(entries => entries = guest_book.after_sitting(entries, plan))
}

pub fn record_own(plan: Plan, stars: StarCount) {
  @saved_tables.change(entries => entries = guest_book.after_result(entries, plan, stars))
}

pub view Stars(count: Int) {
  <span class="stars" role="img" aria-label="{count} of 3 stars">
    for star in 0..3 {
      <span class.earned={star < count}><Icon name={icons.star}/></span>
    }
  </span>
}

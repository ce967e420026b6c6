// The player's best result at each of the season's dinners, which is kept in the browser.
import icons { Icon }
import json { Json }
import storage
import ./occasion { DinnerNumber }
import ./season

pub type StarCount = Int where 0 <= it <= 3

data Best { dinner: Int, stars: StarCount }
Best is Json

live saved = storage.slot("best-results", List<Best>())

pub live total_stars = @saved.value.sum(best => Int(best.stars))

pub fn stars_at(dinner: Int) -> StarCount {
  @saved.value.first_where(best => best.dinner == dinner)?.stars else 0
}

pub fn record(dinner: Int, stars: StarCount) {
  if stars <= stars_at(dinner) { return }
  @saved.change(results => {
    results.retain(best => best.dinner != dinner)
    results.push(Best { dinner, stars })
  })
}

// Someone who has delivered them all starts again from the first.
pub fn first_undelivered() -> DinnerNumber {
  for number in 1..=season.invitations.size {
    if stars_at(number) == 0 { return number }
  }

  1
}

pub view Stars(count: Int) {
  <span class="stars" role="img" aria-label="{count} of 3 stars">
    for star in 0..3 {
      <span class.earned={star < count}><Icon name={icons.star}/></span>
    }
  </span>
}

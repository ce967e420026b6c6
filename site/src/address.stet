// The page's address: which dinner it asks for, and the history that Back goes through.
import router
import ./occasion { Occasion, Query }
import ./season_stars

// This opens if the address names no dinner. It's settled when the page opens, so that a win
// doesn't move the player on by itself.
var usual_occasion = Occasion.in_season(season_stars.first_undelivered())

live query = Query {
  dinner: router.query("dinner") else "",
  table_number: router.query("table") else "",
  say: router.query("say") else "",
  guests: router.query("guests") else "",
  target: router.query("target") else "",
}

pub live destination = @query.destination()
pub live names_a_dinner = @destination is :named(_)
pub live asked_for = if @destination is :named(named) { named } else { @usual_occasion }

// Goes to `next`, so that Back returns to the dinner that's open now.
pub fn leave_for(next: Href) {
  if @names_a_dinner { return router.push(next) }

  // After a reload the usual dinner may be another, so Back needs this one's own address.
  router.replace(@usual_occasion.address())
  push_even_if_unchanged(next)
}

// The router adds no step to the history for the address that it's already at. So this adds a step
// with a blank address, and then fills that in.
fn push_even_if_unchanged(next: Href) {
  router.push("?")
  router.replace(next)
}

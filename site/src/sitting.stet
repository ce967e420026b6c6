// A sitting lasts from the opening of one dinner to that of the next. This file begins each one,
// and saves what comes of it. play.stet has what happens in between.
import random
import ./address
import ./occasion { Occasion }
import ./own_tables
import ./play
import ./private_dinner { Plan, PrivateDinner }
import ./season_stars
import ./uninvited
import ./viewport

// Opens a dinner that the player has picked with one of the game's buttons.
pub fn attend(chosen: Occasion) {
  go_to(chosen.address())
  begin(chosen)
}

// What's saved may have been edited. If the table can't be laid, its address will say why.
pub fn attend_again(plan: Plan) {
  laid = PrivateDinner(plan) catch _ { return go_to(plan.address()) }
  attend(:private(laid))
}

pub fn admit_one_more() {
  var rng = random.new(Random.bytes(8).load_le64(0))
  arrival = uninvited.turn_up(play.round.dinner, edit rng)
  attend(:private(arrival.laid))
  play.set_newcomer(arrival.newcomer)
}

// Back and Forward change the address, and the dinner follows it.
task follow_address {
  restart on address.asked_for

  if address.asked_for != play.occasion { begin(address.asked_for) }
}

fn go_to(next: Href) {
  address.leave_for(next)
  viewport.show_game()
}

fn begin(chosen: Occasion) {
  play.lay_table(chosen)
  sign_guest_book.restart()
}

// The player sits down as the page opens, as each later sitting begins, and whenever Back or
// Forward wakes the page as it was left, after a visit to another.
task sign_guest_book {
  loop {
    if play.occasion is :private(laid) { own_tables.sit_down_to(laid.plan()) }
    await Window.wait_for(["pagehide"])
    await Window.wait_for(["pageshow"])
  }
}

// A page that's woken like that carries on, but its newcomer is no longer news.
task drop_old_news {
  loop {
    await Window.wait_for(["pagehide"])
    play.set_newcomer(none)
  }
}

task save_result {
  run while play.phase == :over

  match play.occasion {
    :in_season(number) => season_stars.record(number, play.stars)
    :pot_luck(_) => {}
    :private(laid) => own_tables.record(laid.plan(), play.stars)
  }
}

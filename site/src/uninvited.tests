import random
import ./model
import ./occasion { Occasion }
import ./phrase { spell }

// The par at each seating that comes up, when one more guest turns up again and again.
fn seatings_drawn(won: Dinner, times: Int) -> Map<List<Guest>, Int> {
  var rng = random.new(1), pars = Map<List<Guest>, Int>()
  for _ in 0..times {
    drawn = turn_up(won, edit rng).laid.dinner
    pars[drawn.party.guests] = drawn.par()
  }

  pars
}

// The par at each seating with one more guest, if the slow model can deliver the target there.
fn seatings_that_work(won: Dinner) -> Map<List<Guest>, Int> {
  var pars = Map<List<Guest>, Int>()
  before = won.party.guests
  for newcomer in Guest.all.filter(guest => not before.has(guest)) {
    for seat in 0..=before.size {
      company = before[..seat] + [newcomer] + before[seat..]
      for (ending, coughs) in model.endings(spell(won.party.opening), company) {
        if ending == spell(won.target) {
          pars[company] = min(coughs, pars.get(company) else coughs)
        }
      }
    }
  }

  pars
}

test "every guest turns up in every seat that leaves the target in reach, and in no other" {
  set_time_limit(120s)

  // Of the 27 seatings at dinner 4, two have no chain.
  (number, count) = each((1, 20), (2, 27), (4, 25))
  won = Occasion.in_season(number).dinner()
  drawn = seatings_drawn(won, 250)
  expect drawn.size == count and drawn == seatings_that_work(won)
}

test "par at dinner 1 stays 1, and at dinner 2 it stays 2, whoever comes" {
  set_time_limit(120s)
  number = each(1, 2)
  expect seatings_drawn(Occasion.in_season(number).dinner(), 250).all((_, par) => par == number)
}

test "at dinner 5, Dame Aria brings par down to 1 only from just before the Farmer" {
  set_time_limit(120s)
  pars = seatings_drawn(Occasion.in_season(5).dinner(), 250)
  for (newcomer, expected) in [(Guest.soprano, [2, 2, 1, 2]), (:sailor, [2, 2, 2, 2])] {
    for seat, par in expected {
      var company: List<Guest> = [:chef, :colonel, :farmer]
      company.insert(seat, newcomer)
      expect pars.get(company) == par
    }
  }
}

// A private dinner has limits, such as on its message's length, that the others weren't made for.
test "one more guest at any of the game's own dinners makes a table that an address can lay" {
  set_time_limit(300s)
  var rng = random.new(1)
  occasions = List.filled_by(11, i => Occasion.in_season(i + 1))
    + List.filled_by(999, i => Occasion.pot_luck(i + 1))
  for occasion in occasions {
    laid = turn_up(occasion.dinner(), edit rng).laid
    expect PrivateDinner(laid.plan()) == laid
  }
}

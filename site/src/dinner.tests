import random
import ./hearing { Whisper }
import ./model
import ./phrase { beat_count, parse, spell }
import ./pot_luck
import ./season

test "there's no dinner for a target that's out of reach" {
  party = Party { opening: parse("take my coat"), guests: [:sailor] }
  expect Dinner.aiming_at(party, parse("take my goat")) is none
}

fn fewest_by_trying_all(dinner: Dinner) -> Int? {
  var counts = List<Int>()
  for (message, coughs) in model.endings(spell(dinner.party.opening), dinner.party.guests) {
    if message == spell(dinner.target) { counts.push(coughs) }
  }

  counts.min()
}

test "par agrees with trying every cough at each of the season's tables" {
  set_time_limit(120s)
  dinner = season.invitations[each(0..12)].dinner()
  expect fewest_by_trying_all(dinner) == dinner.par()
}

test "par agrees with trying every cough at pot luck tables" {
  set_time_limit(120s)
  dinner = pot_luck.dinner(37 * each(1..=27))
  expect fewest_by_trying_all(dinner) == dinner.par()
}

test "a short card is made up with favorites, in their order" {
  dinner = season.invitations[1].dinner()
  expect spell(dinner.cards()[0]) == "boat sail mast ship port sea hold"
}

test "a guest's card is enough to tell what they'll say" {
  try_cards(season.invitations[each(0..12)].dinner(), 60)
}

test "the cards are enough at every pot luck table too" {
  set_time_limit(300s)
  for number in 1..=pot_luck.table_count { try_cards(pot_luck.dinner(number), 10, seed: number) }
}

// Coughs at random, and has each guest go by their card as well as by their whole list.
fn try_cards(dinner: Dinner, rounds: Int, seed: Int = 7) {
  (party, cards) = (dinner.party, dinner.cards())
  expect cards.all(words => words.size >= 7)
  var rng = random.new(seed)
  for _ in 0..rounds {
    var said = party.opening
    for seat, guest in party.guests {
      pace = party.pace_to(seat)
      whisper = Whisper { said, pace, cough: rng.below(beat_count(said, pace)) }
      said = whisper.retold_by(guest.interests())
      expect whisper.retold_by(cards[seat]) == said
    }
  }
}

import codec
import random
import sha256
import ./hearing { Whisper }
import ./model
import ./phrase { beat_count, parse, spell }
import ./pot_luck
import ./round { Round }
import ./season

test "there's no dinner for a target that's out of reach" {
  party = Party { opening: parse("take my coat"), guests: [:sailor] }
  expect Dinner.aiming_at(party, parse("take my goat")) is none
}

fn fewest_by_trying_all(dinner: Dinner) -> Int? {
  var counts = List<Int>()
  for (message, coughs) in model.endings(spell(dinner.party.opening), dinner.party.guests) {
    if message == spell(dinner.target) { counts.push(coughs) }
  }

  counts.min()
}

test "par agrees with trying every cough at each of the season's tables" {
  set_time_limit(120s)
  dinner = season.invitations[each(0..12)].dinner()
  expect fewest_by_trying_all(dinner) == dinner.par()
}

test "par agrees with trying every cough at pot luck tables" {
  set_time_limit(120s)
  dinner = pot_luck.dinner(37 * each(1..=27))
  expect fewest_by_trying_all(dinner) == dinner.par()
}

test "a short card is made up with favorites, in their order" {
  dinner = season.invitations[1].dinner()
  expect spell(dinner.cards()[0]) == "boat sail mast ship port sea hold"
}

test "a guest's card is enough to tell what they'll say" {
  try_cards(season.invitations[each(0..12)].dinner(), 60)
}

test "the cards are enough at every pot luck table too" {
  set_time_limit(300s)
  for number in 1..=pot_luck.table_count { try_cards(pot_luck.dinner(number), 10, seed: number) }
}

// Coughs at random, and has each guest go by their card as well as by their whole list.
fn try_cards(dinner: Dinner, rounds: Int, seed: Int = 7) {
  (party, cards) = (dinner.party, dinner.cards())
  expect cards.all(words => words.size >= 7)
  var rng = random.new(seed)
  for _ in 0..rounds {
    var said = party.opening
    for seat, guest in party.guests {
      pace = party.pace_to(seat)
      whisper = Whisper { said, pace, cough: rng.below(beat_count(said, pace)) }
      said = whisper.retold_by(guest.interests())
      expect whisper.retold_by(cards[seat]) == said
    }
  }
}

// The cards, the chain that's revealed, and the hint at each turn of a round with stray coughs.
fn describe(dinner: Dinner) -> Text {
  var lines = dinner.cards().map(words => spell(words))
  lines.push(dinner.solution.map(cough => "{cough else -1}").join(" "))
  var round = Round(copy dinner)
  for seat in 0..dinner.party.guests.size {
    lines.push(match round.hint() {
      :cough_on(beat) => "cough on {beat}"
      :let_pass => "let pass"
      :go_back(earlier) => "back to {earlier}"
    })

    _ = round.cough_on(5 + 2 * seat)
    round.pass_on()
  }

  lines.join("\n")
}

// Several chains can be equally short, so a change to the search could pick another and stay right.
test "the season and pot luck have the cards, chains and hints that they always had" {
  set_time_limit(120s)
  dinners = season.invitations.map(invitation => invitation.dinner())
    + List.filled_by(111, i => pot_luck.dinner(9 * (i + 1)))
  expect codec.hex(sha256.sha256(dinners.map(describe).join("\n")))
    == "690dde7190d57ed945f0854f7761db53aa0a98bf7be804cc7cb3109965e969df"
}

// One more guest turns up at a dinner, and squeezes in.
import random { Rng }
import ./dinner { Dinner }
import ./guests { Guest }
import ./party { Party }
import ./private_dinner { PrivateDinner, are_all_different, most_guests }

pub data Arrival { newcomer: Guest, seat: Int, laid: PrivateDinner }

pub fn has_room(party: Party) -> Bool {
  claim result == (party.guests.size < 6)

  party.guests.size < most_guests
}

// A newcomer sets the pace at which the next guest hears, which can put the target out of reach. So
// the seats are tried in a random order until one has a chain. That takes six searches at most.
pub fn turn_up(won: Dinner, edit rng: Rng) -> Arrival {
  require has_room(won.party) and are_all_different(won.party.guests)
  require won.target != won.party.opening

  claim result.laid.dinner.party.opening == won.party.opening
  claim result.laid.dinner.target == won.target

  // The same guests sit in the same order, with exactly one who wasn't there before.
  spec before = won.party.guests
  claim not before.has(result.newcomer) and 0 <= result.seat <= before.size
  claim result.laid.dinner.party.guests
    == before[..result.seat] + [result.newcomer] + before[result.seat..]

  // Nobody is handed a table that can't be won.
  claim result.laid.dinner.party.can_deliver([], won.target)

  absent = Guest.all.filter(guest => not won.party.guests.has(guest))
  newcomer = rng.choice(absent) else panic("five guests leave six to come")

  var seats = List.filled_by(won.party.guests.size + 1, seat => seat)
  rng.shuffle(edit seats)
  for tried, seat in seats {
    invariant not seats[..tried].has(before.size)

    var party = copy won.party
    party.guests.insert(seat, newcomer)
    if seat == won.party.guests.size {
      proof last_seat_spoils_nothing(won, party)
    }

    dinner = Dinner.aiming_at(party, won.target) else continue
    return Arrival { newcomer, seat, laid: PrivateDinner.of(dinner) }
  }

  // The loop always returns, so whoever comes gets a seat.
  prove false
  panic("the last seat always keeps the target in reach")
}

// The old chain still works, if the whisper to a newcomer at the end is let pass.
proof fn last_seat_spoils_nothing(won: Dinner, party: Party) {
  spec last = won.party.guests.size

  require party.opening == won.party.opening
  require party.guests.size == last + 1 and party.guests[..last] == won.party.guests

  claim party.can_deliver([], won.target)

  later_guests_change_nothing(won.party, party, won.solution)
  prove party.delivers(won.solution + [none], won.target)
}

proof fn later_guests_change_nothing(party: Party, larger: Party, coughs: [Int?]) {
  require coughs.size <= party.guests.size <= larger.guests.size
  require larger.opening == party.opening and larger.guests[..party.guests.size] == party.guests

  claim larger.relayed(coughs) == party.relayed(coughs)

  if coughs.size > 0 {
    later_guests_change_nothing(party, larger, coughs[..coughs.size - 1])
  }
}

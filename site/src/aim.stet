// What a search is looking for, and which messages it can give up on.
import ./drift { Needs }
import ./party { Party }

// `needs` has an item for each word, and each of those has one for each seat.
pub type Aim { party: Party, needs: List<List<Needs>> }

pub fn Aim.new(take party: Party, target: [Text]) -> Aim {
  require target.size == party.opening.size

  hopeless = changes_left(party, 0) + 1
  needs = List.filled_by(target.size, word => drift.needs(party, word, target[word], hopeless))
  Aim { party, needs }
}

// The most changes of a word that coughs can bring about from `seat` on. One cough can only reach
// two words if it blots three places, since there's a gap between them.
fn changes_left(party: Party, seat: Int) -> Size {
  require 0 <= seat <= party.guests.size

  if seat == party.guests.size { return 0 }
  changes_left(party, seat + 1) + if party.pace_to(seat) == 3 { 2 } else { 1 }
}

// This is false if the message that reaches `seat` needs more changes than there's time for.
pub fn Aim.is_hopeful(self, seat: Int, message: [Text]) -> Bool {
  require 0 <= seat <= @party.guests.size and message.size == @needs.size

  var needed = 0
  for word, form in message { needed += drift.need(@needs[word][seat], form) }
  needed <= changes_left(@party, seat)
}

// What a search is looking for, and which messages it can give up on or treat as one.
import ./drift { Needs }
import ./party { Party }
import ./phrase { Phrase }

// A word has to get back as the one that's `wanted`. The search finds all that a `watched` one can
// get back as, and doesn't follow one that's `ignored`.
pub type Wish = wanted(Text) | watched | ignored

// `wishes` and `needs` have an item for each word, and a word's needs have one for each seat.
pub type Aim { pub readonly party: Party, pub readonly wishes: List<Wish>, needs: List<List<Needs>> }

pub fn Aim.new(take party: Party, take wishes: List<Wish>) -> Aim {
  require wishes.size == party.opening.size

  hopeless = changes_left(party, 0) + 1
  needs = List.filled_by(wishes.size, word => match wishes[word] {
    :wanted(wanted) => drift.needs(party, word, wanted, hopeless)
    :watched | :ignored => List.filled(party.guests.size + 1, Needs())
  })

  Aim { party, wishes, needs }
}

// The most changes of a word that coughs can bring about from `seat` on. One cough can only reach
// two words if it blots three places, since there's a gap between them.
fn changes_left(party: Party, seat: Int) -> Size {
  require 0 <= seat <= party.guests.size

  if seat == party.guests.size { return 0 }
  changes_left(party, seat + 1) + if party.pace_to(seat) == 3 { 2 } else { 1 }
}

// This is false if the message that reaches `seat` needs more changes than there's time for.
pub fn Aim.is_hopeful(self, seat: Int, message: [Text]) -> Bool {
  require 0 <= seat <= @party.guests.size and message.size == @wishes.size

  var needed = 0
  for word, form in message { needed += drift.need(@needs[word][seat], form) }
  needed <= changes_left(@party, seat)
}

// The message with each ignored word put back as the host said it.
pub fn Aim.focus(self, message: [Text]) -> Phrase {
  require message.size == @wishes.size

  List.filled_by(message.size, word => {
    if @wishes[word] == :ignored { @party.opening[word] } else { message[word] }
  })
}

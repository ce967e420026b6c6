// What a search is looking for, and which messages it can give up on or treat as one.
import ./drift { Needs }
import ./party { Coughs, Party }
import ./phrase { Phrase }
import ./rulebook

part proofs/aim

// A word has to get back as the one that's `wanted`. The search finds all that a `watched` one can
// get back as, and doesn't follow one that's `ignored`.
pub type Wish = wanted(Text) | watched | ignored

pub spec fn Wish.allows(self, form: Text) -> Bool {
  if self is :wanted(wanted) { form == wanted } else { true }
}

// `wishes` and `needs` have an item for each word, and a word's needs have one for each seat.
pub type Aim {
  pub readonly party: Party,
  pub readonly wishes: List<Wish>,
  needs: List<List<Needs>>,
}
  claim @wishes.size == @party.opening.size and @needs.size == @wishes.size
  claim every word, by_seat in @needs { are_needs_for(by_seat, @party, word, @wishes[word]) }

pub fn Aim.new(take party: Party, take wishes: List<Wish>) -> Aim {
  require wishes.size == party.opening.size

  claim identical(result.party, party) and result.wishes == wishes

  needs = List.filled_by(wishes.size, word => needs_for(party, word, wishes[word]))
  Aim { party, wishes, needs }
}

fn needs_for(party: Party, word: Int, wish: Wish) -> List<Needs> {
  require 0 <= word < party.opening.size

  claim are_needs_for(result, party, word, wish)

  match wish {
    :wanted(wanted) => drift.needs(party, word, wanted, changes_left(party, 0) + 1)
    :watched | :ignored => List.filled(party.guests.size + 1, Needs())
  }
}

// Whether `coughs` has a turn for every guest, and brings back each word that's wanted.
pub spec fn Aim.is_met_by(self, coughs: [Int?]) -> Bool {
  coughs.size == @party.guests.size
    and every word, wish in @wishes { wish.allows(@party.relayed(coughs)[word]) }
}

// The most changes of a word that coughs can bring about from `seat` on. One cough can only reach
// two words if it blots three places, since there's a gap between them.
fn changes_left(party: Party, seat: Int) -> Size {
  require 0 <= seat <= party.guests.size

  claim result == most_changes(party, seat)

  if seat == party.guests.size { return 0 }
  changes_left(party, seat + 1) + if party.pace_to(seat) == 3 { 2 } else { 1 }
}

// This is false if the message that reaches `seat` needs more changes than there's time for.
pub fn Aim.is_hopeful(self, seat: Int, message: [Text]) -> Bool {
  require 0 <= seat <= @party.guests.size and message.size == @wishes.size

  claim result == @has_hope(seat, message)

  var needed = 0
  for word, form in message {
    invariant needed == @needed_by(seat, message, word)

    needed += drift.need(@needs[word][seat], form)
  }

  needed <= changes_left(@party, seat)
}

// The message with each ignored word put back as the host said it.
pub fn Aim.focus(self, message: [Text]) -> Phrase {
  require message.size == @wishes.size

  claim result == @focused(message)

  List.filled_by(message.size, word => {
    if @wishes[word] == :ignored { @party.opening[word] } else { message[word] }
  })
}

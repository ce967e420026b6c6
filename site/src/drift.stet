// How one word can drift on its way round the table.
//
// What becomes of a word depends on the coughs, and not on the words beside it. So each can be
// followed alone, as if it were the whole message. That's far quicker than following them all at
// once, since a word has tens of forms where a long message has a hundred thousand.
import ./party { Coughs, Party }
import ./routes

// What the guest in `seat` passes on, if just this word is whispered to them.
pub spec fn taken_alone(party: Party, seat: Int, form: Text, cough: Int?) -> Text {
  require 0 <= seat < party.guests.size

  party.retold_at(seat, [form], cough)[0]
}

// The other words that one cough can make the guest in `seat` take `form` for.
fn slips(party: Party, seat: Int, form: Text) -> List<Text> {
  require 0 <= seat < party.guests.size

  claim every cough: Int? {
    taken_alone(party, seat, form, cough) == form
      or result.has(taken_alone(party, seat, form, cough))
  }

  routes.mishearings(party, seat, [form]).keys().map(retold => retold[0])
}

// The forms in which a word of the message can reach each seat, with the host's last.
pub fn forms(party: Party, word: Int) -> List<Set<Text>> {
  require 0 <= word < party.opening.size

  claim result.size == party.guests.size + 1
  claim every coughs: Coughs {
    if coughs.size < result.size { result[coughs.size].has(party.relayed(coughs)[word]) }
  }

  var by_seat: List<Set<Text>> = [Set.of([party.opening[word]])]
  for seat in 0..party.guests.size {
    var next = by_seat[seat]
    for form in by_seat[seat] {
      for slip in slips(party, seat, form) { next.add(slip) }
    }

    by_seat.push(next)
  }

  by_seat
}

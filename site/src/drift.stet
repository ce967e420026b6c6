// How one word can drift on its way round the table.
//
// What becomes of a word depends on the coughs, and not on the words beside it. So each can be
// followed alone, as if it were the whole message. That's far quicker than following them all at
// once, since a word has tens of forms where a long message has a hundred thousand.
import ./party { Coughs, Party }
import ./routes

// What the guest in `seat` passes on, if just this word is whispered to them.
pub spec fn taken_alone(party: Party, seat: Int, form: Text, cough: Int?) -> Text {
  require 0 <= seat < party.guests.size

  party.retold_at(seat, [form], cough)[0]
}

// The other words that one cough can make the guest in `seat` take `form` for.
pub fn slips(party: Party, seat: Int, form: Text) -> List<Text> {
  require 0 <= seat < party.guests.size

  claim every cough: Int? {
    taken_alone(party, seat, form, cough) == form
      or result.has(taken_alone(party, seat, form, cough))
  }

  routes.mishearings(party, seat, [form]).keys().map(retold => retold[0])
}

// The forms in which a word of the message can reach each seat, with the host's last.
pub fn forms(party: Party, word: Int) -> List<Set<Text>> {
  require 0 <= word < party.opening.size

  claim result.size == party.guests.size + 1
  claim every coughs: Coughs {
    if coughs.size < result.size { result[coughs.size].has(party.relayed(coughs)[word]) }
  }

  var by_seat: List<Set<Text>> = [Set.of([party.opening[word]])]
  for seat in 0..party.guests.size {
    var next = by_seat[seat]
    for form in by_seat[seat] {
      for slip in slips(party, seat, form) { next.add(slip) }
    }

    by_seat.push(next)
  }

  by_seat
}

// For some forms of a word at one seat, how many more changes each needs to end up as wanted.
pub type Needs = Map<Text, Size>

// A form that isn't listed may need no change at all.
pub fn need(needs: Needs, form: Text) -> Size { needs.get(form) else 0 }

// What a word's forms need at each seat, with the host's last. One that can never become `wanted`
// needs at least `hopeless`.
pub fn needs(party: Party, word: Int, wanted: Text, hopeless: Size) -> List<Needs> {
  require 0 <= word < party.opening.size

  reached = forms(party, word)
  last = party.guests.size
  var by_seat = List.filled(last + 1, Needs())
  for form in reached[last] {
    if form != wanted { by_seat[last][form] = hopeless }
  }

  for seat in reverse 0..last {
    by_seat[seat] = needs_before(party, seat, reached[seat], by_seat[seat + 1])
  }

  by_seat
}

fn needs_before(party: Party, seat: Int, reached: Set<Text>, later: Needs) -> Needs {
  require 0 <= seat < party.guests.size

  var found = Needs()
  for form in reached {
    var fewest = need(later, form)
    for slip in slips(party, seat, form) { fewest = min(fewest, 1 + need(later, slip)) }
    found[form] = fewest
  }

  found
}

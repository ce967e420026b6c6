// How one word can drift on its way round the table.
//
// What becomes of a word depends on the coughs, and not on the words beside it. So each can be
// followed alone, as if it were the whole message. That's far quicker than following them all at
// once, since a word has tens of forms where a long message has a hundred thousand.
import ./party { Coughs, Party }
import ./routes
import ./rulebook

part proofs/drift

// What the guest in `seat` passes on, if just this word is whispered to them.
pub spec fn taken_alone(party: Party, seat: Int, form: Text, cough: Int?) -> Text {
  require 0 <= seat < party.guests.size

  party.retold_at(seat, [form], cough)[0]
}

// The other words that one cough can make the guest in `seat` take `form` for.
fn slips(party: Party, seat: Int, form: Text) -> List<Text> {
  require 0 <= seat < party.guests.size

  claim every cough: Int? {
    taken_alone(party, seat, form, cough) == form
      or result.has(taken_alone(party, seat, form, cough))
  }

  misheard = routes.mishearings(party, seat, [form])
  found = misheard.keys().map(retold => retold[0])
  prove every retold, _ in misheard { found.has(retold[0]) }
  found
}

// The forms in which a word of the message can reach each seat, with the host's last.
pub fn forms(party: Party, word: Int) -> List<Set<Text>> {
  require 0 <= word < party.opening.size

  claim result.size == party.guests.size + 1
  claim every seat, reached in result { has_each_form(reached, party, word, seat) }

  var by_seat: List<Set<Text>> = [Set.of([party.opening[word]])]
  for seat in 0..party.guests.size {
    next = forms_past(party, seat, by_seat[seat])
    proof no_form_is_missed(next, by_seat[seat], party, word, seat)
    by_seat.push(next)
  }

  by_seat
}

fn forms_past(party: Party, seat: Int, reached: Set<Text>) -> Set<Text> {
  require 0 <= seat < party.guests.size

  claim every form in reached { has_each_slip(result, party, seat, form) }

  var next = copy reached
  for form in reached {
    invariant every kept in reached {
      next.has(kept) and (_rest.has(kept) or has_each_slip(next, party, seat, kept))
    }

    spec before = next
    found = slips(party, seat, form)
    for i, slip in found {
      invariant every kept in before { next.has(kept) }
      invariant every earlier in 0..i { next.has(found[earlier]) }

      next.add(slip)
    }
  }

  next
}

// For some forms of a word at one seat, how many more changes each needs to end up as wanted.
pub type Needs = Map<Text, Size>

// A form that isn't listed may need no change at all.
pub fn need(needs: Needs, form: Text) -> Size {
  claim result == need_of(needs, form)

  needs.get(form) else 0
}

// What a word's forms need at each seat, with the host's last. One that can never become `wanted`
// needs at least `hopeless`.
pub fn needs(party: Party, word: Int, wanted: Text, hopeless: Size) -> List<Needs> {
  require 0 <= word < party.opening.size

  claim result.size == party.guests.size + 1
  claim every seat in 0..party.guests.size {
    is_steady(result[seat], result[seat + 1], party, seat)
  }

  claim every coughs: Coughs {
    if coughs.size == party.guests.size {
      form = party.relayed(coughs)[word]
      need_of(result[coughs.size], form) == if form == wanted { 0 } else { hopeless }
    }
  }

  reached = forms(party, word)
  last = party.guests.size
  var by_seat = List.filled(last + 1, Needs())
  by_seat[last] =
    Map.of(reached[last].keys(), form => (form, if form == wanted { 0 } else { hopeless }))
  spec at_host = by_seat[last]
  for seat in reverse 0..last {
    invariant by_seat.size == last + 1 and identical(by_seat[last], at_host)
    invariant every later in seat..last {
      is_steady(by_seat[later], by_seat[later + 1], party, later)
    }

    by_seat[seat] = needs_before(party, seat, reached[seat], by_seat[seat + 1])
  }

  by_seat
}

fn needs_before(party: Party, seat: Int, reached: Set<Text>, later: Needs) -> Needs {
  require 0 <= seat < party.guests.size

  claim is_steady(result, later, party, seat)

  var found = Needs()
  for form in reached {
    invariant is_steady(found, later, party, seat)

    var fewest = need(later, form)
    taken = slips(party, seat, form)
    for i, slip in taken {
      invariant fewest <= need_of(later, form)
      invariant every earlier in 0..i { fewest <= 1 + need_of(later, taken[earlier]) }

      fewest = min(fewest, 1 + need(later, slip))
    }

    found[form] = fewest
  }

  found
}

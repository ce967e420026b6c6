// Why a word can be followed alone.
part of drift

// The beat on which the same cough would come, if this word were the whole message. One that comes
// before the word has begun is as good as none.
pub spec fn shifted(said: [Text], word: Int, cough: Int?) -> Int? {
  require 0 <= word < said.size

  start = rulebook.place_of(said, word, 0)
  if cough is some(beat) and beat >= start { some(beat - start) } else { none }
}

pub proof fn hole_is_the_same_alone(said: [Text], word: Int, pace: Int, cough: Int?) {
  require 0 <= word < said.size

  spec alone = shifted(said, word, cough)
  claim rulebook.has_hole(said, word, pace, cough)
    == rulebook.has_hole([said[word]], 0, pace, alone)
  claim every guess: Text {
    rulebook.fits(guess, said, word, pace, cough)
      == rulebook.fits(guess, [said[word]], 0, pace, alone)
  }
}

pub proof fn word_is_taken_alone(party: Party, seat: Int, said: [Text], word: Int, cough: Int?) {
  require 0 <= seat < party.guests.size and 0 <= word < said.size

  claim party.retold_at(seat, said, cough)[word]
    == taken_alone(party, seat, said[word], shifted(said, word, cough))

  hole_is_the_same_alone(said, word, rulebook.pace_to(party.guests, seat), cough)
}

// Two messages whose words are as long have their letters in the air on the same beats.
pub spec fn is_same_shape(a: [Text], b: [Text]) -> Bool {
  a.size == b.size and every word in 0..a.size { a[word].size == b[word].size }
}

pub proof fn shape_is_kept(party: Party, coughs: [Int?]) {
  require coughs.size <= party.guests.size

  claim is_same_shape(party.relayed(coughs), party.opening)

  if coughs.size > 0 { shape_is_kept(party, coughs[..coughs.size - 1]) }
}

pub proof fn other_words_dont_matter(
  party: Party,
  seat: Int,
  a: [Text],
  b: [Text],
  word: Int,
  cough: Int?,
) {
  require 0 <= seat < party.guests.size and is_same_shape(a, b)
  require 0 <= word < a.size and a[word] == b[word]

  claim party.retold_at(seat, a, cough)[word] == party.retold_at(seat, b, cough)[word]

  word_is_taken_alone(party, seat, a, word, cough)
  word_is_taken_alone(party, seat, b, word, cough)
}

// However the player coughs, the word reaches `seat` in one of the forms that are `reached`.
pub spec fn has_each_form(reached: Set<Text>, party: Party, word: Int, seat: Int) -> Bool {
  require 0 <= word < party.opening.size and seat <= party.guests.size

  every coughs: Coughs {
    if coughs.size == seat { reached.has(party.relayed(coughs)[word]) }
  }
}

spec fn has_each_slip(next: Set<Text>, party: Party, seat: Int, form: Text) -> Bool {
  require 0 <= seat < party.guests.size

  every cough: Int? { next.has(taken_alone(party, seat, form, cough)) }
}

proof fn no_form_is_missed(
  next: Set<Text>,
  reached: Set<Text>,
  party: Party,
  word: Int,
  seat: Int,
) {
  require 0 <= word < party.opening.size and 0 <= seat < party.guests.size
  require has_each_form(reached, party, word, seat)
  require every form in reached { has_each_slip(next, party, seat, form) }

  claim has_each_form(next, party, word, seat + 1)

  prove every coughs: Coughs {
    if coughs.size == seat + 1 { next.has(party.relayed(coughs)[word]) }
  } by {
    said = party.relayed(coughs[..seat])
    prove reached.has(said[word])
    prove party.relayed(coughs) == party.retold_at(seat, said, coughs[seat])
    word_is_taken_alone(party, seat, said, word, coughs[seat])
  }
}

pub spec fn need_of(needs: Needs, form: Text) -> Int { needs.get(form) else 0 }

// Passing the guest in `seat` takes one at most off what a form needs, and only by changing it.
pub spec fn is_steady(before: Needs, later: Needs, party: Party, seat: Int) -> Bool {
  require 0 <= seat < party.guests.size

  every form, needed in before {
    every cough: Int? {
      taken = taken_alone(party, seat, form, cough)
      needed <= need_of(later, taken) + Int(taken != form)
    }
  }
}

// Why following each word alone finds every hole that a guest can hear.
part of in_play

// Whether `holed` has a hole for each guess that fits the one that this cough makes in a word.
spec fn has_hole_of(
  holed: Set<hearing.Heard>,
  said: [Text],
  word: Int,
  pace: Int,
  beat: Int,
) -> Bool {
  require 0 <= word < said.size

  not rulebook.has_hole(said, word, pace, beat) or any heard in holed {
    every guess: Text {
      hearing.matches(guess, heard) == rulebook.fits(guess, said, word, pace, beat)
    }
  }
}

proof fn holes_are_all_found(holed: Set<hearing.Heard>, forms: [Text], party: Party, seat: Int) {
  require 0 <= seat < party.guests.size
  require every coughs: Coughs {
    if coughs.size == seat {
      every word in 0..party.opening.size { forms.has(party.relayed(coughs)[word]) }
    }
  }

  spec pace = rulebook.pace_to(party.guests, seat)

  require every form in forms {
    every beat: Int { has_hole_of(holed, [form], 0, pace, beat) }
  }

  claim every guess: Text {
    if party.is_in_play(seat, guess) {
      any heard in holed { hearing.matches(guess, heard) }
    }
  }

  prove every coughs: Coughs {
    every beat: Int {
      every word in 0..party.opening.size {
        if coughs.size == seat { has_hole_of(holed, party.relayed(coughs), word, pace, beat) }
      }
    }
  } by {
    said = party.relayed(coughs)
    drift.hole_is_the_same_alone(said, word, pace, beat)
    if drift.shifted(said, word, beat) is some(alone) {
      prove has_hole_of(holed, [said[word]], 0, pace, alone)
    }
  }
}

// What the search knows at each seat, and why that still holds at the next.
part of routes

// Each message in `reach` gets to `seat` by its coughs, which go on from the turns that are `done`.
spec fn is_sound(reach: Reach, party: Party, done: [Int?], seat: Int) -> Bool {
  require seat <= party.guests.size

  every message, coughs in reach {
    coughs.size == seat and rulebook.goes_on_from(coughs, done) and party.relayed(coughs) == message
  }
}

// However the player goes on from `done` to `seat`, `reach` has their message in as few coughs.
spec fn is_complete(reach: Reach, party: Party, done: [Int?], seat: Int) -> Bool {
  require seat <= party.guests.size

  every coughs: Coughs {
    if coughs.size == seat and rulebook.goes_on_from(coughs, done) {
      has_within(reach, party.relayed(coughs), rulebook.cough_count(coughs))
    }
  }
}

// Whether `reach` has a way to `message` that takes at most this many coughs.
spec fn has_within(reach: Reach, message: [Text], most: Int) -> Bool {
  any known, coughs in reach { known == message and rulebook.cough_count(coughs) <= most }
}

spec fn is_no_worse(reach: Reach, before: Reach) -> Bool {
  every message, coughs in before { has_within(reach, message, rulebook.cough_count(coughs)) }
}

// Each message in `next` is one turn on from one in `reach`.
spec fn comes_from(next: Reach, reach: Reach, party: Party, seat: Int) -> Bool {
  require 0 <= seat < party.guests.size

  every message, coughs in next {
    coughs.last() is some(cough) and any said, earlier in reach {
      coughs == earlier + [cough] and message == party.retold_at(seat, said, cough)
    }
  }
}

// Whether `next` has all that one turn can make of `said`, which took `spent` coughs.
spec fn has_each_turn(next: Reach, party: Party, seat: Int, said: [Text], spent: Int) -> Bool {
  require 0 <= seat < party.guests.size

  every cough: Int? {
    has_within(next, party.retold_at(seat, said, cough), spent + Int(cough is not none))
  }
}

proof fn stays_complete(next: Reach, reach: Reach, party: Party, done: [Int?], seat: Int) {
  require done.size <= seat < party.guests.size and is_complete(reach, party, done, seat)
  require every said, coughs in reach {
    has_each_turn(next, party, seat, said, rulebook.cough_count(coughs))
  }

  claim is_complete(next, party, done, seat + 1)

  // A chain is a shorter one, which `reach` has matched, and then one more turn.
  prove every coughs: Coughs {
    if coughs.size == seat + 1 and rulebook.goes_on_from(coughs, done) {
      has_within(next, party.relayed(coughs), rulebook.cough_count(coughs))
    }
  } by {
    prove rulebook.goes_on_from(coughs[..seat], done)
    prove has_within(reach, party.relayed(coughs[..seat]), rulebook.cough_count(coughs[..seat]))
    prove rulebook.cough_count(coughs)
      == rulebook.cough_count(coughs[..seat]) + Int(coughs[seat] is not none)
    prove party.relayed(coughs)
      == party.retold_at(seat, party.relayed(coughs[..seat]), coughs[seat])
  }
}

// Whether `holed` has a hole for each guess that fits the one that this cough makes in a word.
spec fn has_hole_of(
  holed: Set<hearing.Heard>,
  said: [Text],
  word: Int,
  pace: Int,
  beat: Int,
) -> Bool {
  require 0 <= word < said.size

  not rulebook.has_hole(said, word, pace, beat) or any heard in holed {
    every guess: Text {
      hearing.matches(guess, heard) == rulebook.fits(guess, said, word, pace, beat)
    }
  }
}

// A message's way round the table: from the host, through each guest, and back to the host.
import ./guests { Guest }
import ./hearing { Whisper }
import ./phrase { Pace, Phrase, start_of }
import ./rulebook

const host_pace: Pace = 1

// The beat of the cough that each guest has to listen through, in their order at the table. There's
// only room here for one cough a guest.
pub type Coughs = List<Int?>

pub data Party { opening: Phrase, guests: List<Guest> }

// The pace of the whisper that reaches a seat. The seat after the last guest's is the host's.
pub fn Party.pace_to(self, seat: Int) -> Pace {
  require 0 <= seat <= @guests.size

  claim result == rulebook.pace_to(@guests, seat)

  if seat == 0 { host_pace } else { @guests[seat - 1].pace }
}

// The message as it stands once it has passed one guest for each item of `coughs`.
pub fn Party.relay(self, coughs: [Int?]) -> Phrase {
  require coughs.size <= @guests.size

  // Each guest uses their own list, on what the one before said, at that speaker's pace.
  claim result == rulebook.relayed(@opening, @guests, coughs)
  claim result.size == @opening.size
  claim every w, word in @opening { result[w].size == word.size }

  if coughs.is_empty() { return copy @opening }
  seat = coughs.size - 1
  whisper = Whisper { said: @relay(coughs[..seat]), pace: @pace_to(seat), cough: coughs[seat] }
  whisper.retold_by(@guests[seat].interests())
}

// What the rulebook says that the guest in `seat` passes on, if `said` is whispered to them.
pub spec fn Party.retold_at(self, seat: Int, said: [Text], cough: Int?) -> [Text] {
  require 0 <= seat < @guests.size

  rulebook.retold(@guests[seat].interests(), said, rulebook.pace_to(@guests, seat), cough)
}

// What the rulebook says that the message is, once it has passed one guest for each of `coughs`.
pub spec fn Party.relayed(self, coughs: [Int?]) -> [Text] {
  require coughs.size <= @guests.size

  rulebook.relayed(@opening, @guests, coughs)
}

// Whether `coughs` has a turn for every guest, and brings `target` back to the host.
pub spec fn Party.delivers(self, coughs: [Int?], target: [Text]) -> Bool {
  coughs.size == @guests.size and @relayed(coughs) == target
}

// Whether any chain of coughs goes on from the turns that are `done` to deliver `target`.
pub spec fn Party.can_deliver(self, done: [Int?], target: [Text]) -> Bool {
  any route: Coughs {
    rulebook.goes_on_from(route, done) and @delivers(route, target)
  }
}

// Whether `route` is such a chain, and no other takes fewer coughs.
pub spec fn Party.is_shortest(self, route: [Int?], done: [Int?], target: [Text]) -> Bool {
  rulebook.goes_on_from(route, done) and @delivers(route, target) and every other: Coughs {
    if rulebook.goes_on_from(other, done) and @delivers(other, target) {
      rulebook.cough_count(route) <= rulebook.cough_count(other)
    }
  }
}

// Whether some way of coughing gives the guest in `seat` a hole that `guess` fits.
pub spec fn Party.is_in_play(self, seat: Int, guess: Text) -> Bool {
  require 0 <= seat < @guests.size

  any done: Coughs {
    done.size == seat and any beat: Int {
      rulebook.fits_a_hole(guess, @relayed(done), rulebook.pace_to(@guests, seat), beat)
    }
  }
}

spec fn Party.is_caught(self, coughs: [Int?], seat: Int, word: Int, letter: Int) -> Bool {
  require 0 <= seat < coughs.size <= @guests.size

  coughs[seat] is some(beat)
    and 0 <= beat - (start_of(@relay(coughs[..seat]), word) + letter) < @pace_to(seat)
}

// A letter that no cough caught in flight gets all the way round as the host said it.
pub proof fn clear_letters_survive(party: Party, coughs: [Int?], word: Int, letter: Int) {
  require coughs.size <= party.guests.size
  require 0 <= word < party.opening.size and 0 <= letter < party.opening[word].size
  require every seat in 0..coughs.size { not party.is_caught(coughs, seat, word, letter) }

  claim party.relay(coughs)[word][letter] == party.opening[word][letter]

  if coughs.size > 0 {
    clear_letters_survive(party, coughs[..coughs.size - 1], word, letter)
  }
}

// No guest puts in a word that isn't on their own list, or changes one without a cough.
pub proof fn new_words_are_the_guests_own(party: Party, coughs: [Int?], word: Int) {
  require 0 < coughs.size <= party.guests.size and 0 <= word < party.opening.size

  spec seat = coughs.size - 1
  claim if party.relay(coughs)[word] != party.relay(coughs[..seat])[word] {
    coughs[seat] is not none and party.guests[seat].interests().has(party.relay(coughs)[word])
  }
}

// A message's way round the table: from the host, through each guest, and back to the host.
import ./guests { Guest }
import ./hearing { Whisper }
import ./phrase { Pace, Phrase, start_of }

const host_pace: Pace = 1

// The beat of the cough that each guest has to listen through, in their order at the table. There's
// only room here for one cough a guest.
pub type Coughs = List<Int?>

pub data Party { opening: Phrase, guests: List<Guest> }

// The pace of the whisper that reaches a seat. The seat after the last guest's is the host's.
pub fn Party.pace_to(self, seat: Int) -> Pace {
  require 0 <= seat <= @guests.size

  if seat == 0 { host_pace } else { @guests[seat - 1].pace }
}

// The message as it stands once it has passed one guest for each item of `coughs`.
pub fn Party.relay(self, coughs: [Int?]) -> Phrase {
  require coughs.size <= @guests.size

  claim result.size == @opening.size
  claim every w, word in @opening { result[w].size == word.size }

  if coughs.is_empty() { return copy @opening }
  seat = coughs.size - 1
  whisper = Whisper { said: @relay(coughs[..seat]), pace: @pace_to(seat), cough: coughs[seat] }
  whisper.retold_by(@guests[seat].interests())
}

spec fn Party.is_caught(self, coughs: [Int?], seat: Int, word: Int, letter: Int) -> Bool {
  require 0 <= seat < coughs.size <= @guests.size

  coughs[seat] is some(beat)
    and 0 <= beat - (start_of(@relay(coughs[..seat]), word) + letter) < @pace_to(seat)
}

// A letter that no cough caught in flight gets all the way round as the host said it.
pub proof fn clear_letters_survive(party: Party, coughs: [Int?], word: Int, letter: Int) {
  require coughs.size <= party.guests.size
  require 0 <= word < party.opening.size and 0 <= letter < party.opening[word].size
  require every seat in 0..coughs.size { not party.is_caught(coughs, seat, word, letter) }

  claim party.relay(coughs)[word][letter] == party.opening[word][letter]

  if coughs.size > 0 {
    clear_letters_survive(party, coughs[..coughs.size - 1], word, letter)
  }
}

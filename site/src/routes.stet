// Searches through all that coughing can do to a message.
import ./hearing { Whisper, fits, has_hole }
import ./party { Coughs, Party }
import ./phrase { Phrase, beat_count }
import ./rulebook

// Each message that can have got as far as some seat, with the fewest coughs that bring it about.
type Reach = Map<Phrase, Coughs>

// Each message in `reach` gets to `seat` by its coughs, which go on from the turns that are `done`.
spec fn is_sound(reach: Reach, party: Party, done: [Int?], seat: Int) -> Bool {
  require seat <= party.guests.size

  every message, coughs in reach {
    coughs.size == seat and rulebook.goes_on_from(coughs, done) and party.relayed(coughs) == message
  }
}

// Each message in `next` is one turn on from one in `reach`.
spec fn comes_from(next: Reach, reach: Reach, party: Party, seat: Int) -> Bool {
  require 0 <= seat < party.guests.size

  every message, coughs in next {
    coughs.last() is some(cough) and any said, earlier in reach {
      coughs == earlier + [cough] and message == party.retold_at(seat, said, cough)
    }
  }
}

pub fn cough_count(coughs: [Int?]) -> Int {
  claim result == rulebook.cough_count(coughs)

  coughs.count(cough => cough is not none)
}

// Each new message that one cough can make the guest in `seat` pass on, with its earliest beat.
pub fn mishearings(party: Party, seat: Int, said: Phrase) -> Map<Phrase, Int> {
  require 0 <= seat < party.guests.size

  claim every retold, beat in result { retold == party.retold_at(seat, said, beat) }

  var found = Map<Phrase, Int>()
  var whisper = Whisper { said: copy said, pace: party.pace_to(seat) }
  for beat in 0..beat_count(said, whisper.pace) {
    whisper.cough = beat
    retold = whisper.retold_by(party.guests[seat].interests())
    if retold != said and not found.has(retold) { found[retold] = beat }
  }

  found
}

fn past_guest(party: Party, seat: Int, reach: Reach) -> Reach {
  require 0 <= seat < party.guests.size

  claim comes_from(result, reach, party, seat)

  var next = Map<Phrase, Coughs>()
  for said, coughs in reach {
    invariant comes_from(next, reach, party, seat)

    keep_shorter(edit next, said, coughs + [none])
    for retold, beat in mishearings(party, seat, said) {
      invariant comes_from(next, reach, party, seat)

      keep_shorter(edit next, retold, coughs + [some(beat)])
    }
  }

  next
}

fn keep_shorter(edit reach: Reach, message: Phrase, take coughs: Coughs) {
  if reach.get(message) is some(known) and cough_count(known) <= cough_count(coughs) { return }
  reach[message] = coughs
}

// Goes on from the turns that are `done` to the target, with as few coughs as it can.
pub fn shortest(party: Party, done: [Int?], target: Phrase) -> Coughs? {
  require done.size <= party.guests.size

  claim if result is some(route) {
    rulebook.goes_on_from(route, done) and party.delivers(route, target)
  }

  var reach = Map<Phrase, Coughs>()
  reach[party.relay(done)] = done
  for seat in done.size..party.guests.size {
    invariant is_sound(reach, party, done, seat)

    reach = past_guest(party, seat, reach)
  }

  reach.get(target)
}

// For each guest, their words that fit some hole that could reach them, however the player coughs.
pub fn words_in_play(party: Party) -> List<Set<Text>> {
  var in_play = List<Set<Text>>()
  var reach = Map<Phrase, Coughs>()
  reach[party.opening] = []
  for seat, guest in party.guests {
    if seat > 0 { reach = past_guest(party, seat - 1, reach) }
    holed = holed_words(party, seat, reach)
    in_play.push(Set.of(guest.interests().filter(word => holed.any(heard => fits(word, heard)))))
  }

  in_play
}

fn holed_words(party: Party, seat: Int, reach: Reach) -> Set<hearing.Heard> {
  var holed = Set<hearing.Heard>()
  for said, _ in reach {
    var whisper = Whisper { said, pace: party.pace_to(seat) }
    for beat in 0..beat_count(said, whisper.pace) {
      whisper.cough = beat
      for word in 0..said.size {
        heard = whisper.heard(word)
        if has_hole(heard) { holed.add(heard) }
      }
    }
  }

  holed
}

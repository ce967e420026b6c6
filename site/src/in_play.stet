// Which of each guest's words could come up at a table, and so have to be on their place card.
import ./drift
import ./hearing { Whisper, fits, has_hole }
import ./party { Coughs, Party }
import ./phrase { Pace, beat_count }
import ./rulebook

part proofs/in_play

spec fn has_words_in_play(words: Set<Text>, party: Party, seat: Int) -> Bool {
  require 0 <= seat < party.guests.size

  every word in party.guests[seat].interests() {
    if party.is_in_play(seat, word) { words.has(word) }
  }
}

// For each guest, their words that fit some hole that could reach them, however the player coughs.
pub fn words_in_play(party: Party) -> List<Set<Text>> {
  claim result.size == party.guests.size
  claim every seat, words in result { has_words_in_play(words, party, seat) }

  forms = List.filled_by(party.opening.size, word => drift.forms(party, word))
  var in_play = List<Set<Text>>()
  for seat, guest in party.guests {
    invariant in_play.size == seat
    invariant every earlier, words in in_play { has_words_in_play(words, party, earlier) }

    said = forms.flat_map(by_seat => by_seat[seat].keys())
    holed = holed_words(party, seat, said)
    proof holes_are_all_found(holed, said, party, seat)
    in_play.push(Set.of(guest.interests().filter(word => holed.any(heard => fits(word, heard)))))
  }

  in_play
}

// Each way in which the guest in `seat` can hear one of these words with a hole in it.
fn holed_words(party: Party, seat: Int, forms: [Text]) -> Set<hearing.Heard> {
  require 0 <= seat < party.guests.size

  spec pace = rulebook.pace_to(party.guests, seat)
  claim every form in forms {
    every beat: Int { has_hole_of(result, [form], 0, pace, beat) }
  }

  var holed = Set<hearing.Heard>()
  for i, form in forms {
    invariant every earlier in 0..i {
      every beat: Int { has_hole_of(holed, [forms[earlier]], 0, pace, beat) }
    }

    add_holes(edit holed, form, party.pace_to(seat))
  }

  holed
}

fn add_holes(edit holed: Set<hearing.Heard>, form: Text, pace: Pace) {
  claim every heard in old holed { holed.has(heard) }
  claim every beat: Int { has_hole_of(holed, [form], 0, pace, beat) }

  var whisper = Whisper { said: [form], pace }
  for beat in 0..beat_count(whisper.said, pace) {
    invariant every earlier in 0..beat { has_hole_of(holed, [form], 0, pace, earlier) }

    whisper.cough = beat
    heard = whisper.heard(0)
    if has_hole(heard) { holed.add(heard) }
  }
}

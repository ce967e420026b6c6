// How the words on a place card fared on their guest's turn.
import ./dinner { card_tells_all, is_card_for }
import ./hearing { Whisper }
import ./round { Round }
import ./rulebook

pub type Standing = idle | outranked | chosen

// Whether `guess` fits a hole in one of the whisper's first `count` words.
spec fn fits_a_hole(guess: Text, whisper: Whisper, count: Int) -> Bool {
  require count <= whisper.said.size

  any w in 0..count {
    rulebook.has_hole(whisper.said, w, whisper.pace, whisper.cough)
      and rulebook.fits(guess, whisper.said, w, whisper.pace, whisper.cough)
  }
}

// Whether a listener who goes by `card` takes one of those holes for `guess`.
spec fn fills_a_hole(guess: Text, card: [Text], whisper: Whisper, count: Int) -> Bool {
  require count <= whisper.said.size

  any w in 0..count {
    rulebook.has_hole(whisper.said, w, whisper.pace, whisper.cough)
      and rulebook.taken_for(card, whisper.said, w, whisper.pace, whisper.cough) == guess
  }
}

// The words on a card that fitted a hole in the whisper. The rest are idle.
pub fn of(whisper: Whisper, card: [Text]) -> Map<Text, Standing> {
  claim every word: Text {
    result.get(word) == standing_of(word, card, whisper, whisper.said.size)
  }

  var found = Map<Text, Standing>()
  for w in 0..whisper.said.size {
    invariant every word: Text { found.get(word) == standing_of(word, card, whisper, w) }

    heard = whisper.heard(w)
    if not hearing.has_hole(heard) { continue }
    fitting = card.filter(word => hearing.fits(word, heard))

    prove (fitting.first() else whisper.said[w])
      == rulebook.taken_for(card, whisper.said, w, whisper.pace, whisper.cough)
    mark(edit found, fitting)
  }

  found
}

spec fn standing_of(word: Text, card: [Text], whisper: Whisper, count: Int) -> Standing? {
  require count <= whisper.said.size

  if not card.has(word) { return none }
  if fills_a_hole(word, card, whisper, count) { return :chosen }
  if fits_a_hole(word, whisper, count) { :outranked } else { none }
}

// A word that wins one hole stays chosen, even if it loses another.
fn mark(edit found: Map<Text, Standing>, fitting: [Text]) {
  claim every word: Text {
    found.get(word)
      == if fitting.first() == word {
        some(Standing.chosen)
      } else if fitting.has(word) and not (old found).has(word) {
        some(Standing.outranked)
      } else {
        (old found).get(word)
      }
  }

  for rank, word in fitting {
    if rank == 0 { found[word] = :chosen } else if not found.has(word) { found[word] = :outranked }
  }
}

// The words that a card marks as chosen are just those of its own that the guest put in the holes,
// in the message that goes on round the table.
pub proof fn chosen_is_what_was_said(round: Round, seat: Int, card: List<Text>, word: Text) {
  require 0 <= seat <= round.done.size and seat < round.dinner.party.guests.size
  require is_card_for(card, round.dinner.party, seat) and card.has(word)

  spec whisper = round.whisper_to(seat)
  spec passed_on = round.dinner.party.relayed((round.done + [round.cough])[..seat + 1])
  claim (of(whisper, card).get(word) == :chosen) == any w in 0..passed_on.size {
    rulebook.has_hole(whisper.said, w, whisper.pace, whisper.cough) and passed_on[w] == word
  }

  card_tells_all(card, round.dinner.party, round.done[..seat], whisper.cough)
  prove passed_on == rulebook.retold(card, whisper.said, whisper.pace, whisper.cough)
}

// The words from which a player makes up a target.
import ./aim { Aim, Wish }
import ./drift
import ./party { Coughs, Party }
import ./phrase { Phrase }
import ./routes
import ./rulebook

part proofs/menus

// The word that's been chosen for each place in the message, if one has.
pub type Choices = List<Text?>

// Whether some chain of coughs brings `guess` back as this word, and each other word as chosen.
pub spec fn is_possible(party: Party, chosen: [Text?], word: Int, guess: Text) -> Bool {
  require chosen.size == party.opening.size and 0 <= word < chosen.size

  any coughs: Coughs {
    coughs.size == party.guests.size
      and party.relayed(coughs)[word] == guess
      and every other, choice in chosen {
        other == word or choice is none or choice == party.relayed(coughs)[other]
      }
  }
}

// What the menu for a word offers. It doesn't depend on that word's own choice.
pub fn offers(party: Party, chosen: [Text?], word: Int) -> List<Text> {
  require chosen.size == party.opening.size and 0 <= word < chosen.size

  // There are no dead ends, and nothing is left out.
  claim every guess: Text { result.has(guess) == is_possible(party, chosen, word, guess) }
  claim every i in 1..result.size { result[i - 1] < result[i] }

  wishes = List.filled_by(chosen.size, other => wish_for(chosen[other], other == word))
  endings = routes.endings(Aim(copy party, wishes), [])
  Set.of(endings.keys().map(ending => ending[word])).keys().sorted()
}

// If the last menu is filled with a word that it offers, the player has a target that can be won.
pub proof fn full_menus_can_be_won(party: Party, chosen: Choices, word: Int, target: Phrase) {
  require chosen.size == party.opening.size
    and target.size == chosen.size
    and 0 <= word < chosen.size
  require every other, choice in chosen { other == word or choice == target[other] }
  require offers(party, chosen, word).has(target[word])

  claim party.can_deliver([], target)
}

fn wish_for(choice: Text?, is_asked_about: Bool) -> Wish {
  if is_asked_about { return :watched }
  if choice is some(wanted) { :wanted(wanted) } else { :ignored }
}

// Whether a word has a menu. This is quick enough to ask at each key that's typed.
pub fn can_change(party: Party, word: Int) -> Bool {
  require 0 <= word < party.opening.size

  claim result == any coughs: Coughs {
    coughs.size == party.guests.size and party.relayed(coughs)[word] != party.opening[word]
  }

  // Whoever is the first to change it hears it as the host said it.
  for seat in 0..party.guests.size {
    invariant every earlier in 0..seat { keeps(party, word, earlier) }

    misheard = routes.mishearings(party, seat, party.opening)
    for retold, beat in misheard {
      invariant every other, _ in misheard {
        _rest.has(other) or other[word] == party.opening[word]
      }

      if retold[word] != party.opening[word] {
        proof one_cough_will_do(party, word, seat, beat)
        return true
      }
    }
  }

  prove every coughs: Coughs {
    if coughs.size == party.guests.size { party.relayed(coughs)[word] == party.opening[word] }
  } by {
    word_stays(party, word, coughs)
  }

  false
}

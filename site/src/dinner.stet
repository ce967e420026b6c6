// A puzzle: a party, and the phrase that should get back to its host.
import ./in_play
import ./party { Coughs, Party }
import ./phrase { Phrase }
import ./routes
import ./rulebook

// A place card is made up to this many words with the guest's favorites.
const shortest_card = 7

// Every target comes from a chain of coughs that works at that table.
pub type Dinner {
  pub readonly party: Party,
  pub readonly target: Phrase,
  pub readonly solution: Coughs,
}
  claim @solution.size == @party.guests.size and @party.relay(@solution) == @target
  // No chain delivers it with fewer coughs.
  claim @party.is_shortest(@solution, [], @target)

pub fn Dinner.new(take party: Party, take solution: Coughs) -> Dinner {
  require solution.size == party.guests.size
  proved require party.is_shortest(solution, [], party.relayed(solution))

  claim identical(result.party, party) and result.solution == solution

  target = party.relay(solution)
  Dinner { party, target, solution }
}

// Gives none if no chain of coughs reaches the target.
pub fn Dinner.aiming_at(take party: Party, target: Phrase) -> Dinner? {
  claim (result is not none) == party.can_deliver([], target)
  claim if result is some(dinner) { identical(dinner.party, party) and dinner.target == target }

  solution = try routes.shortest(party, [], target)
  Dinner(party, solution)
}

// The fewest coughs that deliver the target.
pub fn Dinner.par(self) -> Int {
  claim any coughs: Coughs {
    @party.delivers(coughs, @target) and rulebook.cough_count(coughs) == result
  }

  claim every coughs: Coughs {
    if @party.delivers(coughs, @target) { result <= rulebook.cough_count(coughs) }
  }

  routes.cough_count(@solution)
}

// A card has the guest's own words in the guest's own order, and lacks none that could come up.
pub spec fn is_card_for(words: [Text], party: Party, seat: Int) -> Bool {
  require 0 <= seat < party.guests.size

  interests = party.guests[seat].interests()
  words == interests.filter(word => words.has(word)) and every word in interests {
    if party.is_in_play(seat, word) { words.has(word) }
  }
}

// The words on each guest's place card, in the order of their ranking. A card has every word that
// could fit a hole at this table, so a player needs nothing else to tell what a guest will say.
pub fn Dinner.cards(self) -> List<List<Text>> {
  claim result.size == @party.guests.size
  claim every seat, words in result { is_card_for(words, @party, seat) }

  needed = in_play.words_in_play(@party)
  List.filled_by(needed.size, seat => card(@party.guests[seat].interests(), copy needed[seat]))
}

fn card(interests: [Text], take shown: Set<Text>) -> List<Text> {
  claim result == interests.filter(word => result.has(word))
  claim every word in interests {
    if (old shown).has(word) { result.has(word) }
  }

  for word in interests {
    if shown.size < shortest_card { shown.add(word) }
  }

  interests.filter(word => shown.has(word))
}

// However the player coughs, a guest says just what their card would have them say.
pub proof fn card_tells_all(words: List<Text>, party: Party, done: Coughs, cough: Int?) {
  require done.size < party.guests.size and is_card_for(words, party, done.size)

  spec said = party.relayed(done)
  spec pace = rulebook.pace_to(party.guests, done.size)
  claim rulebook.retold(words, said, pace, cough) == party.retold_at(done.size, said, cough)

  interests = party.guests[done.size].interests()
  prove every word in 0..said.size {
    rulebook.taken_for(words, said, word, pace, cough)
      == rulebook.taken_for(interests, said, word, pace, cough)
  } by {
    if rulebook.has_hole(said, word, pace, cough) {
      first_fit_is_kept(interests, words, said, word, pace, cough)
    }
  }
}

// Leaving out words that don't fit can't change which is the first that does.
proof fn first_fit_is_kept(
  words: [Text],
  kept: [Text],
  said: [Text],
  word: Int,
  pace: Int,
  cough: Int?,
) {
  require 0 <= word < said.size
  require every guess in words {
    if rulebook.fits(guess, said, word, pace, cough) { kept.has(guess) }
  }

  claim words
      .filter(guess => kept.has(guess))
      .first_where(guess => rulebook.fits(guess, said, word, pace, cough))
    == words.first_where(guess => rulebook.fits(guess, said, word, pace, cough))

  if words.size > 0 { first_fit_is_kept(words[1..], kept, said, word, pace, cough) }
}

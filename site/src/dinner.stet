// A puzzle: a party, and the phrase that should get back to its host.
import ./party { Coughs, Party }
import ./phrase { Phrase }
import ./routes
import ./rulebook

// A place card is made up to this many words with the guest's favorites.
const shortest_card = 7

// Every target comes from a chain of coughs that works at that table.
pub type Dinner {
  pub readonly party: Party,
  pub readonly target: Phrase,
  pub readonly solution: Coughs,
}
  claim @solution.size == @party.guests.size and @party.relay(@solution) == @target
  // No chain delivers it with fewer coughs.
  claim @party.is_shortest(@solution, [], @target)

pub fn Dinner.new(take party: Party, take solution: Coughs) -> Dinner {
  require solution.size == party.guests.size
  proved require party.is_shortest(solution, [], party.relayed(solution))

  claim identical(result.party, party) and result.solution == solution

  target = party.relay(solution)
  Dinner { party, target, solution }
}

// Gives none if no chain of coughs reaches the target.
pub fn Dinner.aiming_at(take party: Party, target: Phrase) -> Dinner? {
  claim (result is not none) == party.can_deliver([], target)
  claim if result is some(dinner) { identical(dinner.party, party) and dinner.target == target }

  solution = try routes.shortest(party, [], target)
  Dinner(party, solution)
}

// The fewest coughs that deliver the target.
pub fn Dinner.par(self) -> Int {
  claim any coughs: Coughs {
    @party.delivers(coughs, @target) and rulebook.cough_count(coughs) == result
  }

  claim every coughs: Coughs {
    if @party.delivers(coughs, @target) { result <= rulebook.cough_count(coughs) }
  }

  routes.cough_count(@solution)
}

// The words on each guest's place card, in the order of their ranking. A card has every word that
// could fit a hole at this table, so a player needs nothing else to tell what a guest will say.
pub fn Dinner.cards(self) -> List<List<Text>> {
  in_play = routes.words_in_play(@party)
  List.filled_by(in_play.size, seat => card(@party.guests[seat].interests(), copy in_play[seat]))
}

fn card(interests: [Text], take shown: Set<Text>) -> List<Text> {
  for word in interests {
    if shown.size < shortest_card { shown.add(word) }
  }

  interests.filter(word => shown.has(word))
}

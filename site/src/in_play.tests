import ./phrase { parse, spell }
import ./routes

test "the words in play include those that are always outranked" {
  party = Party { opening: parse("the bell"), guests: [:banker] }
  expect words_in_play(party) == [Set.of(parse("sell bill bull"))]
  expect routes.mishearings(party, 0, party.opening).keys().map(spell) == ["the sell", "the bill"]
}

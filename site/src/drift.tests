import ./guests { Guest }
import ./model
import ./phrase { parse }

test "a word's forms are those that it takes in the slow model's whole messages" {
  (opening, guests) = each(
    ("take my coat", [Guest.sailor, :farmer, :judge]),
    ("a hot tea", [Guest.soprano, :farmer, :chef]),
  )

  party = Party { opening: parse(opening), guests }
  for word in 0..party.opening.size {
    for seat, found in forms(party, word) {
      messages = model.endings(opening, guests[..seat]).keys()
      expect found == Set.of(messages.map(((message, _)) => copy parse(message)[word]))
    }
  }
}

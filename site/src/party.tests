import ./model
import ./phrase { parse, spell }
import ./season

test "each guest hears what the one before passed on" {
  party = Party { opening: parse("do have a seat"), guests: [:chef, :colonel, :farmer] }
  expect spell(party.relay([])) == "do have a seat"
  expect spell(party.relay([none, 11])) == "do have a moat"
  expect spell(party.relay([none, 11, 10])) == "do have a goat"
  expect spell(party.relay([none, none, 10])) == "do have a seat"
}

test "a whisper goes at its speaker's pace, and not its listener's" {
  party = Party { opening: parse("hello"), guests: [:soprano, :chef] }
  expect [party.pace_to(0), party.pace_to(1), party.pace_to(2)] == [1, 3, 2]
}

type Beat = Int where -2 <= it <= 25

test "any company relays a message as the slow model does" (turns: List<(Guest, Beat?)>) {
  for invitation in season.invitations {
    var said = invitation.opening, pace = 1
    for (guest, cough) in turns {
      if cough is some(beat) { said = model.retell(guest, said, pace, beat) }
      pace = guest.pace
    }

    party = Party { opening: parse(invitation.opening), guests: turns.map(turn => turn.0) }
    expect spell(party.relay(turns.map(turn => turn.1.map(beat => Int(beat))))) == said
  }
}

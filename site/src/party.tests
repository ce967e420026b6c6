import ./phrase { parse, spell }

test "each guest hears what the one before passed on" {
  party = Party { opening: parse("do have a seat"), guests: [:chef, :colonel, :farmer] }
  expect spell(party.relay([])) == "do have a seat"
  expect spell(party.relay([none, 11])) == "do have a moat"
  expect spell(party.relay([none, 11, 10])) == "do have a goat"
  expect spell(party.relay([none, none, 10])) == "do have a seat"
}

test "a whisper goes at its speaker's pace, and not its listener's" {
  party = Party { opening: parse("hello"), guests: [:soprano, :chef] }
  expect [party.pace_to(0), party.pace_to(1), party.pace_to(2)] == [1, 3, 2]
}

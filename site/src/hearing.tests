import ./phrase { beat_count, parse, spell }

fn retell(said: Str, pace: Pace, cough: Int?, interests: Str) -> Text {
  spell(Whisper { said: parse(said), pace, cough }.retold_by(parse(interests)))
}

test "a sailor hears boat where a farmer hears goat" {
  expect retell("my coat", 1, 3, "mast boat") == "my boat"
  expect retell("my coat", 1, 3, "barn goat") == "my goat"
}

test "the highest-ranked word that fits wins, even if it's what was said" {
  expect retell("my coat", 1, 3, "boats moat goat") == "my moat"
  expect retell("my coat", 1, 3, "goat moat") == "my goat"
  expect retell("my coat", 1, 3, "coat goat") == "my coat"
}

test "a word survives if nothing fits its hole" {
  expect retell("my coat", 1, 4, "boat goat") == "my coat"
  expect retell("my coat", 1, 3, "") == "my coat"
}

test "a cough before, between or after the words blots out nothing" {
  expect retell("my coat", 1, each(-1, 2, 7), "by me boat coal") == "my coat"
}

test "a quick speaker has several letters in flight, even from two words" {
  expect retell("my coat", 2, 4, "cost meat") == "my meat"
  expect retell("my coat", 2, 3, "meat boat") == "my boat"
  expect retell("my coat", 3, 3, "me boat") == "me boat"
}

test "the last letter can be coughed over on the last beat" {
  pace: Pace = each(1, 2, 3)
  last = beat_count(parse("my coat"), pace) - 1
  expect retell("my coat", pace, last, "cold coal") == "my coal"
  expect retell("my coat", pace, last + 1, "cold coal") == "my coat"
}

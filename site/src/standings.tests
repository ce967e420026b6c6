import ./phrase { parse }

fn marks(said: Str, cough: Int?, card: Str) -> List<Text> {
  of(Whisper { said: parse(said), pace: 3, cough }, parse(card))
    .map((word, standing) => "{word} {standing.name}")
}

test "a cough over two words has a winner for each" {
  expect marks("my coat", 3, "me boat sea goat") == ["me chosen", "boat chosen", "goat outranked"]
}

test "a word that wins one hole and loses the other is chosen, whichever comes first" {
  expect marks("cab hat", 4, "bat cat") == ["cat chosen", "bat chosen"]
  expect marks("cab hat", 4, "cap cat") == ["cap chosen", "cat chosen"]
}

test "a word that was heard clearly isn't marked" {
  expect marks("my coat", each(none, some(0)), "coat boat").is_empty()
}

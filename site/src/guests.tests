test "a guest's words are in small letters, and each is ranked just once" {
  words = each(Guest.all).interests()
  expect words.size >= 50 and Set.of(words).size == words.size
  expect words.all(word => word.bytes.all(letter => letter is 'a'..='z'))
}

expect Guest.sailor.interests()[0] == "boat"
expect Guest.farmer.interests()[0] == "goat"

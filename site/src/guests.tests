test "a guest's words are in small letters, and each is ranked just once" {
  words = each(Guest.all).interests()
  expect words.size >= 50 and Set.of(words).size == words.size
  expect words.all(word => word.bytes.all(letter => letter is 'a'..='z'))
}

test "each guest is given their own ranking" {
  guest = each(Guest.all)
  expect guest.interests().join(" ") == ranking(guest).replace("\n", " ")
}

test "five guests whisper one letter at a time, five two, and Dame Aria three" {
  expect [1, 2].map(pace => Guest.all.count(guest => guest.pace == pace)) == [5, 5]
  expect Guest.all.filter(guest => guest.pace == 3) == [:soprano]
}

expect Guest.sailor.interests()[0] == "boat"
expect Guest.farmer.interests()[0] == "goat"

expect parse("12", "") == :in_season(12)
expect parse("", "999") == :pot_luck(999)
expect parse("", "1000") is none
expect parse("", "") is none

test "each dinner of the season leads to the next, and the last to pot luck" {
  last = season.invitations.size
  for number in 1..last {
    expect Occasion.in_season(number).next() == :in_season(number + 1)
  }

  expect Occasion.in_season(last).next() is :pot_luck(_)
}

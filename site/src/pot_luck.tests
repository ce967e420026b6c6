test "every table has a dinner, with four different guests and a par of three or four" {
  set_time_limit(300s)
  var targets = Set<Phrase>()
  for number in 1..=table_count {
    found = dinner(number)
    expect Set.of(found.party.guests).size == 4 and found.par() is 3 | 4
    expect found.target.count(word => not found.party.opening.has(word)) == 2
    targets.add(found.target)
  }

  expect targets.size > 300
}

test "a number always gives the same dinner" { expect dinner(41) == dinner(41) }

test "each role that the small talk names is a real one" {
  for part in small_talk.flat_map(parse) {
    if part.cut(':').1 is some(name) { expect Role.from_name(name) is not none }
  }
}

test "a target keeps the small words, and the role of each word that it changes" {
  pattern = parse("pass:deed the salt:thing")
  expect makes_sense(parse("pass the goat"), pattern)
  expect not makes_sense(parse("goat the salt"), pattern)
  expect not makes_sense(parse("pass toe salt"), pattern)
}

import codec
import sha256
import ./phrase { spell }

test "every table has a dinner, with four different guests and a par of three or four" {
  set_time_limit(300s)
  var targets = Set<Phrase>()
  for number in 1..=table_count {
    found = dinner(number)
    expect Set.of(found.party.guests).size == 4 and found.par() is 3 | 4
    expect found.target.count(word => not found.party.opening.has(word)) == 2
    targets.add(found.target)
  }

  expect targets.size > 300
}

// All that someone who shares a table's address expects a friend to find there.
fn describe(number: TableNumber) -> Text {
  found = dinner(number)
  company = found.party.guests.map(guest => guest.name).join(" ")
  "{spell(found.party.opening)} > {company} > {spell(found.target)}, par {found.par()}"
}

test "a number always gives the same dinner" {
  expect dinner(41) == dinner(41)
  expect describe(1) == "the rug is old > explorer judge medium chef > the egg is sad, par 3"
  expect describe(41)
    == "the cab is in the lane > judge farmer sailor soprano > the cat is in the band, par 3"
  expect describe(999) == "the bus is late > chef banker soprano medium > the bun is pale, par 4"
}

// If this fails, an edit has put another dinner behind some address that players may have shared.
// The likely ones are to a guest's words or pace, the small talk, or the words for a role. Only
// take the new digest if that's what you mean to do.
test "no table has changed since the addresses were given out" {
  set_time_limit(300s)
  tables = List.filled_by(table_count, i => describe(i + 1)).join("\n")
  expect codec.hex(sha256.sha256(tables))
    == "c6a0357591c8d0338b18653793d6ba68b8773d66b6d9b806f5792cefb493b8b1"
}

test "each role that the small talk names is a real one" {
  for part in small_talk.flat_map(parse) {
    if part.cut(':').1 is some(name) { expect Role.from_name(name) is not none }
  }
}

test "a target keeps the small words, and the role of each word that it changes" {
  pattern = parse("pass:deed the salt:thing")
  expect makes_sense(parse("pass the goat"), pattern)
  expect not makes_sense(parse("goat the salt"), pattern)
  expect not makes_sense(parse("pass toe salt"), pattern)
}

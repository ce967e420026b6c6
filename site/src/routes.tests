import ./guests { Guest }
import ./model
import ./phrase { parse, spell }

fn seat_party() -> Party {
  Party { opening: parse("do have a seat"), guests: [:chef, :colonel, :farmer] }
}

test "the shortest route lets a guest pass if they're no help" {
  expect shortest(seat_party(), [], parse("do have a goat")) == [none, 11, 10]
}

test "a route goes on from the turns that are done, or there's none" {
  goat = parse("do have a goat")
  expect shortest(seat_party(), [some(0)], goat) == [0, 11, 10]
  expect shortest(seat_party(), [none, none], goat) is none
  expect shortest(seat_party(), [], parse("do have a lion")) is none
}

test "the search agrees with trying every pair of coughs" {
  party = Party { opening: parse("the bus is late"), guests: [:soprano, each(:sailor, :judge)] }
  var fewest = Map<Phrase, Int>()
  for first in -1..15 {
    for second in -1..17 {
      coughs = [first, second].map(beat => if beat < 0 { none } else { some(beat) })
      edit known = fewest.get_or_insert(party.relay(coughs), 2)
      known = min(known, [first, second].count(beat => beat >= 0))
    }
  }

  expect fewest.size > 10
  for target, count in fewest {
    route = shortest(party, [], target) else panic("no route to {spell(target)}")
    expect party.relay(route) == target and cough_count(route) == count
  }
}

test "there's no route to a target of another shape" {
  target = parse(each("", "do have a", "do have a goat too", "do have a goats", "do havea goat"))
  expect shortest(seat_party(), [], target) is none
}

// After Dame Aria, one cough can change two words, which the search mustn't give up on.
test "giving up on hopeless messages loses no ending, and no shorter way to one" {
  set_time_limit(120s)
  (opening, guests) = each(
    ("hot tea", [Guest.soprano, :farmer, :judge]),
    ("bat bet big", [Guest.chef, :soprano, :medium]),
    ("cow a cow cow", [Guest.judge, :soprano, :farmer]),
  )

  party = Party { opening: parse(opening), guests }
  endings = model.endings(opening, guests)
  for (message, coughs) in endings {
    if any fewer in 0..coughs { endings.has((message, fewer)) } { continue }
    route = shortest(party, [], parse(message)) else panic("no route to {message}")
    expect spell(party.relay(route)) == message and cough_count(route) == coughs
  }
}

test "the largest table is searched in good time" {
  party = Party {
    opening: parse("bat bet big boa hog"),
    guests: [:soprano, :doctor, :banker, :chef, :explorer, :medium],
  }

  expect shortest(party, [], parse("bar owl buy bee ham")).map(route => cough_count(route)) == 6
}

// What the search knows at each seat, and why that still holds at the next.
part of routes

// Each message in `reach` is hopeful, and gets to `seat` by its coughs, apart from the words that
// are ignored. Those coughs go on from the turns that are `done`.
spec fn is_sound(reach: Reach, aim: Aim, done: [Int?], seat: Int) -> Bool {
  require 0 <= seat <= aim.party.guests.size

  every message, coughs in reach {
    coughs.size == seat
      and rulebook.goes_on_from(coughs, done)
      and aim.focused(aim.party.relayed(coughs)) == message
      and aim.has_hope(seat, aim.party.relayed(coughs))
  }
}

// However the player goes on from `done` to `seat`, if there's still hope then `reach` has their
// message in as few coughs.
spec fn is_complete(reach: Reach, aim: Aim, done: [Int?], seat: Int) -> Bool {
  require 0 <= seat <= aim.party.guests.size

  every coughs: Coughs {
    if coughs.size == seat
        and rulebook.goes_on_from(coughs, done)
        and aim.has_hope(seat, aim.party.relayed(coughs)) {
      has_within(reach, aim.focused(aim.party.relayed(coughs)), rulebook.cough_count(coughs))
    }
  }
}

// Whether `kept` has nothing but hopeful messages from `reach`, each in focus.
spec fn is_kept_from(kept: Reach, reach: Reach, aim: Aim, seat: Int) -> Bool {
  require 0 <= seat <= aim.party.guests.size

  every focused, coughs in kept {
    any message, route in reach {
      route == coughs and aim.has_hope(seat, message) and focused == aim.focused(message)
    }
  }
}

// Whether `kept` has every one of them.
spec fn keeps_the_hopeful(kept: Reach, reach: Reach, aim: Aim, seat: Int) -> Bool {
  require 0 <= seat <= aim.party.guests.size

  every message, coughs in reach {
    if aim.has_hope(seat, message) {
      has_within(kept, aim.focused(message), rulebook.cough_count(coughs))
    }
  }
}

// Whether `reach` has a way to `message` that takes at most this many coughs.
spec fn has_within(reach: Reach, message: [Text], most: Int) -> Bool {
  any known, coughs in reach { known == message and rulebook.cough_count(coughs) <= most }
}

spec fn is_no_worse(reach: Reach, before: Reach) -> Bool {
  every message, coughs in before { has_within(reach, message, rulebook.cough_count(coughs)) }
}

// Each message in `next` is one turn on from one in `reach`.
spec fn comes_from(next: Reach, reach: Reach, party: Party, seat: Int) -> Bool {
  require 0 <= seat < party.guests.size

  every message, coughs in next {
    coughs.last() is some(cough) and any said, earlier in reach {
      coughs == earlier + [cough] and message == party.retold_at(seat, said, cough)
    }
  }
}

// Whether `next` has all that one turn can make of `said`, which took `spent` coughs.
spec fn has_each_turn(next: Reach, party: Party, seat: Int, said: [Text], spent: Int) -> Bool {
  require 0 <= seat < party.guests.size

  every cough: Int? {
    has_within(next, party.retold_at(seat, said, cough), spent + Int(cough is not none))
  }
}

proof fn stays_sound(kept: Reach, next: Reach, reach: Reach, aim: Aim, done: [Int?], seat: Int) {
  require done.size <= seat < aim.party.guests.size and is_sound(reach, aim, done, seat)
  require comes_from(next, reach, aim.party, seat) and is_kept_from(kept, next, aim, seat + 1)

  claim is_sound(kept, aim, done, seat + 1)

  prove every message, coughs in next {
    coughs.size == seat + 1
      and rulebook.goes_on_from(coughs, done)
      and aim.focused(aim.party.relayed(coughs)) == aim.focused(message)
      and aim.has_hope(seat + 1, aim.party.relayed(coughs)) == aim.has_hope(seat + 1, message)
  } by {
    focus_loses_nothing(aim, coughs)
  }
}

proof fn stays_complete(kept: Reach, next: Reach, reach: Reach, aim: Aim, done: [Int?], seat: Int) {
  require done.size <= seat < aim.party.guests.size and is_complete(reach, aim, done, seat)
  require every said, coughs in reach {
    has_each_turn(next, aim.party, seat, said, rulebook.cough_count(coughs))
  }

  require keeps_the_hopeful(kept, next, aim, seat + 1)

  claim is_complete(kept, aim, done, seat + 1)

  // A chain is a shorter one, which `reach` has matched, and then one more turn.
  prove every coughs: Coughs {
    if coughs.size == seat + 1
        and rulebook.goes_on_from(coughs, done)
        and aim.has_hope(seat + 1, aim.party.relayed(coughs)) {
      has_within(kept, aim.focused(aim.party.relayed(coughs)), rulebook.cough_count(coughs))
    }
  } by {
    said = aim.party.relayed(coughs[..seat])
    prove aim.party.relayed(coughs) == aim.party.retold_at(seat, said, coughs[seat])
    hope_comes_from_hope(aim, seat, said, coughs[seat])
    prove has_within(reach, aim.focused(said), rulebook.cough_count(coughs[..seat]))
    retold = aim.party.retold_at(seat, aim.focused(said), coughs[seat])
    prove has_within(next, retold, rulebook.cough_count(coughs))
    focus_loses_nothing(aim, coughs)
  }
}

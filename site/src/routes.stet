// Searches through all that coughing can do to a message.
import ./aim { Aim, Wish, focus_loses_nothing, hope_comes_from_hope, hope_is_met_at_the_host }
import ./hearing { Whisper }
import ./party { Coughs, Party }
import ./phrase { Phrase, beat_count }
import ./rulebook

part proofs/routes

// Each message that can have got as far as some seat, with the fewest coughs that bring it about.
pub type Reach = Map<Phrase, Coughs>

pub fn cough_count(coughs: [Int?]) -> Int {
  claim result == rulebook.cough_count(coughs)

  coughs.count(cough => cough is not none)
}

// Each new message that one cough can make the guest in `seat` pass on, with its earliest beat.
pub fn mishearings(party: Party, seat: Int, said: Phrase) -> Map<Phrase, Int> {
  require 0 <= seat < party.guests.size

  claim every retold, beat in result { retold == party.retold_at(seat, said, beat) }
  claim every beat: Int {
    party.retold_at(seat, said, beat) == said or result.has(party.retold_at(seat, said, beat))
  }

  var found = Map<Phrase, Int>()
  var whisper = Whisper { said: copy said, pace: party.pace_to(seat) }
  for beat in 0..beat_count(said, whisper.pace) {
    invariant every earlier in 0..beat {
      party.retold_at(seat, said, earlier) == said
        or found.has(party.retold_at(seat, said, earlier))
    }

    whisper.cough = beat
    retold = whisper.retold_by(party.guests[seat].interests())
    if retold != said and not found.has(retold) { found[retold] = beat }
  }

  prove every beat: Int {
    0 <= beat < rulebook.beat_count(said, whisper.pace) or party.retold_at(seat, said, beat) == said
  } by {
    rulebook.stray_cough_is_wasted(party.guests[seat].interests(), said, whisper.pace, beat)
  }

  found
}

fn past_guest(party: Party, seat: Int, reach: Reach) -> Reach {
  require 0 <= seat < party.guests.size

  claim comes_from(result, reach, party, seat)
  claim every said, coughs in reach {
    has_each_turn(result, party, seat, said, rulebook.cough_count(coughs))
  }

  var next = Map<Phrase, Coughs>()
  for said, coughs in reach {
    invariant comes_from(next, reach, party, seat)
    invariant every message, route in reach {
      _rest.has(message) or has_each_turn(next, party, seat, message, rulebook.cough_count(route))
    }

    spec before = next
    spec spent = rulebook.cough_count(coughs)
    keep_shorter(edit next, said, coughs + [none])
    misheard = mishearings(party, seat, said)
    for retold, beat in misheard {
      invariant comes_from(next, reach, party, seat)
      invariant is_no_worse(next, before) and has_within(next, said, spent)
      invariant every message, _ in misheard {
        _rest.has(message) or has_within(next, message, spent + 1)
      }

      keep_shorter(edit next, retold, coughs + [some(beat)])
    }

    proof rulebook.stray_cough_is_wasted(
      party.guests[seat].interests(),
      said,
      rulebook.pace_to(party.guests, seat),
      none,
    )
    prove has_each_turn(next, party, seat, said, spent)
  }

  next
}

fn keep_shorter(edit reach: Reach, message: Phrase, take coughs: Coughs) {
  claim is_no_worse(reach, old reach) and has_within(reach, message, rulebook.cough_count(coughs))
  claim every other, route in reach {
    (old reach).get(other) == route or (other == message and route == coughs)
  }

  if reach.get(message) is some(known) and cough_count(known) <= cough_count(coughs) { return }
  reach[message] = coughs
}

// Goes on from the turns that are `done` to the target, with as few coughs as it can.
pub fn shortest(party: Party, done: [Int?], target: Phrase) -> Coughs? {
  require done.size <= party.guests.size

  claim (result is not none) == party.can_deliver(done, target)
  claim if result is some(route) { party.is_shortest(route, done, target) }

  if target.size != party.opening.size { return none }
  endings(Aim(copy party, target.map(word => Wish.wanted(word))), done).get(target)
}

// Each message that meets the aim and can get back to the host after the turns that are `done`.
pub fn endings(aim: Aim, done: [Int?]) -> Reach {
  require done.size <= aim.party.guests.size

  claim every message, coughs in result {
    aim.is_met_by(coughs)
      and rulebook.goes_on_from(coughs, done)
      and aim.focused(aim.party.relayed(coughs)) == message
  }

  claim every coughs: Coughs {
    if aim.is_met_by(coughs) and rulebook.goes_on_from(coughs, done) {
      has_within(result, aim.focused(aim.party.relayed(coughs)), rulebook.cough_count(coughs))
    }
  }

  var start = Map<Phrase, Coughs>()
  start[aim.party.relay(done)] = done
  var reach = narrowed(aim, done.size, start)
  for seat in done.size..aim.party.guests.size {
    invariant is_sound(reach, aim, done, seat)

    // This is why no hopeful chain is missed, and why none is longer than it need be.
    invariant is_complete(reach, aim, done, seat)

    spec before = reach
    next = past_guest(aim.party, seat, reach)
    reach = narrowed(aim, seat + 1, next)
    proof stays_sound(reach, next, before, aim, done, seat)
    proof stays_complete(reach, next, before, aim, done, seat)
  }

  proof hope_is_met_at_the_host(aim)

  reach
}

fn narrowed(aim: Aim, seat: Int, reach: Reach) -> Reach {
  require 0 <= seat <= aim.party.guests.size

  claim is_kept_from(result, reach, aim, seat) and keeps_the_hopeful(result, reach, aim, seat)

  var kept = Map<Phrase, Coughs>()
  for message, coughs in reach {
    invariant every said, route in reach {
      _rest.has(said)
        or not aim.has_hope(seat, said)
        or has_within(kept, aim.focused(said), rulebook.cough_count(route))
    }

    if aim.is_hopeful(seat, message) { keep_shorter(edit kept, aim.focus(message), copy coughs) }
  }

  kept
}

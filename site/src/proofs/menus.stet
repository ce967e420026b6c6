// Why a word has a menu just when some chain can change it.
part of menus

// Whether the guest in `seat` passes a word on as it is, so long as they're told the host's
// message.
spec fn keeps(party: Party, word: Int, seat: Int) -> Bool {
  require 0 <= word < party.opening.size and 0 <= seat < party.guests.size

  every beat: Int {
    party.retold_at(seat, party.opening, beat)[word] == party.opening[word]
  }
}

proof fn word_stays(party: Party, word: Int, coughs: Coughs) {
  require 0 <= word < party.opening.size and coughs.size <= party.guests.size
  require every seat in 0..party.guests.size { keeps(party, word, seat) }

  claim party.relayed(coughs)[word] == party.opening[word]

  if coughs.size > 0 {
    seat = coughs.size - 1
    said = party.relayed(coughs[..seat])
    word_stays(party, word, coughs[..seat])
    drift.shape_is_kept(party, coughs[..seat])
    drift.other_words_dont_matter(party, seat, said, party.opening, word, coughs[seat])
    rulebook.stray_cough_is_wasted(
      party.guests[seat].interests(),
      party.opening,
      party.pace_to(seat),
      none,
    )
  }
}

proof fn one_cough_will_do(party: Party, word: Int, seat: Int, beat: Int) {
  require 0 <= word < party.opening.size and 0 <= seat < party.guests.size
  require party.retold_at(seat, party.opening, beat)[word] != party.opening[word]

  claim any coughs: Coughs {
    coughs.size == party.guests.size and party.relayed(coughs)[word] != party.opening[word]
  }

  chain = range_list(0, party.guests.size).map(turn => if turn == seat { some(beat) } else { none })
  lone_cough(party, chain, seat, beat)
}

// What gets back to the host after just one cough is what that guest made of it.
proof fn lone_cough(party: Party, coughs: [Int?], seat: Int, beat: Int) {
  require coughs.size <= party.guests.size and 0 <= seat < party.guests.size
  require every turn, cough in coughs {
    cough == if turn == seat { some(beat) } else { none }
  }

  claim party.relayed(coughs)
    == if seat < coughs.size { party.retold_at(seat, party.opening, beat) } else { party.opening }

  if coughs.size > 0 {
    last = coughs.size - 1
    lone_cough(party, coughs[..last], seat, beat)
    rulebook.stray_cough_is_wasted(
      party.guests[last].interests(),
      party.relayed(coughs[..last]),
      party.pace_to(last),
      none,
    )
  }
}

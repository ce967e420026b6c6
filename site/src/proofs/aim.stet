// Why a search loses nothing by giving up on a message, or by ignoring a word.
part of aim

spec fn are_needs_for(by_seat: [Needs], party: Party, word: Int, wish: Wish) -> Bool {
  require 0 <= word < party.opening.size

  last = party.guests.size
  by_seat.size == last + 1
    and (wish != :ignored or every needs in by_seat { needs.is_empty() })
    and (every seat in 0..last {
      drift.is_steady(by_seat[seat], by_seat[seat + 1], party, seat)
    })
    and every coughs: Coughs {
      if coughs.size == last {
        form = party.relayed(coughs)[word]
        (drift.need_of(by_seat[last], form) == 0) == wish.allows(form)
      }
    }
}

spec fn most_changes(party: Party, seat: Int) -> Int {
  require 0 <= seat <= party.guests.size

  if seat == party.guests.size { return 0 }
  most_changes(party, seat + 1) + if rulebook.pace_to(party.guests, seat) == 3 { 2 } else { 1 }
}

// The changes that are needed by the message's first `count` words.
spec fn Aim.needed_by(self, seat: Int, message: [Text], count: Int) -> Int {
  require 0 <= seat <= @party.guests.size and 0 <= count <= message.size == @wishes.size

  claim result >= 0

  if count == 0 { return 0 }
  word = count - 1
  @needed_by(seat, message, word) + drift.need_of(@needs[word][seat], message[word])
}

pub spec fn Aim.has_hope(self, seat: Int, message: [Text]) -> Bool {
  require 0 <= seat <= @party.guests.size

  message.size == @wishes.size
    and @needed_by(seat, message, message.size) <= most_changes(@party, seat)
}

pub spec fn Aim.focused(self, message: [Text]) -> [Text] {
  require message.size == @wishes.size

  claim result.size == message.size
  claim every word in 0..message.size {
    result[word] == if @wishes[word] == :ignored { @party.opening[word] } else { message[word] }
  }

  range_list(0, message.size).map(word => {
    if @wishes[word] == :ignored { @party.opening[word] } else { message[word] }
  })
}

// How many of the first `count` words a cough makes a hole in.
spec fn hole_count(said: [Text], pace: Int, cough: Int?, count: Int) -> Int {
  require 0 <= count <= said.size

  claim result >= 0

  if count == 0 { return 0 }
  hole_count(said, pace, cough, count - 1) + Int(rulebook.has_hole(said, count - 1, pace, cough))
}

// Each word with a hole takes up a blotted place, and so does the gap between two of them.
proof fn holes_are_few(said: [Text], pace: Int, cough: Int?, count: Int) {
  require 0 <= count <= said.size

  spec holes = hole_count(said, pace, cough, count)
  claim holes == 0
    or (cough is some(beat)
      and 2 * holes - 1 <= pace
      and rulebook.place_of(said, count, 0) > beat - pace + 2 * holes)

  if count > 0 { holes_are_few(said, pace, cough, count - 1) }
}

proof fn only_a_hole_changes_a_word(party: Party, seat: Int, said: [Text], word: Int, cough: Int?) {
  require 0 <= seat < party.guests.size and 0 <= word < said.size

  claim rulebook.has_hole(said, word, rulebook.pace_to(party.guests, seat), cough)
    or party.retold_at(seat, said, cough)[word] == said[word]
}

proof fn each_hole_meets_one_need(aim: Aim, seat: Int, said: [Text], cough: Int?, count: Int) {
  require 0 <= seat < aim.party.guests.size and 0 <= count <= said.size == aim.wishes.size

  claim aim.needed_by(seat, said, count)
    <= aim.needed_by(seat + 1, aim.party.retold_at(seat, said, cough), count)
      + hole_count(said, rulebook.pace_to(aim.party.guests, seat), cough, count)

  if count > 0 {
    word = count - 1
    each_hole_meets_one_need(aim, seat, said, cough, word)
    only_a_hole_changes_a_word(aim.party, seat, said, word, cough)
    drift.word_is_taken_alone(aim.party, seat, said, word, cough)
  }
}

// So nothing hopeful can come of a message that the search has given up on.
pub proof fn hope_comes_from_hope(aim: Aim, seat: Int, said: [Text], cough: Int?) {
  require 0 <= seat < aim.party.guests.size
  require aim.has_hope(seat + 1, aim.party.retold_at(seat, said, cough))

  claim aim.has_hope(seat, said)

  each_hole_meets_one_need(aim, seat, said, cough, said.size)
  holes_are_few(said, rulebook.pace_to(aim.party.guests, seat), cough, said.size)
}

pub proof fn hope_is_met_at_the_host(aim: Aim) {
  spec last = aim.party.guests.size
  claim every coughs: Coughs {
    if coughs.size == last {
      aim.has_hope(last, aim.party.relayed(coughs)) == aim.is_met_by(coughs)
    }
  }
}

proof fn ignored_words_need_nothing(aim: Aim, seat: Int, a: [Text], b: [Text], count: Int) {
  require 0 <= seat <= aim.party.guests.size and 0 <= count <= a.size
  require a.size == aim.wishes.size and b.size == aim.wishes.size
  require every word, wish in aim.wishes { wish == :ignored or a[word] == b[word] }

  claim aim.needed_by(seat, a, count) == aim.needed_by(seat, b, count)

  if count > 0 { ignored_words_need_nothing(aim, seat, a, b, count - 1) }
}

// Putting the ignored words back before a chain's last turn makes no difference to the rest.
pub proof fn focus_loses_nothing(aim: Aim, coughs: [Int?]) {
  require 0 < coughs.size <= aim.party.guests.size

  spec seat = coughs.size - 1
  spec said = aim.party.relayed(coughs[..seat])
  spec retold = aim.party.retold_at(seat, aim.focused(said), coughs[seat])
  spec whole = aim.party.relayed(coughs)
  claim aim.focused(retold) == aim.focused(whole)
  claim aim.has_hope(seat + 1, retold) == aim.has_hope(seat + 1, whole)

  drift.shape_is_kept(aim.party, coughs[..seat])
  prove every word, wish in aim.wishes { wish == :ignored or retold[word] == whole[word] } by {
    if wish != :ignored {
      drift.other_words_dont_matter(aim.party, seat, aim.focused(said), said, word, coughs[seat])
    }
  }

  ignored_words_need_nothing(aim, seat + 1, retold, whole, whole.size)
}

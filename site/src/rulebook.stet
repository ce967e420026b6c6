// The game's rules, written out plainly for the claims to refer to. None of this is ever run, and
// it uses nothing of the code that it judges, apart from the guests' words and paces.
import ./guests { Guest }

// A letter leaves the speaker's mouth after those before it, and a gap for each earlier word.
pub spec fn place_of(said: [Text], word: Int, letter: Int) -> Int {
  require 0 <= word <= said.size

  said[..word].sum(earlier => earlier.size) + word + letter
}

// A letter stays in the air for `pace` beats, and a cough on any of them blots it out.
pub spec fn is_caught(place: Int, pace: Int, cough: Int?) -> Bool {
  cough is some(beat) and 0 <= beat - place < pace
}

// A guess fits a word if it's as long, and has each letter that was heard clearly.
pub spec fn fits(guess: Text, said: [Text], word: Int, pace: Int, cough: Int?) -> Bool {
  require 0 <= word < said.size

  guess.size == said[word].size and every i in 0..guess.size {
    is_caught(place_of(said, word, i), pace, cough) or guess[i] == said[word][i]
  }
}

pub spec fn has_hole(said: [Text], word: Int, pace: Int, cough: Int?) -> Bool {
  require 0 <= word < said.size

  any i in 0..said[word].size { is_caught(place_of(said, word, i), pace, cough) }
}

// Whether a guess fits some word that the cough makes a hole in.
pub spec fn fits_a_hole(guess: Text, said: [Text], pace: Int, cough: Int?) -> Bool {
  any word in 0..said.size {
    has_hole(said, word, pace, cough) and fits(guess, said, word, pace, cough)
  }
}

// A listener takes a word for the first of theirs that fits, or else for what it really was.
pub spec fn taken_for(interests: [Text], said: [Text], word: Int, pace: Int, cough: Int?) -> Text {
  require 0 <= word < said.size

  interests.first_where(guess => fits(guess, said, word, pace, cough)) else said[word]
}

pub spec fn retold(interests: [Text], said: [Text], pace: Int, cough: Int?) -> [Text] {
  claim result.size == said.size
  claim every word in 0..said.size {
    result[word] == taken_for(interests, said, word, pace, cough)
  }

  range_list(0, said.size).map(word => taken_for(interests, said, word, pace, cough))
}

// A whisper goes at its speaker's pace, and the host whispers one letter at a time.
pub spec fn pace_to(guests: [Guest], seat: Int) -> Int {
  require 0 <= seat <= guests.size

  if seat == 0 { 1 } else { guests[seat - 1].pace }
}

// Each guest in turn retells what the one before said, from their own list.
pub spec fn relayed(opening: [Text], guests: [Guest], coughs: [Int?]) -> [Text] {
  require coughs.size <= guests.size

  claim result.size == opening.size

  if coughs.is_empty() { return opening }
  seat = coughs.size - 1
  said = relayed(opening, guests, coughs[..seat])
  retold(guests[seat].interests(), said, pace_to(guests, seat), coughs[seat])
}

pub spec fn cough_count(coughs: [Int?]) -> Int { coughs.count(cough => cough is not none) }

pub spec fn goes_on_from(coughs: [Int?], done: [Int?]) -> Bool {
  done.size <= coughs.size and coughs[..done.size] == done
}

// The beats from the first letter's leaving to the last one's landing.
pub spec fn beat_count(said: [Text], pace: Int) -> Int { said.join(" ").size + pace - 1 }

// A cough before or after those beats changes nothing, so they're all that a player needs.
pub proof fn stray_cough_is_wasted(interests: [Text], said: [Text], pace: Int, cough: Int?) {
  claim if not (cough is some(beat) and 0 <= beat < beat_count(said, pace)) {
    retold(interests, said, pace, cough) == said
      and every word in 0..said.size { not has_hole(said, word, pace, cough) }
  }

  // Every letter's place is within the phrase, so such a cough catches none.
  prove every word in 0..said.size {
    every i in 0..said[word].size { 0 <= place_of(said, word, i) < said.join(" ").size }
  } by {
    places_follow_the_spelling(said, word, i)
  }
}

// A letter's place is where it stands in the phrase as that's written out.
pub proof fn places_follow_the_spelling(said: [Text], word: Int, letter: Int) {
  require 0 <= word < said.size and 0 <= letter < said[word].size

  spec place = place_of(said, word, letter)
  claim 0 <= place < said.join(" ").size and said.join(" ")[place] == said[word][letter]

  if word < said.size - 1 {
    places_follow_the_spelling(said[..said.size - 1], word, letter)
  }
}

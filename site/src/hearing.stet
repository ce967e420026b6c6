// What a listener hears through a cough, and what they make of it.
import ./phrase { Pace, Phrase, is_in_flight, start_of }
import ./rulebook

// A word as it reached the ear, with none for each letter that was blotted out.
pub type Heard = List<u8?>

// One whisper from a mouth to an ear, with the beat on which someone coughed over it, if they did.
pub data Whisper { said: Phrase, pace: Pace, cough: Int? = none }

pub fn Whisper.is_blotted(self, place: Int) -> Bool {
  claim result == rulebook.is_caught(place, @pace, @cough)

  @cough is some(beat) and is_in_flight(place, beat, @pace)
}

pub fn Whisper.heard(self, word: Int) -> Heard {
  require 0 <= word < @said.size

  // A cough blots out the letters that are in flight, and no others.
  claim result.size == @said[word].size
  claim every i in 0..result.size {
    if @cough is some(beat) and is_in_flight(start_of(@said, word) + i, beat, @pace) {
      result[i] is none
    } else {
      result[i] == @said[word][i]
    }
  }

  claim (any letter in result { letter is none }) == rulebook.has_hole(@said, word, @pace, @cough)
  claim every guess: Text {
    matches(guess, result) == rulebook.fits(guess, @said, word, @pace, @cough)
  }

  start = start_of(@said, word)
  letters = @said[word]
  List.filled_by(letters.size, i => if @is_blotted(start + i) { none } else { some(letters[i]) })
}

pub fn has_hole(heard: [u8?]) -> Bool { heard.any(letter => letter is none) }

pub spec fn matches(word: Str, heard: [u8?]) -> Bool {
  word.size == heard.size and every i in 0..heard.size { heard[i] is none or heard[i] == word[i] }
}

pub fn fits(word: Str, heard: [u8?]) -> Bool {
  claim result == matches(word, heard)

  if word.size != heard.size { return false }
  for i, letter in heard {
    if letter is some(clear) and clear != word[i] { return false }
  }

  true
}

// The word that a listener puts in a hole. Their `interests` are ranked, with the favorite first.
pub fn best_fit(interests: [Text], heard: [u8?]) -> Text? {
  claim (result is none) == (every word in interests { not fits(word, heard) })
  claim if result is some(word) { is_first_to_fit(word, interests, heard) }

  rank = try interests.find_where(word => fits(word, heard))
  interests[rank]
}

spec fn is_first_to_fit(word: Str, interests: [Text], heard: [u8?]) -> Bool {
  fits(word, heard) and any rank in 0..interests.size {
    interests[rank] == word and every higher in 0..rank { not fits(interests[higher], heard) }
  }
}

// Whether `retold` has each letter that was heard clearly, in the place where it was said.
spec fn keeps_clear_letters(whisper: Whisper, retold: [Text]) -> Bool {
  retold.size == whisper.said.size and every w, word in whisper.said {
    retold[w].size == word.size
      and every i in 0..word.size { whisper.heard(w)[i] is none or retold[w][i] == word[i] }
  }
}

// What the listener passes on. If none of their words fits a hole, they guess what was really said.
pub fn Whisper.retold_by(self, interests: [Text]) -> Phrase {
  claim result == rulebook.retold(interests, @said, @pace, @cough)
  claim keeps_clear_letters(self, result)
  claim every w in 0..@said.size {
    if any word in interests { fits(word, @heard(w)) } {
      is_first_to_fit(result[w], interests, @heard(w))
    } else {
      result[w] == @said[w]
    }
  }

  // Nobody mishears in a quiet room.
  claim if @cough is none { result == @said }

  List.filled_by(@said.size, w => {
    heard = @heard(w)
    if has_hole(heard) { best_fit(interests, heard) else @said[w] } else { @said[w] }
  })
}

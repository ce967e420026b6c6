// A phrase, and when each of its letters is in the air.
//
// Each letter has a place, counted from 0, and so has the gap after each word. A whisper is timed
// in beats, and the letter at place n leaves the speaker's mouth on beat n.
import ./rulebook

pub type Phrase = List<Text>

// How many beats a letter stays in the air, which is also the most that are in flight at once.
pub type Pace = Int where 1 <= it <= 3

pub fn parse(text: Str) -> Phrase { text.words().list().map(word => Text(word)) }

pub fn spell(phrase: [Text]) -> Text { phrase.join(" ") }

// The place of the first letter of a word.
pub fn start_of(phrase: [Text], word: Int) -> Int {
  claim result == rulebook.place_of(phrase, word, 0)

  phrase[..word].sum(earlier => earlier.size + 1)
}

pub fn is_in_flight(place: Int, beat: Int, pace: Pace) -> Bool {
  // It left the mouth less than `pace` beats ago.
  claim result == (0 <= beat - place < pace)

  place <= beat < place + pace
}

// The beats from the first letter's leaving to the last one's landing.
pub fn beat_count(phrase: [Text], pace: Pace) -> Int {
  claim result == rulebook.beat_count(phrase, pace)

  // A cough can catch a letter on the last of these beats, and not on the one after.
  claim if phrase.last() is some(last) {
    place = rulebook.place_of(phrase, phrase.size - 1, last.size - 1)
    result == place + pace
  }

  spell(phrase).size + pace - 1
}

// A whisper's letters one by one, as they're shown.
import ./hearing { Whisper }
import ./phrase
import ./round { Round }
import ./rulebook

pub type Progress = unsaid | flying | landed

pub data Tile { key place: Int, letter: Char, is_blotted: Bool }

// Whether a tile stands for letter `i` of word `w`.
spec fn Tile.shows(self, whisper: Whisper, w: Int, i: Int) -> Bool {
  require 0 <= w < whisper.said.size and 0 <= i < whisper.said[w].size

  @place == rulebook.place_of(whisper.said, w, i)
    and @letter == Char(whisper.said[w][i])
    and @is_blotted == rulebook.is_caught(@place, whisper.pace, whisper.cough)
}

// The tiles of each word.
pub fn of(whisper: Whisper) -> List<List<Tile>> {
  claim result.size == whisper.said.size
  claim every w, word in result {
    word.size == whisper.said[w].size and every i, tile in word { tile.shows(whisper, w, i) }
  }

  List.filled_by(whisper.said.size, word => {
    start = phrase.start_of(whisper.said, word)
    List.filled_by(whisper.said[word].size, i => Tile {
      place: start + i,
      letter: Char(whisper.said[word][i]),
      is_blotted: whisper.is_blotted(start + i),
    })
  })
}

pub fn plain(said: phrase.Phrase) -> List<List<Tile>> { of(Whisper { said, pace: 1 }) }

pub fn Tile.progress(self, beat: Int, pace: phrase.Pace) -> Progress {
  claim (result == :flying) == rulebook.is_caught(@place, pace, beat)
  claim (result == :unsaid) == (beat < @place)

  if phrase.is_in_flight(@place, beat, pace) {
    :flying
  } else if beat < @place {
    :unsaid
  } else {
    :landed
  }
}

// The letters to draw in the air.
pub fn in_flight(whisper: Whisper, beat: Int) -> List<Tile> {
  // They're the ones that a cough on this beat would catch, and no others.
  claim every tile in result {
    rulebook.is_caught(tile.place, whisper.pace, beat) and any w, word in whisper.said {
      any i in 0..word.size { tile.shows(whisper, w, i) }
    }
  }

  claim every w, word in whisper.said {
    every i in 0..word.size {
      if rulebook.is_caught(rulebook.place_of(whisper.said, w, i), whisper.pace, beat) {
        any tile in result { tile.shows(whisper, w, i) }
      }
    }
  }

  of(whisper).flat_map(word => word.filter(tile => tile.progress(beat, whisper.pace) == :flying))
}

// After a press, the listener misses just the letters that were in the air on its beat. `after`
// is as `Round.cough_on` claims to leave it.
pub proof fn press_blots_what_was_in_the_air(
  before: Round,
  after: Round,
  beat: Int,
  w: Int,
  i: Int,
) {
  require identical(after.dinner, before.dinner)
    and after.done == before.done
    and after.cough == beat

  spec drawn = before.whisper_to(before.seat())
  spec coughed = after.whisper_to(after.seat())
  claim if 0 <= w < drawn.said.size and 0 <= i < drawn.said[w].size {
    (coughed.heard(w)[i] is none) == any tile in in_flight(drawn, beat) { tile.shows(drawn, w, i) }
  }
}

pub fn Tile.face(self) -> Text {
  if @is_blotted { "?" } else { "{@letter}" }
}

pub fn spell(word: [Tile]) -> Text { word.map(tile => tile.face()).join("") }

// A word that a cough made a hole in, such as "?oat", and what the listener took it for.
pub data Hole { said: Text, heard: Text, guess: Text }

// Each of the first `count` words that has a hole, with the word that's retold in its place.
spec fn pairs(whisper: Whisper, retold: [Text], count: Int) -> [(Text, Text)] {
  require count <= whisper.said.size and count <= retold.size

  if count <= 0 { return [] }
  w = count - 1
  earlier = pairs(whisper, retold, w)
  if not rulebook.has_hole(whisper.said, w, whisper.pace, whisper.cough) { return earlier }
  earlier + [(whisper.said[w], retold[w])]
}

pub fn holes(whisper: Whisper, retold: [Text]) -> List<Hole> {
  require retold.size == whisper.said.size

  // There's one for each word with a hole, and it pairs that word with its own retelling.
  claim result.map(hole => (hole.said, hole.guess)) == pairs(whisper, retold, whisper.said.size)

  var found = List<Hole>()
  for word, tiles in of(whisper) {
    invariant found.map(hole => (hole.said, hole.guess)) == pairs(whisper, retold, word)

    if not tiles.any(tile => tile.is_blotted) { continue }
    found.push(Hole { said: whisper.said[word], heard: spell(tiles), guess: retold[word] })
  }

  found
}

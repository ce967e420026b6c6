// A whisper's letters one by one, as they're shown.
import ./hearing { Whisper }
import ./phrase

pub type Progress = unsaid | flying | landed

pub data Tile { key place: Int, letter: Char, is_blotted: Bool }

// The tiles of each word.
pub fn of(whisper: Whisper) -> List<List<Tile>> {
  List.filled_by(whisper.said.size, word => {
    start = phrase.start_of(whisper.said, word)
    List.filled_by(whisper.said[word].size, i => Tile {
      place: start + i,
      letter: Char(whisper.said[word][i]),
      is_blotted: whisper.is_blotted(start + i),
    })
  })
}

pub fn plain(said: phrase.Phrase) -> List<List<Tile>> { of(Whisper { said, pace: 1 }) }

pub fn Tile.progress(self, beat: Int, pace: phrase.Pace) -> Progress {
  if phrase.is_in_flight(@place, beat, pace) {
    :flying
  } else if beat < @place {
    :unsaid
  } else {
    :landed
  }
}

pub fn in_flight(whisper: Whisper, beat: Int) -> List<Tile> {
  of(whisper).flat_map(word => word.filter(tile => tile.progress(beat, whisper.pace) == :flying))
}

pub fn Tile.face(self) -> Text {
  if @is_blotted { "?" } else { "{@letter}" }
}

pub fn spell(word: [Tile]) -> Text { word.map(tile => tile.face()).join("") }

// A word that a cough made a hole in, such as "?oat", and what the listener took it for.
pub data Hole { said: Text, heard: Text, guess: Text }

pub fn holes(whisper: Whisper, retold: [Text]) -> List<Hole> {
  var found = List<Hole>()
  for word, tiles in of(whisper) {
    if not tiles.any(tile => tile.is_blotted) { continue }
    found.push(Hole { said: whisper.said[word], heard: spell(tiles), guess: retold[word] })
  }

  found
}

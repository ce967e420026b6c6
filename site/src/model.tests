// The game played the slow way, from the brief. It shares no code with the game or the rulebook.
import ./guests { Guest }

// The message with a "?" for each letter that's in the air on this beat.
pub fn blot(said: Str, pace: Int, beat: Int) -> Text {
  var heard = ""
  for place, letter in said.bytes {
    heard.push(if letter != ' ' and beat - pace < place <= beat { '?' } else { letter })
  }

  heard
}

fn guess(interests: [Text], said: Str, heard: Str) -> Text {
  if heard == said { return said }
  for word in interests {
    if word.size != heard.size { continue }
    var clashes = 0
    for i, letter in heard.bytes {
      if letter != '?' and letter != word[i] { clashes += 1 }
    }

    if clashes == 0 { return word }
  }

  said
}

pub fn retell(guest: Guest, said: Str, pace: Int, beat: Int) -> Text {
  heard = blot(said, pace, beat)
  (words, holed) = (said.words().list(), heard.words().list())
  List.filled_by(words.size, w => guess(guest.interests(), words[w], holed[w])).join(" ")
}

// Each message that can get back to the host, with each number of coughs that brings it about.
pub fn endings(opening: Str, company: [Guest]) -> Set<(Text, Int)> {
  var reached = Set.of([(Text(opening), 0)]), pace = 1
  for guest in company {
    for (said, coughs) in copy reached {
      for beat in -2..said.size + 5 { reached.add((retell(guest, said, pace, beat), coughs + 1)) }
    }

    pace = guest.pace
  }

  reached
}

import random
import ./guests { Guest }
import ./model
import ./phrase { parse, spell }

// Each word's menu, where "_" in `chosen` is a blank and a word with no menu gives "".
fn menus_at(opening: Str, guests: List<Guest>, chosen: Str) -> List<Text> {
  party = Party { opening: parse(opening), guests }
  choices = parse(chosen).map(word => if word == "_" { none } else { some(word) })
  List.filled_by(choices.size, word => {
    if can_change(party, word) { spell(offers(party, choices, word)) } else { "" }
  })
}

test "a choice in one menu narrows the others, and not itself" {
  expect menus_at("take my coat", [:sailor, :farmer], "_ _ _")
    == ["rake take wake", "", "boat boot coat colt goat"]
  expect menus_at("take my coat", [:sailor, :farmer], "_ _ boot")
    == ["take", "", "boat boot coat colt goat"]
  expect menus_at("take my coat", [:farmer, :sailor], "_ _ _")[2] == "boat coat colt goat"
}

test "a cough across two words can force a change on the other" {
  expect menus_at("hot tea", [:soprano, :farmer], "_ _")[0] == "cow hen hit hog hot oat"
  expect menus_at("hot tea", [:soprano, :farmer], "hog _")[1] == "pea"
  expect menus_at("hot tea", [:soprano, :farmer], "_ tea")[0] == "cow hen hit hot oat"
}

test "only a word that can change has a menu" {
  expect menus_at("good morning", [:sailor], "_ _") == ["", ""]
  expect menus_at("my coat is in the hall", [:sailor], "_ _ _ _ _ _")
    == ["", "boat coat", "", "", "", "hall haul hull"]
}

// Three or four words, and up to four guests, of whom Dame Aria is often one.
fn any_party(edit rng: random.Rng) -> Party {
  words = Guest.all.flat_map(guest => guest.interests().filter(word => word.size <= 4))
  opening: List<Text> = List.filled_by(3 + rng.below(2), _ => {
    if rng.below(6) == 0 { "a" } else { words[rng.below(words.size)] }
  })

  var guests = Guest.all.filter(guest => guest != :soprano)
  rng.shuffle(edit guests)
  guests.insert(rng.below(4), :soprano)
  Party { opening, guests: guests[..1 + rng.below(4)] }
}

test "the menus agree with the slow model, as they're filled and blanked in any order" (seed: u32) {
  set_time_limit(120s)
  var rng = random.new(seed)
  party = any_party(edit rng)
  endings = model.endings(spell(party.opening), party.guests).keys().map(ending => parse(ending.0))
  var chosen: Choices = party.opening.map(_ => none)
  for _ in 0..8 {
    word = rng.below(chosen.size)
    chosen[word] = none
    fitting =
      endings.filter(ending => every i, choice in chosen { choice is none or choice == ending[i] })

    offered = offers(party, chosen, word)
    expect offered == Set.of(fitting.map(ending => ending[word])).keys().sorted()
    expect can_change(party, word) == endings.any(ending => ending[word] != party.opening[word])
    if rng.below(5) > 0 { chosen[word] = offered[rng.below(offered.size)] }
  }
}

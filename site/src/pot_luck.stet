// Makes up a dinner from a table's number, which gives the same dinner to everyone.
//
// It seats guests one at a time, and coughs at each of them at random. Most such chains end in
// nonsense, so it goes on until one ends in something worth saying.
import random { Rng }
import ./dinner { Dinner }
import ./guests { Guest }
import ./party { Party }
import ./phrase { Phrase, parse }
import ./routes

pub const table_count = 999

pub type TableNumber = Int where 1 <= it <= table_count

const guest_count = 4
const lowest_par = 3

type Role = thing | quality | deed | place

// A word that's marked with a role may end up as any of that role's words. The rest have to stay.
const small_talk: List<Text> = [
  "the soup:thing is cold:quality",
  "pass:deed the salt:thing",
  "my coat:thing is in the hall:place",
  "the bus:thing is late:quality",
  "the lawn:thing is wet:quality",
  "shut:deed the door:thing",
  "ring:deed the bell:thing",
  "the post:thing is late:quality",
  "my hat:thing is in the car:place",
  "take:deed my coat:thing",
  "the room:thing is warm:quality",
  "the wine:thing is fine:quality",
  "the cab:thing is in the lane:place",
  "the rug:thing is old:quality",
  "fill:deed the jug:thing",
  "call:deed the vet:thing",
  "that vase:thing is nice:quality",
  "the milk:thing is in the jug:place",
  "the house:thing is damp:quality",
  "this ham:thing is good:quality",
  "fold:deed the map:thing",
  "lock:deed the gate:thing",
  "the lamp:thing is dim:quality",
  "mind:deed the step:thing",
]

const role_words: List<List<Text>> = Role.all.map(role => parse(words_for(role)))

fn words_for(role: Role) -> Str {
  match role {
    :thing => """
      boat ship fish cod gull seal crab eel tuna clam whale shark squid goat cow pig hen lamb bull
      calf ram egg mule foal duck dog hog cat rat bean leek pear worm mole boot goose horse sheep
      mouse nun monk lord halo dove harp saint angel devil choir army tank bomb spy hero king moat
      jury wig heir thief toe nose foot bank cake pie ham bun cook fig yam lion ape yak bear boar
      wolf frog toad moth wasp slug ant bee emu gnu elk fox deer hare swan puma yeti tiger camel
      moose snake sloth ghost moon tomb bat owl newt imp elf crow witch beast troll tuba drum gong
      diva cult
      """
    :quality => """
      wet damp lost sunk ripe holy evil meek wise kind bad bold mad fake foul sane free ill sore
      pale sick bald numb gold sold rich poor mean cheap raw sour tame wild huge big grim odd gone
      sad loud flat vain brave mine
      """
    :deed => """
      sail sink milk feed love save duel sack jail free hide cure heal sell rent hire fire pawn
      bake boil cook mash peel tame fear bury kiss
      """
    :place => """
      boat ship sea bunk raft barn hay mud cart sty shed pond pail pew font ark tomb choir army
      tank fort tent moat jail jury wig dock bed bath bank safe soup cake pie jam pan pot stew
      oven gin gravy cave lake bog nest band tuba drum will rum keg wine
      """
  }
}

pub fn dinner(number: TableNumber) -> Dinner {
  var rng = random.new(number)
  loop {
    if attempt(edit rng) is some(found) and found.par() >= lowest_par { return found }
  }
}

fn attempt(edit rng: Rng) -> Dinner? {
  pattern = parse(try rng.choice(small_talk))
  var party = Party { opening: pattern.map(part => Text(part.cut(':').0)), guests: [] }
  var message = party.opening
  for _ in 0..guest_count { message = try seat_mishearer(edit party, message, edit rng) }

  new_words = message.count(word => not party.opening.has(word))
  if new_words < 2 or not makes_sense(message, pattern) { return none }
  Dinner.aiming_at(party, message)
}

// Adds a guest who can be made to mishear the message, and returns what they might pass on.
fn seat_mishearer(edit party: Party, message: Phrase, edit rng: Rng) -> Phrase? {
  var unseated = Guest.all.filter(guest => not party.guests.has(guest))
  rng.shuffle(edit unseated)
  seat = party.guests.size
  for guest in unseated {
    party.guests.push(guest)
    if rng.choice(routes.mishearings(party, seat, message).keys()) is some(retold) { return retold }
    party.guests.truncate(seat)
  }

  none
}

fn makes_sense(message: [Text], pattern: [Text]) -> Bool {
  for i, part in pattern {
    (said, role_name) = part.cut(':')
    if message[i] == said { continue }
    role = Role.from_name(role_name else "") else return false
    if not role_words[Int(role)].has(message[i]) { return false }
  }

  true
}

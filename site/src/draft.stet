// A table that the player is laying.
import ./guests { Guest }
import ./menus { Choices }
import ./party { Party }
import ./phrase { Phrase, parse, spell }
import ./private_dinner { Fault, Plan, PrivateDinner, most_guests, tidy }

// The party's opening is what's `typed` once it's tidied, and is empty while that has a `fault`.
pub type Draft {
  pub readonly typed: Text = "",
  pub readonly fault: Fault? = none,
  pub readonly party: Party = Party { opening: [], guests: [] },
  pub readonly chosen: Choices = [],
}
  claim @chosen.size == @party.opening.size

pub fn Draft.new() -> Draft { Draft {} }

pub fn Draft.of(laid: PrivateDinner) -> Draft {
  party = laid.dinner.party
  Draft { typed: spell(party.opening), party, chosen: laid.dinner.target.map(word => some(word)) }
}

pub fn Draft.write(edit self, typed: Str) {
  @typed = typed
  @fault = none
  tidied = tidy(typed) catch fault {
    @fault = fault
    ""
  }

  @change_party(Party { opening: parse(tidied), guests: @party.guests })
}

pub fn Draft.has_room(self) -> Bool { @party.guests.size < most_guests }

// Seats a guest after the others, or sends away one who's seated.
pub fn Draft.toggle(edit self, guest: Guest) {
  if @party.guests.has(guest) {
    @reseat(@party.guests.filter(other => other != guest))
  } else if @has_room() {
    @reseat(@party.guests + [guest])
  }
}

pub fn Draft.reseat(edit self, take guests: List<Guest>) {
  @change_party(Party { opening: @party.opening, guests })
}

fn Draft.change_party(edit self, take party: Party) {
  // No choice outlasts the message and the seating that it was offered for.
  claim @party == party
  claim if party == old @party {
    @chosen == old @chosen
  } else {
    every choice in @chosen { choice is none }
  }

  if party == @party { return }
  @chosen = List.filled(party.opening.size, none)
  @party = party
}

pub fn Draft.choose(edit self, word: Int, take choice: Text?) { @chosen[word] = choice }

// This is none until there's a menu, and every menu is filled.
pub fn Draft.plan(self) -> Plan? {
  var target = Phrase(), has_menu = false
  for word, said in @party.opening {
    if menus.can_change(@party, word) {
      has_menu = true
      target.push(try @chosen[word])
    } else {
      target.push(said)
    }
  }

  if not has_menu { return none }
  Plan { message: spell(@party.opening), guests: @party.guests, target: spell(target) }
}

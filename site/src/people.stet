// Everyone at the table. Chairs are counted from the host's, so the guest in seat 0 has chair 1.
import ./guests { Guest }
import ./party { Party }
import ./scene/costumes { Costume }

pub type Person = host | guest(Guest)

pub fn Person.title(self) -> Str {
  if self is :guest(guest) { guest.title } else { "Lady Drone" }
}

pub fn Person.costume(self) -> Costume {
  if self is :guest(guest) { costumes.of(guest) } else { costumes.host }
}

pub fn chair_count(party: Party) -> Int { party.guests.size + 1 }

// The count goes on round the table, so the chair after the last guest's is the host's again.
pub fn in_chair(party: Party, chair: Int) -> Person {
  place = chair % chair_count(party)
  if place == 0 { :host } else { :guest(party.guests[place - 1]) }
}

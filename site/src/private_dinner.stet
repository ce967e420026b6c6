// A dinner that a player has made up, and the address that gives it to a friend.
import json { Json }
import ./dinner { Dinner }
import ./guests { Guest }
import ./party { Party }
import ./phrase { parse, spell }

const longest_message = 22
pub const most_guests = 6

// Why a table can't be laid.
pub table Fault | reason: Str {
  not_letters   | "Use only the letters A to Z and spaces."
  too_long      | "Lady Drone can manage 22 letters and spaces at most."
  no_message    | "There's no message for Lady Drone to whisper."
  no_guests     | "Nobody has been invited."
  stranger      | "It names someone who isn't one of the eleven guests."
  seated_twice  | "No guest can be seated twice."
  overcrowded   | "There's room for six guests at most."
  no_target     | "There's no target."
  unchanged     | "The target is the same as the message."
  no_chain      | "No chain of coughs delivers that target."
}

// A table as it's asked for, which may not be one that can be laid.
pub data Plan { message: Text, guests: List<Guest>, target: Text }
pub Plan is Json

// Like every Dinner, it has a target that some chain of coughs delivers.
pub type PrivateDinner { pub readonly dinner: Dinner }
  claim 1 <= @dinner.party.guests.size <= 6 and are_all_different(@dinner.party.guests)
  claim @dinner.target != @dinner.party.opening

pub fn are_all_different(guests: [Guest]) -> Bool {
  every later in 0..guests.size {
    every earlier in 0..later { guests[earlier] != guests[later] }
  }
}

spec fn is_allowed(party: Party, target: [Text]) -> Bool {
  1 <= party.guests.size <= 6
    and are_all_different(party.guests)
    and target != party.opening
    and party.can_deliver([], target)
}

// The dialog, an address and a saved table all come through here.
pub fn PrivateDinner.new(plan: Plan) -> PrivateDinner {
  // It's the table that was asked for.
  claim if succeeds {
    result.dinner.party.opening == parse(tidy(plan.message))
      and result.dinner.party.guests == plan.guests
      and result.dinner.target == parse(tidy(plan.target))
  }

  // No table that keeps the rules is refused.
  claim if tidy(plan.message) returns said and tidy(plan.target) returns wanted {
    succeeds == is_allowed(Party { opening: parse(said), guests: plan.guests }, parse(wanted))
  }

  opening = parse(tidy(plan.message))
  if opening.is_empty() { fail Fault.no_message }
  if plan.guests.is_empty() { fail Fault.no_guests }
  for seat, guest in plan.guests {
    if plan.guests[..seat].has(guest) { fail Fault.seated_twice }
  }

  if plan.guests.size > most_guests { fail Fault.overcrowded }
  target = parse(tidy(plan.target))
  if target.is_empty() { fail Fault.no_target }
  if target == opening { fail Fault.unchanged }
  party = Party { opening, guests: plan.guests }
  PrivateDinner { dinner: Dinner.aiming_at(party, target) else fail Fault.no_chain }
}

// For a dinner that's known to keep the rules, which saves searching for its chain again.
pub fn PrivateDinner.of(take dinner: Dinner) -> PrivateDinner {
  proved require 1 <= dinner.party.guests.size <= 6 and are_all_different(dinner.party.guests)
  proved require dinner.target != dinner.party.opening

  claim identical(result.dinner, dinner)

  PrivateDinner { dinner }
}

// However a table was asked for, this is the same for the same message, seating and target.
pub fn PrivateDinner.plan(self) -> Plan {
  party = @dinner.party
  Plan { message: spell(party.opening), guests: party.guests, target: spell(@dinner.target) }
}

pub fn tidy(typed: Str) -> Text {
  if not typed.bytes.all(byte => byte is 'a'..='z' | 'A'..='Z' | ' ') { fail Fault.not_letters }
  tidied = spell(parse(typed.lower_ascii()))
  if tidied.size > longest_message { fail Fault.too_long }
  tidied
}

fn last_name(guest: Guest) -> Text { (guest.title.cut(' ').1 else guest.title).lower_ascii() }

// Reads the values of `?say=`, `&guests=` and `&target=`.
pub fn Plan.read(say: Str, names: Str, target: Str) -> Plan {
  var guests = List<Guest>()
  if not names.is_empty() {
    for name in names.lower_ascii().split(',') {
      guests.push(Guest.all.first_where(guest => last_name(guest) == name) else fail Fault.stranger)
    }
  }

  Plan { message: say, guests, target }
}

// A hole in an Href would write a space as %20 and a comma as %2C, which is harder to read.
pub fn Plan.address(self) -> Href {
  say = @message.bytes.percent_encode(space_is_plus: true)
  names = @guests.map(last_name).join(",")
  target = @target.bytes.percent_encode(space_is_plus: true)
  safe_href("?say={say}&guests={names}&target={target}") else panic("a query is a safe address")
}

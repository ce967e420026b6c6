import random
import ./menus

test tidy {
  "  Take  my COAT "             => "take my coat"
  "   "                          => ""
  "my coat is in the hall"       => "my coat is in the hall"
  " my  coat  is  in the hall  " => "my coat is in the hall"
}

expect tidy("my coats is in the hall") fails Fault.too_long

test "anything but a letter or a space is refused, and that's said before the length is" {
  stray = each("'", "1", "\t", "\n", "\u{a0}", "é", "\u{212a}", "@", "[", "`", "\{", "+")
  expect tidy("it{stray}s cold") fails Fault.not_letters
  expect tidy("my coats is in the hall{stray}") fails Fault.not_letters
}

fn lay(say: Str, names: Str, target: Str) -> PrivateDinner {
  PrivateDinner(Plan.read(say, names, target))
}

test "a table has one address, however it was spelled" {
  laid = lay(" Take  My Coat", "Brine,FURROW", "TAKE MY BOOT ")
  expect laid.dinner.party.guests == [:sailor, :farmer] and laid.dinner.par() == 2
  expect "{laid.plan().address()}" == "?say=take+my+coat&guests=brine,furrow&target=take+my+boot"
}

test "each guest is known by their last name" {
  names = "brine,furrow,pew,blast,gavel,lancet,sterling,roux,atlas,zora,aria"
  expect Plan.read("", names, "").guests == Guest.all
}

test "a table that the dialog wouldn't allow is refused, for its own reason" {
  (say, names, target, fault) = each(
    ("take my coat!", "brine", "take my boat", Fault.not_letters),
    ("take my coat", "brine", "take my boat!", Fault.not_letters),
    ("my coats is in the hall", "brine", "my coats is in the hull", Fault.too_long),
    (" ", "brine", "take my boat", Fault.no_message),
    ("take my coat", "", "take my boat", Fault.no_guests),
    ("take my coat", "brine,smith", "take my boat", Fault.stranger),
    ("take my coat", "brine,", "take my boat", Fault.stranger),
    ("take my coat", "brine,drone", "take my boat", Fault.stranger),
    ("take my coat", "brine,pew,Brine", "take my boat", Fault.seated_twice),
    ("take my coat", "brine,pew,blast,gavel,roux,zora,aria", "take my boat", Fault.overcrowded),
    ("take my coat", "brine", " ", Fault.no_target),
    ("take my coat", "brine", "Take  my coat", Fault.unchanged),
    ("take my coat", "furrow,brine", "take my boot", Fault.no_chain),
    ("take my coat", "brine", "my boat", Fault.no_chain),
    ("take my coat", "brine", "take my boats", Fault.no_chain),
    ("good morning", "brine", "good evening", Fault.no_chain),
  )

  expect (some(lay(say, names, target)) catch found {
    expect found == fault
    none
  }) is none
}

// Fills the menus at random, as a player might, at a table of up to six.
fn any_plan(edit rng: random.Rng) -> Plan {
  words = Guest.all.flat_map(guest => guest.interests().filter(word => word.size <= 4))
  opening = List.filled_by(1 + rng.below(4), _ => words[rng.below(words.size)])
  var guests = Guest.all.sorted_by(guest => guest.name)
  rng.shuffle(edit guests)
  party = Party { opening, guests: guests[..1 + rng.below(6)] }
  var chosen: menus.Choices = party.opening.map(_ => none)
  for word in 0..chosen.size { chosen[word] = rng.choice(menus.offers(party, chosen, word)) }
  target = chosen.map(choice => choice else panic("a menu was empty"))
  Plan { message: spell(party.opening), guests: party.guests, target: spell(target) }
}

fn value_of(address: Str, name: Str) -> Text {
  for part in address[1..].split('&') {
    if part.strip_prefix("{name}=") is some(value) { return value.replace("+", " ") }
  }

  panic("the address has no {name}")
}

test "whatever the menus make can be laid, and its address gives the same table" (seed: u32) {
  set_time_limit(120s)
  var rng = random.new(seed)
  plan = any_plan(edit rng)
  if plan.target == plan.message { return }
  laid = PrivateDinner(plan)
  address = "{laid.plan().address()}"
  sent = lay(value_of(address, "say"), value_of(address, "guests"), value_of(address, "target"))
  expect sent.plan() == plan and sent.dinner.par() == laid.dinner.par()
}

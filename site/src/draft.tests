// "take my coat" with the Captain and the Farmer, and "take my boot" chosen.
fn boot_draft() -> Draft {
  var draft = Draft()
  draft.write("  Take  my COAT ")
  for guest in [Guest.sailor, :farmer] { draft.toggle(guest) }
  draft.choose(2, "boot")
  expect draft.plan() is none
  draft.choose(0, "take")
  draft
}

const boot = Plan { message: "take my coat", guests: [:sailor, :farmer], target: "take my boot" }

test "a draft has a plan once every menu is filled, and until one is blanked" {
  var draft = boot_draft()
  expect draft.plan() == boot and Draft.of(PrivateDinner(boot)).plan() == boot
  draft.choose(each(0, 2), none)
  expect draft.plan() is none
}

test "the choices stay while the tidied message and the seating do" {
  var draft = boot_draft()
  draft.write("take my coat")
  draft.reseat([:sailor, :farmer])
  expect draft.plan() == boot
}

test "any change to the tidied message or the guests blanks them all, even if it's undone" {
  var draft = boot_draft()
  match each(0..5) {
    0 => draft.write("take by coat")
    1 => draft.write("take my coat!")
    2 => draft.toggle(:bishop)
    3 => draft.toggle(:sailor)
    else => draft.reseat([:farmer, :sailor])
  }

  expect draft.chosen.all(choice => choice is none)
  draft.write("take my coat")
  draft.reseat([:sailor, :farmer])
  expect draft.chosen == [none, none, none] and draft.fault is none
}

test "there's no plan without a message, a guest and a word that can change" {
  (typed, guests) = each(("", 1), ("take my coat", 0), ("good morning", 1), ("it's cold", 1))
  var draft = Draft()
  draft.write(typed)
  draft.reseat(Guest.all[..guests])
  expect draft.plan() is none
}

test "a seventh guest isn't seated" {
  var draft = Draft()
  for guest in Guest.all { draft.toggle(guest) }
  expect draft.party.guests == Guest.all[..6]
}

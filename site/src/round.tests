import ./phrase { spell }
import ./season

// The Captain can turn "cold" into "hold" on beat 11, and the Bishop that into "holy" on beat 14.
fn tea() -> Round { Round(season.invitations[1].dinner()) }

test "each guest gets one cough, and the host none" {
  var round = tea()
  expect round.cough_on(11)
  expect not round.cough_on(4)
  round.pass_on()
  expect spell(round.message()) == "the tea is hold" and not round.is_delivered()
  expect round.cough_on(14)
  round.pass_on()
  expect not round.cough_on(0)
  expect round.is_delivered()
}

test "a message that gets back as anything but the target isn't delivered, and earns no star" {
  var round = tea()
  if each(true, false) { expect round.cough_on(11) }
  round.pass_on()
  round.pass_on()
  expect not round.is_delivered() and round.stars(false) == 0
}

test "winding back undoes a cough along with what it did" {
  var round = tea()
  _ = round.cough_on(4)
  round.pass_on()
  expect spell(round.message()) == "the sea is cold"
  expect round.hint() == :go_back(0)
  round.rewind_to(0)
  expect spell(round.message()) == "the tea is cold"
  expect round.hint() == :cough_on(11)
}

test "following the hints delivers each target in par" {
  var round = Round(season.invitations[each(0..12)].dinner())
  while round.listener() is not none {
    if round.hint() is :cough_on(beat) { expect round.cough_on(beat) }
    round.pass_on()
  }

  expect round.is_delivered() and routes.cough_count(round.done) == round.dinner.par()
}

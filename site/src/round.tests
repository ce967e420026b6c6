import random
import ./occasion { Occasion }
import ./phrase { beat_count, spell }
import ./season

// The Captain can turn "cold" into "hold" on beat 11, and the Bishop that into "holy" on beat 14.
fn tea() -> Round { Round(season.invitations[1].dinner()) }

test "each guest gets one cough, and the host none" {
  var round = tea()
  expect round.cough_on(11)
  expect not round.cough_on(4)
  round.pass_on()
  expect spell(round.message()) == "the tea is hold" and not round.is_delivered()
  expect round.cough_on(14)
  round.pass_on()
  expect not round.cough_on(0)
  expect round.is_delivered()
}

test "a message that gets back as anything but the target isn't delivered, and earns no star" {
  var round = tea()
  if each(true, false) { expect round.cough_on(11) }
  round.pass_on()
  round.pass_on()
  expect not round.is_delivered() and round.stars(false) == 0
}

test "winding back undoes a cough along with what it did" {
  var round = tea()
  _ = round.cough_on(4)
  round.pass_on()
  expect spell(round.message()) == "the sea is cold"
  expect round.hint() == :go_back(0)
  round.rewind_to(0)
  expect spell(round.message()) == "the tea is cold"
  expect round.hint() == :cough_on(11)
}

test "following the hints delivers each target in par" {
  var round = Round(season.invitations[each(0..12)].dinner())
  while round.listener() is not none {
    if round.hint() is :cough_on(beat) { expect round.cough_on(beat) }
    round.pass_on()
  }

  expect round.is_delivered() and routes.cough_count(round.done) == round.dinner.par()
}

// Does as the hints say, with only the coughs that the page lets a player make.
fn follow_hints(edit round: Round) {
  if round.hint() is :go_back(seat) { round.rewind_to(seat) }
  while round.listener() is not none {
    hint = round.hint()
    expect hint is not :go_back(_)
    if hint is :cough_on(beat) {
      whisper = round.whisper_to(round.seat())
      expect 0 <= beat < beat_count(whisper.said, whisper.pace)
      expect round.cough_on(beat)
    }

    round.pass_on()
  }
}

test "following the hints wins in par at every pot luck table" {
  set_time_limit(300s)
  for number in 1..=999 {
    var round = Round(Occasion.pot_luck(number).dinner())
    follow_hints(edit round)
    expect round.is_delivered() and routes.cough_count(round.done) == round.dinner.par()
  }
}

test "the hints lead to a win after any number of turns of wrong coughs" {
  set_time_limit(120s)
  number = each(1..=12)
  dinner = each(Occasion.in_season(number), Occasion.pot_luck(83 * number)).dinner()
  var rng = random.new(number)
  for _ in 0..5 {
    var astray = Round(copy dinner)
    while astray.listener() is not none {
      // Where it can be, the cough is one that changes the message.
      beats = routes.mishearings(dinner.party, astray.seat(), astray.message()).values()
      expect astray.cough_on(rng.choice(beats) else 0)
      astray.pass_on()
      var round = copy astray
      follow_hints(edit round)
      expect round.is_delivered()
    }
  }
}

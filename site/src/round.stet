// One go at a dinner: whose turn it is, and what's been coughed so far.
import ./dinner { Dinner }
import ./guests { Guest }
import ./hearing { Whisper }
import ./party { Coughs }
import ./phrase { Phrase }
import ./routes
import ./rulebook

// `done` has an item for each guest who has passed the message on, and `cough` is the one that the
// guest who's listening now has had.
pub type Round {
  pub readonly dinner: Dinner,
  pub readonly done: Coughs = [],
  pub readonly cough: Int? = none,
}
  claim @done.size <= @dinner.party.guests.size
  // Nobody coughs at the host.
  claim @cough is none or @done.size < @dinner.party.guests.size

pub fn Round.new(take dinner: Dinner) -> Round {
  claim identical(result.dinner, dinner) and result.done.is_empty() and result.cough is none

  Round { dinner }
}

pub fn Round.solved(take dinner: Dinner) -> Round {
  claim result.is_delivered()
  claim identical(result.dinner, dinner) and result.is_in_par()

  done = copy dinner.solution
  Round { dinner, done }
}

// The listener's seat. The host's is the one after the last guest's.
pub fn Round.seat(self) -> Int { @done.size }

// This is none once the message is on its way back to the host.
pub fn Round.listener(self) -> Guest? {
  claim result == @dinner.party.guests.get(@done.size)

  @dinner.party.guests.get(@seat())
}

// Returns false if this guest has had their cough already, or if it's the host who's listening.
pub fn Round.cough_on(edit self, beat: Int) -> Bool {
  claim result == (old @cough is none and @done.size < @dinner.party.guests.size)
  claim identical(self, if result { Round { ..old self, cough: beat } } else { old self })

  if @cough is not none or @listener() is none { return false }
  @cough = beat
  true
}

pub fn Round.pass_on(edit self) {
  claim identical(@dinner, old @dinner)
  claim if old @listener() is none {
    identical(self, old self)
  } else {
    @done == old @done + [old @cough] and @cough is none
  }

  if @listener() is none { return }
  @done.push(@cough.take())
}

// Winds the evening back to before the whisper reached `seat`. The coughs since then never
// happened.
pub fn Round.rewind_to(edit self, seat: Int) {
  require 0 <= seat <= @done.size

  claim identical(@dinner, old @dinner)
  claim @done == (old @done)[..seat] and @cough is none

  @done.truncate(seat)
  @cough = none
}

// The whisper that reached a seat, or that's reaching it now.
pub fn Round.whisper_to(self, seat: Int) -> Whisper {
  require 0 <= seat <= @done.size

  claim result.said == @dinner.party.relayed(@done[..seat])
  claim result.pace == rulebook.pace_to(@dinner.party.guests, seat)
  claim result.cough == (@done + [@cough])[seat]

  cough = if seat < @done.size { @done[seat] } else { @cough }
  Whisper { said: @dinner.party.relay(@done[..seat]), pace: @dinner.party.pace_to(seat), cough }
}

pub fn Round.message(self) -> Phrase {
  claim result == @dinner.party.relayed(@done)

  @dinner.party.relay(@done)
}

// What the listener will pass on.
pub fn Round.retold(self) -> Phrase {
  // It's what the message will be after `pass_on`.
  claim result == @dinner.party.relayed(if @listener() is none { @done } else { @done + [@cough] })

  whisper = @whisper_to(@seat())
  if @listener() is some(guest) { whisper.retold_by(guest.interests()) } else { whisper.said }
}

pub fn Round.is_delivered(self) -> Bool {
  // A round is won just when the message has passed every guest, and come out as the target.
  claim result == @dinner.party.delivers(@done, @dinner.target)

  // Whoever repeats the chain that the target came from wins.
  claim if @done == @dinner.solution { result }

  @listener() is none and @message() == @dinner.target
}

pub fn Round.is_in_par(self) -> Bool {
  claim result
    == (@is_delivered() and rulebook.cough_count(@done) <= rulebook.cough_count(@dinner.solution))

  @is_delivered() and routes.cough_count(@done) <= @dinner.par()
}

pub type StarCount = Int where 0 <= it <= 3

// There's a star for delivering the target, one for doing it in par, and one for doing it unaided.
pub fn Round.stars(self, was_helped: Bool) -> Int {
  claim result == if @is_delivered() { 1 + Int(@is_in_par()) + Int(not was_helped) } else { 0 }

  if not @is_delivered() { return 0 }
  1 + [@is_in_par(), not was_helped].count(is_earned => is_earned)
}

pub type Hint = cough_on(beat: Int) | let_pass | go_back(seat: Int)

// Whether the target is still in reach after the turns before `seat`.
spec fn Round.can_win_from(self, seat: Int) -> Bool {
  0 <= seat <= @done.size and @dinner.party.can_deliver(@done[..seat], @dinner.target)
}

// Whether this guest's turn is `cough` on some shortest way from here to the target.
spec fn Round.is_best_move(self, cough: Int?) -> Bool {
  any route: Coughs {
    @dinner.party.is_shortest(route, @done, @dinner.target)
      and (route + [none])[@done.size] == cough
  }
}

// What to do on this guest's turn, or else the latest turn from which the target is in reach.
pub fn Round.hint(self) -> Hint {
  claim match result {
    :cough_on(beat) => @is_best_move(beat)
    :let_pass => @is_best_move(none)
    :go_back(seat) => seat < @done.size
      and @can_win_from(seat)
      and every later in seat + 1..=@done.size { not @can_win_from(later) }
  }

  for seat in reverse 0..@seat() + 1 {
    invariant every later in seat..=@done.size { not @can_win_from(later) }

    route = routes.shortest(@dinner.party, @done[..seat], @dinner.target) else continue
    if seat < @seat() { return :go_back(seat) }
    return if route.get(seat) is some(some(beat)) { :cough_on(beat) } else { :let_pass }
  }

  // The loop always returns, so a hint is always found.
  prove false
  panic("a dinner can always be won from the start")
}

// The dinner that's being played, and the clock that carries its whisper round the table.
import ./address
import ./frames
import ./guests { Guest }
import ./occasion { Occasion }
import ./people
import ./phrase
import ./preferences
import ./round { Hint, Round }
import ./sound
import ./tiles

// Each guest's turn goes through the first four of these, though they only puzzle over a cough.
pub type Phase = waiting | whispering | puzzling | decided | over

const hurried_beats_a_second = 14.0

// The speaker draws breath for this many beats, which is time to get ready for the first letter.
const breath = 2.0

pub var occasion = address.asked_for
pub var round = Round(@occasion.dinner())
pub var cards = @round.dinner.cards()
pub var phase = Phase.waiting

// The beats since the first letter left the speaker's mouth.
pub var clock = -breath

pub var hint: Hint? = none

// A guest who turned up uninvited as this turn began. They're news until its whisper starts.
var just_arrived: Guest? = none
pub live newcomer = if @phase == :waiting { @just_arrived } else { none }

// Whether the player has seen a hint or the answer since they sat down.
var has_had_help_this_sitting = false

// What that was as the message last got back. The stars go by this, so that looking at the answer
// afterward doesn't take one away.
pub var had_help_before_ending = false

// A dialog is open, so every task that moves the dinner on has to wait.
pub var is_paused = false

var is_let_pass = false

pub live party = @round.dinner.party
pub live seat = @round.seat()
pub live speaker = people.in_chair(@party, @seat)
pub live listener = people.in_chair(@party, @seat + 1)
pub live whisper = @round.whisper_to(@seat)
pub live beat = @clock.floor().to_int() else panic("the clock is always a small number")
pub live beat_count = phrase.beat_count(@whisper.said, @whisper.pace)
pub live retold = @round.retold()
pub live in_the_air = tiles.in_flight(@whisper, @beat)
pub live holes = tiles.holes(@whisper, @retold)

pub live stars = @round.stars(@had_help_before_ending)

pub live has_cough_left = @phase is :waiting | :whispering
  and @round.listener() is not none
  and @round.cough is none
  and not @is_let_pass

live is_in_hand = preferences.tempo == :by_hand and @has_cough_left

pub live can_cough = @has_cough_left and @phase == :whispering and @beat >= 0

// Once there's nothing left to decide and any blots have landed, the rest of a whisper is hurried.
live is_hurried = if @round.cough is some(cough) {
  @beat >= cough + @whisper.pace
} else {
  not @has_cough_left
}

// A turn begins with no cough, and nobody puzzles without one.
tested claim if @phase == :waiting { @round.cough is none and @round.listener() is not none }
tested claim if @phase == :puzzling { @round.cough is not none }

// The chain isn't revealed until the message has passed every guest.
tested claim if @phase == :over { @round.listener() is none }

// A cough is on a beat that its whisper has reached, and on that beat it blots what's in the air.
tested claim if @round.cough is some(cough) { 0 <= cough <= @beat and cough < @beat_count }

tested claim if @round.cough == @beat {
  tiles.of(@whisper).flat_map(word => word.filter(tile => tile.is_blotted)) == @in_the_air
}

// A guest is seen to say just what will go on round the table.
tested claim if @phase == :decided { @retold == @party.relay(@round.done + [@round.cough]) }

// Starts a dinner afresh. This is for sitting.stet, which also sees to the address and the saving.
pub fn lay_table(chosen: Occasion) {
  @occasion = chosen
  @has_had_help_this_sitting = false
  @round = Round(@occasion.dinner())
  @cards = @round.dinner.cards()
  begin_turn()
}

pub fn set_newcomer(guest: Guest?) { @just_arrived = guest }

pub fn begin_whisper() {
  if @phase != :waiting { return }
  @phase = :whispering
  move_by_hand(0)
}

pub fn move_by_hand(to_beat: Int) {
  if not @is_in_hand { return }
  @phase = :whispering
  @clock = F64(to_beat.clamp(0, @beat_count - 1)) + 0.5
}

pub fn cough() {
  if @can_cough and @round.cough_on(@beat) { sound.cough() }
}

pub fn let_pass() {
  if not @has_cough_left { return }
  @is_let_pass = true
  @phase = :whispering
}

// This starts the turn again, since the letters that the hint points to may have gone by.
pub fn ask_for_hint() {
  if not @has_cough_left { return }
  begin_turn()
  @hint = @round.hint()
  note_help()
}

pub fn note_help() { @has_had_help_this_sitting = true }

pub fn set_paused(should_pause: Bool) { @is_paused = should_pause }

pub live can_go_back = @phase != :waiting or @seat > 0

// Starts this guest's turn again, or the one before if this one hasn't begun.
pub fn go_back() {
  if not @can_go_back { return }
  is_under_way = @phase != :waiting and @round.listener() is not none
  rewind_to(if is_under_way { @seat } else { @seat - 1 })
}

pub fn rewind_to(turn: Int) {
  @round.rewind_to(turn)
  begin_turn()
}

// The last whisper goes to the host, and doesn't wait, since there's no cough to plan for it.
fn begin_turn() {
  @phase = if @round.listener() is none { :whispering } else { :waiting }
  @clock = -breath
  @is_let_pass = false
  @hint = none
  @just_arrived = none
}

task send_letters {
  run while @phase == :whispering and not @is_in_hand and not @is_paused

  var last_frame = await Window.next_frame()
  while @beat < @beat_count {
    seconds = await frames.next(edit last_frame)
    @clock += seconds
      * (if @is_hurried { hurried_beats_a_second } else { preferences.tempo.beats_a_second })
  }

  if @round.listener() is none {
    finish()
  } else {
    @phase = if @round.cough is none { :decided } else { :puzzling }
  }
}

fn finish() {
  @had_help_before_ending = @has_had_help_this_sitting
  @phase = :over
  sound.ending(@round.is_delivered())
}

task voice_letters {
  restart on @beat

  if @is_hurried { return }
  for tile in @in_the_air {
    if tile.place == @beat { sound.whisper(tile.letter) }
  }
}

// After a pause, the frown and the verdict each get their whole time again.
task puzzle {
  run while @phase == :puzzling and not @is_paused

  await sleep(900ms)
  @phase = :decided
}

task pass_on {
  run while @phase == :decided and not @is_paused

  await sleep(if @round.cough is none { 700ms } else { 2s })
  @round.pass_on()
  begin_turn()
}

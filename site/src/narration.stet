// A line that says what's going on, and why a cough did what it did.
import ./guests { Guest }
import ./hearing { Whisper }
import ./play
import ./round { Hint }
import ./tiles { Hole }

table exclamation(guest: Guest) -> Str {
  :sailor   => "Aye aye!"
  :farmer   => "Stands to reason."
  :bishop   => "Bless my soul."
  :colonel  => "By thunder!"
  :judge    => "Let the record show it."
  :doctor   => "Just as I feared."
  :banker   => "Most interesting."
  :chef     => "But of course!"
  :explorer => "How thrilling!"
  :medium   => "I foresaw it."
  :soprano  => "Bravissimo!"
}

fn explain(hole: Hole, guest: Guest) -> Text {
  if hole.guess != hole.said {
    return "{guest.title} takes “{hole.heard}” for “{hole.guess}”."
  }

  if guest.interests().has(hole.said) {
    return "{guest.title}'s first choice for “{hole.heard}” is “{hole.said}” anyway."
  }

  "{guest.title} has no word that fits “{hole.heard}”, and works out that it was “{hole.said}”."
}

fn verdict(guest: Guest) -> Text {
  if play.round.cough is none { return "{guest.title} hears every letter." }
  if play.holes.is_empty() {
    return "Your cough falls between two words, and hides nothing."
  }

  reasons = play.holes.map(hole => explain(hole, guest)).join(" ")
  if play.retold == play.whisper.said { reasons } else { "{reasons} “{exclamation(guest)}”" }
}

fn advise(hint: Hint, guest: Guest) -> Text {
  match hint {
    :cough_on(beat) => {
      planned = Whisper { ..play.whisper, cough: beat }
      holes = tiles.holes(planned, planned.retold_by(guest.interests()))
      "Cough so that {guest.title} hears “{holes.map(hole => hole.heard).join(" ")}”."
    }
    :let_pass => "You don't need {guest.title}. Let it pass."
    :go_back(seat) => "The target is out of reach now. Go back to {play.party.guests[seat].title}."
  }
}

fn news() -> Text {
  if play.newcomer is some(guest) { "{guest.title} has turned up uninvited. " } else { "" }
}

fn line() -> Text {
  speaker = play.speaker.title()
  guest = play.round.listener() else return "{speaker} returns the message to Lady Drone…"
  if play.has_cough_left and play.hint is some(hint) { return advise(hint, guest) }
  match play.phase {
    :waiting =>
      "{news()}{speaker} is about to whisper to {guest.title}, {pace_words(play.whisper.pace)}."
    :whispering => "{speaker} whispers to {guest.title}…"
    :puzzling => "{guest.title} frowns…"
    :decided | :over => verdict(guest)
  }
}

pub fn pace_words(pace: Int) -> Text { "{pace.with_noun("letter", "letters")} at a time" }

pub view Narration() {
  live said = line()

  // A player's own words can be far longer than the season's, and a phone has little room to spare.
  // The news of a guest has none of them, and fits in the usual type.
  live is_wordy = play.occasion is :private(_) and @said.size > 100 and play.newcomer is none

  <p class="narration" class.wordy={@is_wordy} role="status">{@said}</p>
}

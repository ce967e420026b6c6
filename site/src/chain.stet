// The whole chain, revealed once the message is back with the host.
import icons { Icon }
import ./controls
import ./hearing { Whisper }
import ./people { Person }
import ./phrase
import ./play
import ./round { Round }
import ./scene/figure { Cameo, Mood }
import ./sharing { Sharing }
import ./tiles

pub view Chain() {
  var shows_solution = false
  live shown = if @shows_solution { Round.solved(play.round.dinner) } else { play.round }

  <h2>
    if @shows_solution { "A chain that works" } else { "How it went round" }
  </h2>
  <ol class="chain" key={@shows_solution}>
    <Link person={:host} step={0}>"said " <q>{phrase.spell(play.party.opening)}</q></Link>
    for seat, guest in play.party.guests key seat {
      whisper = @shown.whisper_to(seat)
      retold = @shown.whisper_to(seat + 1).said
      <Link
        person={:guest(guest)}
        step={seat + 1}
        mood={if retold == whisper.said { :calm } else { :pleased }}
      >
        <Retelling whisper={whisper} retold={retold}/>
        if not @shows_solution { <Replay seat={seat} name={guest.title}/> }
      </Link>
    }
    <Link
      person={:host}
      step={play.seat + 1}
      mood={if @shown.is_delivered() { :shocked } else { :puzzled }}
    >
      "got back " <q>{phrase.spell(@shown.message())}</q>
    </Link>
  </ol>
  if not play.round.is_in_par() {
    <button
      on.click={
        @shows_solution = not @shows_solution
        play.note_help()
      }
    >
      if @shows_solution { "Show my own chain" } else { "Show the shortest chain" }
    </button>
  }
  <Sharing/>
}

view Link(person: Person, step: Int, mood: Mood = :calm, children: view()) {
  <li style.--step={step}>
    <Cameo costume={person.costume()} mood={mood}/>
    <p><b>{person.title()}</b> " " children()</p>
  </li>
}

view Retelling(whisper: Whisper, retold: List<Text>) {
  if whisper.cough is none {
    "passed it on"
  } else {
    "heard " <Marked whisper={whisper} is_hidden={true}/>
    <span class="reply">
      " and said " <Marked whisper={Whisper { ..whisper, said: retold }} is_hidden={false}/>
    </span>
  }
}

// A phrase, with a mark on each place that the cough fell on.
view Marked(whisper: Whisper, is_hidden: Bool) {
  <q>
    for w, word in tiles.of(whisper) key w {
      if w > 0 { " " }
      for tile in word {
        if not tile.is_blotted {
          "{tile.letter}"
        } else if is_hidden {
          <mark class="hole">"?"</mark>
        } else {
          <mark>"{tile.letter}"</mark>
        }
      }
    }
  </q>
}

view Replay(seat: Int, name: Str) {
  <button
    class="ghost icon replay"
    aria-label="Replay from {name}"
    title="Replay from here"
    on.click={
      play.rewind_to(seat)
      controls.refocus()

      // If the chain is below the game, that has been scrolled away.
      Window.scroll_into_view("goal")
    }
  >
    <Icon name={icons.rotate_ccw}/>
  </button>
}

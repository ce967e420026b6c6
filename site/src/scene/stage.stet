// The picture of the dinner as it's played.
import ../frames
import ../people
import ../phrase
import ../play
import ../tiles { Tile }
import ./costumes
import ./diners { Diners }
import ./figure { Figure, Mood }
import ./layout
import ./room

live is_coughing = play.phase == :whispering and play.round.cough is not none
live moods = List.filled_by(people.chair_count(play.party), chair => mood_in(chair))

fn butler_mood() -> Mood {
  if @is_coughing { return :coughing }
  if play.phase == :over and play.round.is_delivered() { :pleased } else { :listening }
}

fn mood_in(chair: Int) -> Mood {
  if play.phase == :over {
    return if play.round.is_delivered() { :shocked } else { :puzzled }
  }

  if chair == play.seat {
    return if play.phase == :whispering { :whispering } else { :calm }
  }

  if chair != (play.seat + 1) % people.chair_count(play.party) { return :calm }
  match play.phase {
    :puzzling => :puzzled
    :decided => if play.retold == play.whisper.said { :calm } else { :pleased }
    else => :listening
  }
}

pub view Stage() {
  <svg
    class="stage"
    viewBox="-900 0 1800 540"
    // A low window crops the near side of the table, and not the bubbles at the top.
    preserveAspectRatio="xMidYMin slice"
    role="img"
    aria-label="The butler stands between {play.speaker.title()} and {play.listener.title()}"
  >
    <room.Walls/>
    <g transform="translate(0 118) scale(0.92)">
      <Figure costume={costumes.butler} mood={butler_mood()}/>
      if play.phase == :waiting and play.seat == 0 { <text class="you" y="-72">"You"</text> }
    </g>
    <TurningTable key="{play.occasion.address()}"/>
    <room.Gloom/>
    if @is_coughing { <Ahem/> }
    match play.phase {
      :waiting => {}
      :whispering => <Flight/>
      :puzzling => <Bubble text={play.holes.map(hole => hole.heard).join(" ")}/>
      :decided => <Bubble text={play.holes.map(hole => hole.guess).join(" ")}/>
      :over => <Bubble
        text={phrase.spell(play.retold) + (if play.round.is_delivered() { "!" } else { "?" })}
      />
    }
  </svg>
}

// The view swings round the table to keep up with the whisper.
view TurningTable() {
  var camera = 0.0

  task swing {
    run while not play.is_paused
    restart on play.seat

    (from, to) = (@camera, F64(play.seat))
    var share = if Window.matches_media("(prefers-reduced-motion: reduce)") { 1.0 } else { 0.0 }
    var last_frame = await Window.next_frame()
    while share < 1.0 {
      @camera = from + (to - from) * share * share * (3.0 - 2.0 * share)
      share += await frames.next(edit last_frame)
    }

    @camera = to
  }

  <Diners party={play.party} moods={@moods} camera={@camera}/>
}

view Flight() {
  for tile in play.in_the_air {
    <FlyingLetter tile={tile} share={(play.clock - F64(tile.place)) / F64(play.whisper.pace)}/>
  }
}

view FlyingLetter(tile: Tile, share: F64) {
  live at = layout.along_flight(share)

  <g
    class="letter"
    class.blotted={tile.is_blotted}
    transform="translate({@at.x} {@at.y}) rotate({12.0 - share * 24.0})"
  >
    if tile.is_blotted {
      <path d="M-22 -18 a15 15 0 0 1 24 -8 a15 15 0 0 1 24 14 a15 15 0 0 1 -2 28 a15 15 0 0 1 -26 9 a15 15 0 0 1 -24 -14 a16 16 0 0 1 4 -29Z"/>
    } else {
      <rect x="-24" y="-27" width="48" height="54" rx="8"/>
    }
    <text y="13">{tile.face()}</text>
  </g>
}

view Ahem() {
  <g transform="translate(-138 68) rotate(-9)">
    <g class="ahem">
      <path d="M-104 -4 L-76 -18 L-84 -42 L-44 -34 L-26 -56 L0 -38 L30 -54 L44 -32 L84 -38 L74 -12 L98 2 L72 18 L96 62 L36 34 L14 54 L-8 36 L-44 50 L-52 28 L-90 30 L-78 10Z"/>
      <text y="12">"Ahem!"</text>
    </g>
  </g>
}

// What the listener says. A long bubble grows to the right, so that a phone still shows it all.
view Bubble(text: Str) {
  live width = 56 + text.size * 21
  live left = max(-200 - @width / 2, -280)

  // A player's own message may be full of M's and W's, which have to be squeezed to fit.
  live is_wide = text.bytes.count(letter => letter is 'm' | 'w') > 4

  if text.is_empty() { return }
  <g class="bubble">
    <rect x={@left} y="10" width={@width} height="54" rx="27"/>
    <path d="M-172 62 L-180 96 L-204 62Z"/>
    <text
      x={@left + @width / 2}
      y="48"
      textLength={if @is_wide { @width - 40 }}
      lengthAdjust="spacingAndGlyphs"
    >
      {text}
    </text>
  </g>
}

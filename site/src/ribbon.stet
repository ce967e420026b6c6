// The message spelled out in tiles, with the target's letters under those that are still wrong.
import ./phrase
import ./play
import ./tiles { Tile }

live shown = match play.phase {
  :decided | :over => tiles.plain(play.retold)
  else => tiles.of(play.whisper)
}

live target = tiles.plain(play.round.dinner.target)

pub view Ribbon() {
  live label = @shown.map(word => tiles.spell(word)).join(" ")

  <div class="ribbon" role="img" aria-label="The message: {@label}" style.--places={@label.size}>
    for w, word in @shown key w {
      <span class="word">
        for i, tile in word { <Slot tile={tile} wanted={@target[w][i].letter}/> }
      </span>
    }
  </div>
}

fn is_hinted(tile: Tile) -> Bool {
  play.has_cough_left
    and play.hint is some(:cough_on(beat))
    and phrase.is_in_flight(tile.place, beat, play.whisper.pace)
}

view Slot(tile: Tile, wanted: Char) {
  live progress = if play.phase == :whispering {
    tile.progress(play.beat, play.whisper.pace)
  } else {
    tiles.Progress.unsaid
  }

  <span class="slot">
    <span
      class="tile {@progress.name}"
      class.blotted={tile.is_blotted}
      class.hinted={is_hinted(tile)}
      class.filled={play.phase == :decided and play.whisper.is_blotted(tile.place)}
    >
      {tile.face()}
    </span>
    if wanted != tile.letter { <span class="wanted">"{wanted}"</span> }
  </span>
}

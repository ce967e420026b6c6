// The guests' place cards, from which the player plans the coughs.
import ./guests { Guest }
import ./narration
import ./play
import ./scene/costumes
import ./scene/figure { Cameo }
import ./sharing { Sharing }
import ./standings { Standing }
import ./viewport

pub view Cards() {
  task follow_whisper {
    run while play.round.listener() is not none
    restart on play.seat

    // Scrolling to a card that's below the game would take the game out of sight.
    await next_draw()
    if not viewport.are_cards_below() { Window.scroll_into_view("current-card") }
  }

  <header>
    <h2>{play.occasion.title()}</h2>
    <span class="advice">"Par: {play.round.dinner.par().with_noun("cough", "coughs")}"</span>
  </header>
  <p class="advice">{play.occasion.advice()}</p>
  <Sharing/>
  <ol class="cards" aria-label="Place cards">
    for seat, guest in play.party.guests key seat { <Card seat={seat} guest={guest}/> }
  </ol>
  <p class="advice">
    <small>
      "A card lists every word that could come up tonight, favorites first. The target's words are in bold."
    </small>
  </p>
}

// The words that fitted a hole on this guest's turn, once they've made up their mind.
fn standings_at(seat: Int) -> Map<Text, Standing> {
  if seat > play.seat or (seat == play.seat and play.phase != :decided) { return Map() }
  standings.of(play.round.whisper_to(seat), play.cards[seat])
}

view Card(seat: Int, guest: Guest) {
  live fitted = standings_at(seat)
  live is_current = seat == play.seat

  <li
    class="place-card"
    class.past={seat < play.seat}
    id={if @is_current { "current-card" }}
    aria-current={if @is_current { "step" }}
  >
    <Cameo costume={costumes.of(guest)}/>
    <div>
      <header>
        <h3>{guest.title}</h3>
        <small>"hears {narration.pace_words(play.party.pace_to(seat))}"</small>
      </header>
      <ol class="words">
        for word in play.cards[seat] {
          standing = @fitted.get(word) else Standing.idle
          <li class={standing.name} class.in-target={play.round.dinner.target.has(word)}>{word}</li>
        }
      </ol>
    </div>
  </li>
}

// How the dinner ended, and what to do next.
import ./controls
import ./phrase
import ./play
import ./routes
import ./sitting
import ./stars { Stars }
import ./uninvited

pub view Outcome() {
  live is_delivered = play.round.is_delivered()
  live coughs = routes.cough_count(play.round.done).with_noun("cough", "coughs")
  live help = if play.had_help_before_ending { "help" } else { "no help" }

  <div class="outcome">
    // The focus comes here, and not to a button, so that a stray Space can't skip the ending.
    <div class="verdict" tabindex="-1" autofocus>
      if @is_delivered {
        <h2>"Delivered!"</h2>
        <p class="aftermath">{play.occasion.aftermath()}</p>
        <p class="tally">
          <Stars count={play.stars}/>
          <span>"{@coughs}, with {@help}. Par is {play.round.dinner.par()}."</span>
        </p>
      } else {
        <h2>"Not quite"</h2>
        <p class="aftermath">
          "Lady Drone heard “{phrase.spell(play.retold)}”, and not “{phrase.spell(play.round.dinner.target)}”."
        </p>
      }
    </div>
    <div class="choices">
      if @is_delivered {
        <button
          class="primary"
          on.click={
            sitting.attend(play.occasion.next())
            controls.refocus()
          }
        >
          "Next dinner"
        </button>
      }
      <button
        class.primary={not @is_delivered}
        on.click={
          play.rewind_to(0)
          controls.refocus()
        }
      >
        "Try again"
      </button>
      if @is_delivered and uninvited.has_room(play.party) {
        <button
          on.click={
            sitting.admit_one_more()
            controls.refocus()
          }
        >
          "One more guest"
        </button>
      }
    </div>
  </div>
}

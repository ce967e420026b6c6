// How the dinner ended, and what to do next.
import router
import ./controls
import ./phrase
import ./play
import ./routes

pub view Outcome() {
  live is_delivered = play.round.is_delivered()
  live coughs = routes.cough_count(play.round.done).with_noun("cough", "coughs")

  <div class="outcome">
    // The focus comes here, and not to a button, so that a stray Space can't skip the ending.
    <div class="verdict" tabindex="-1" autofocus>
      if @is_delivered {
        <h2>"Delivered!"</h2>
        <p class="aftermath">{play.occasion.aftermath()}</p>
        <p class="tally">"You used {@coughs}, and par is {play.round.dinner.par()}."</p>
      } else {
        <h2>"Not quite"</h2>
        <p class="aftermath">
          "Lady Drone heard “{phrase.spell(play.retold)}”, and not “{phrase.spell(play.round.dinner.target)}”."
        </p>
      }
    </div>
    <div class="choices">
      if @is_delivered {
        <button class="primary" on.click={router.push(play.occasion.next().address())}>
          "Next dinner"
        </button>
      }
      <button
        class.primary={not @is_delivered}
        on.click={
          play.rewind_to(0)
          controls.refocus()
        }
      >
        "Try again"
      </button>
    </div>
  </div>
}

// The buttons that play a turn.
import ./play

// This starts the whisper, and after that it coughs.
pub fn press_main() {
  if play.phase == :waiting { play.begin_whisper() } else { play.cough() }
}

// The space bar works the main button, so the others hand the focus back to that.
pub fn refocus() { Window.focus("main-button") }

pub view Controls() {
  live is_waiting = play.phase == :waiting

  <div class="controls">
    // A cough can't wait for the click, which only comes when the button is let go. The button is
    // never truly disabled, since it would then lose the focus between turns.
    <button
      id="main-button"
      class="primary main"
      class.cough={not @is_waiting}
      aria-disabled={not @is_waiting and not play.can_cough}
      on.pointerdown={if event.button == 0 { play.cough() }}
      on.click={press_main()}
    >
      if @is_waiting { "Start the whisper" } else { "Cough!" }
    </button>
    <button
      disabled={not play.has_cough_left}
      on.click={
        play.let_pass()
        refocus()
      }
    >
      "Let it pass"
    </button>
  </div>
}

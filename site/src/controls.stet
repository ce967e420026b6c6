// The buttons and keys that play a turn.
import widgets/shortcuts
import ./play
import ./preferences
import ./tiles

pub table Command | label: Str                       | keys: Str {
  let_pass        | "Let it pass"                    | "p"
  go_back         | "Go back"                        | "b"
  hint            | "Hint"                           | "h"
  earlier         | "Move the letters back, by hand" | "left"
  later           | "Move the letters on, by hand"   | "right"
}

pub const commands: List<shortcuts.Command<Command>> =
  Command.all.map(id => shortcuts.Command { id, label: id.label, keys: id.keys })

pub fn run(command: Command) {
  if play.phase == :over { return }
  match command {
    :let_pass => play.let_pass()
    :go_back => play.go_back()
    :hint => play.ask_for_hint()
    :earlier => play.move_by_hand(play.beat - 1)
    :later => play.move_by_hand(play.beat + 1)
  }

  refocus()
}

// This starts the whisper, and after that it coughs.
pub fn press_main(clicked_at: F64? = none) {
  if play.phase == :waiting { play.begin_whisper(clicked_at) } else { play.cough() }
  refocus()
}

// A control that isn't a button passes Space on to this.
pub fn press_space(event: KeyEvent) {
  if play.phase == :over { return }
  event.prevent_default()

  // The page would hear the press that started a whisper too, and take it for a cough.
  event.stop_propagation()
  if not event.repeat { press_main() }
}

// The space bar works the main button, so the others hand the focus back to that.
pub fn refocus() {
  if play.phase != :over { Window.focus("main-button") }
}

pub view Controls() {
  live is_waiting = play.phase == :waiting

  // This is settled as the button goes down, so that it doesn't matter how long it's held.
  var is_press_ignored = false

  fn push_down(event: PointerEvent) {
    if event.button != 0 { return }
    @is_press_ignored = play.is_too_soon(event.time_stamp)
    if not @is_press_ignored { play.cough() }
  }

  fn click(event: PointerEvent) {
    // The keyboard's clicks have no count.
    if event.click_count == 0 {
      press_main()
    } else if not replace(edit @is_press_ignored, false) {
      press_main(clicked_at: event.time_stamp)
    }
  }

  if preferences.tempo == :by_hand { <Scrubber/> }
  <div class="controls">
    // A cough can't wait for the click, which only comes when the button is let go. The button is
    // never truly disabled, since it would then lose the focus between turns.
    <button
      id="main-button"
      class="primary main"
      class.cough={not @is_waiting}
      aria-disabled={not @is_waiting and not play.can_cough}
      on.pointerdown={push_down(event)}
      on.click={click(event)}
    >
      <span>
        if @is_waiting { "Start the whisper" } else { "Cough!" }
      </span>
      <span class="key" aria-hidden="true">"space"</span>
    </button>
    <Step command={:let_pass} is_allowed={play.has_cough_left}/>
    <Step command={:go_back} is_allowed={play.can_go_back}/>
    <Step command={:hint} is_allowed={play.has_cough_left}/>
  </div>
}

view Scrubber() {
  live flying = tiles.spell(play.in_the_air)

  <input
    type="range"
    aria-label="Move the letters"
    aria-valuetext="In the air: {if @flying.is_empty() { "nothing" } else { @flying }}"
    min="0"
    max={play.beat_count - 1}
    value={play.beat.clamp(0, play.beat_count - 1)}
    disabled={not play.has_cough_left}
    on.input={play.move_by_hand(value)}
    on.keydown.space={press_space(event)}
    // The slider has its own use for the arrow keys, so they aren't taken as commands.
    on.keydown={if event.key.starts_with("Arrow") { event.stop_propagation() }}
  />
}

view Step(command: Command, is_allowed: Bool) {
  <button disabled={not is_allowed} on.click={run(command)}>{command.label}</button>
}

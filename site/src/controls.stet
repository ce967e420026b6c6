// The buttons and keys that play a turn.
import widgets/shortcuts
import ./play
import ./preferences
import ./tiles

pub table Command | label: Str                       | keys: Str {
  let_pass        | "Let it pass"                    | "p"
  go_back         | "Go back"                        | "b"
  hint            | "Hint"                           | "h"
  earlier         | "Move the letters back, by hand" | "left"
  later           | "Move the letters on, by hand"   | "right"
}

pub const commands: List<shortcuts.Command<Command>> =
  Command.all.map(id => shortcuts.Command { id, label: id.label, keys: id.keys })

pub fn run(command: Command) {
  if play.phase == :over { return }
  match command {
    :let_pass => play.let_pass()
    :go_back => play.go_back()
    :hint => play.ask_for_hint()
    :earlier => move_letters(play.beat - 1)
    :later => move_letters(play.beat + 1)
  }

  refocus()
}

// This starts the whisper, and after that it coughs.
fn press_main() {
  if play.phase == :waiting { play.begin_whisper() } else { play.cough() }
  refocus()
}

// A control that isn't a button passes Space on to this.
pub fn press_space(event: KeyEvent) {
  if play.phase == :over { return }
  event.prevent_default()

  // The page would hear the press that started a whisper too, and take it for a cough.
  event.stop_propagation()
  if not event.repeat { press_main() }
}

// The space bar works the main button, so the others hand the focus back to that.
pub fn refocus() {
  if play.phase != :over { Window.focus("main-button") }
}

pub view Controls() {
  if preferences.tempo == :by_hand { <Scrubber/> }
  <div class="controls">
    <MainButton/>
    <Step command={:let_pass} is_allowed={play.has_cough_left}/>
    <Step command={:go_back} is_allowed={play.can_go_back}/>
    <Step command={:hint} is_allowed={play.has_cough_left}/>
  </div>
}

view Scrubber() {
  live flying = tiles.spell(play.in_the_air)

  <input
    type="range"
    aria-label="Move the letters"
    aria-valuetext="In the air: {if @flying.is_empty() { "nothing" } else { @flying }}"
    min="0"
    max={play.beat_count - 1}
    value={play.beat.clamp(0, play.beat_count - 1)}
    disabled={not play.has_cough_left}
    on.input={move_letters(value)}
    on.keydown.space={press_space(event)}
    // The slider has its own use for the arrow keys, so they aren't taken as commands.
    on.keydown={if event.key.starts_with("Arrow") { event.stop_propagation() }}
  />
}

view Step(command: Command, is_allowed: Bool) {
  <button disabled={not is_allowed} on.click={run(command)}>{command.label}</button>
}

// The main button both starts a whisper and coughs, so a double click on it mustn't do both. After
// the click or tap that starts a whisper, it waits this long before it takes another. Moving the
// letters by hand ends the wait, and so does starting the turn again.
const double_click_ms = 500.0

// The time stamp of that click.
var wait_began: F64? = none

fn is_too_soon(pressed_at: F64) -> Bool {
  @wait_began is some(clicked_at) and pressed_at - clicked_at <= double_click_ms
}

fn move_letters(to_beat: Int) {
  before = play.beat
  play.move_by_hand(to_beat)
  if play.beat != before { @wait_began = none }
}

task end_wait_at_new_turn {
  run while play.phase == :waiting

  @wait_began = none
}

view MainButton() {
  live is_waiting = play.phase == :waiting

  // This is settled as the button goes down, so that it doesn't matter how long it's held.
  var is_press_ignored = false

  fn push_down(event: PointerEvent) {
    if event.button != 0 { return }
    @is_press_ignored = is_too_soon(event.time_stamp)
    if not @is_press_ignored { play.cough() }
  }

  fn click(event: PointerEvent) {
    // The keyboard's clicks have no count. They're never ignored, and start no wait.
    if event.click_count == 0 { return press_main() }
    if replace(edit @is_press_ignored, false) { return }
    if @is_waiting { @wait_began = event.time_stamp }
    press_main()
  }

  // A cough can't wait for the click, which only comes when the button is let go. The button is
  // never truly disabled, since it would then lose the focus between turns.
  <button
    id="main-button"
    class="primary main"
    class.cough={not @is_waiting}
    aria-disabled={not @is_waiting and not play.can_cough}
    on.pointerdown={push_down(event)}
    on.click={click(event)}
  >
    <span>
      if @is_waiting { "Start the whisper" } else { "Cough!" }
    </span>
    <span class="key" aria-hidden="true">"space"</span>
  </button>
}

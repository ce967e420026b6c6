// The settings and dialogs at the top of the page.
import icons { Icon }
import ./controls
import ./diary { Diary }
import ./draft { Draft }
import ./help { Help }
import ./laying { Laying }
import ./play
import ./preferences { Tempo }
import ./private_dinner { PrivateDinner }

type Sheet = diary | help | laying(start: Draft)

var sheet: Sheet? = none

fn show(next: Sheet?) {
  @sheet = next
  play.set_paused(next is not none)
  if next is none { controls.refocus() }
}

pub fn change_table(laid: PrivateDinner) { show(:laying(Draft.of(laid))) }

pub view Toolbar() {
  <div class="toolbar">
    <label>
      <span>"Tempo"</span>
      <select
        value={preferences.tempo}
        on.change={preferences.set_tempo(value)}
        on.keydown.space={controls.press_space(event)}
      >
        for tempo in Tempo.all { <option value={tempo.name}>{tempo.label}</option> }
      </select>
    </label>
    <button on.click={show(:diary)}><Icon name={icons.utensils}/>"Dinners"</button>
    <button
      class="ghost icon"
      aria-label="Sound"
      aria-pressed={not preferences.is_muted}
      on.click={
        preferences.toggle_sound()
        controls.refocus()
      }
    >
      <Icon name={if preferences.is_muted { icons.volume_x } else { icons.volume_2 }}/>
    </button>
    <button class="ghost icon" aria-label="How to play" on.click={show(:help)}>
      <Icon name={icons.circle_question_mark}/>
    </button>
  </div>
  if @sheet == :help { <Help on.close={show(none)}/> }
  if @sheet == :diary {
    <Diary on.close={show(none)} on.lay={show(:laying(Draft()))}/>
  }
  if @sheet is some(:laying(start)) { <Laying start={start} on.close={show(none)}/> }
}

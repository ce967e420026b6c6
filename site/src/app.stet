// A game in which a butler coughs over a whisper, to change what gets back to the host.
import site
import widgets/shortcuts
import ./cards { Cards }
import ./chain { Chain }
import ./controls { Controls }
import ./narration { Narration }
import ./outcome { Outcome }
import ./phrase
import ./play
import ./ribbon { Ribbon }
import ./round { Round }
import ./scene/stage { Stage }
import ./toolbar { Toolbar }

const config = site.Config { base: "./" }

// No handler or task gets round `play.cough`, which coughs on the beat that's drawn.
claim never uses Round.cough_on except [play.cough]

// Space coughs wherever the focus is. Between whispers, it's left to a button that has the focus.
fn press_space(event: KeyEvent) {
  if play.phase != :whispering and not event.target_is_self { return }
  event.prevent_default()
  if not event.repeat { controls.press_main() }
}

view Page() {
  var listener = shortcuts.Listener()

  fn press_key(event: KeyEvent) {
    if event.key == " " { press_space(event) }
    if @listener.press(event, controls.commands) is some(command) { controls.run(command) }
  }

  <div class="app dark" on.keydown={press_key(event)}>
    <header>
      <h1>"A Well Timed Cough"</h1>
      <Toolbar/>
    </header>
    <main>
      <section class="table">
        <Goal/>
        <div class="scene"><Stage/></div>
        <div class="deck">
          if play.phase == :over { <Outcome/> } else { <Ribbon/><Narration/><Controls/> }
        </div>
      </section>
      <aside>
        if play.phase == :over { <Chain/> } else { <Cards/> }
      </aside>
    </main>
  </div>
}

view Goal() {
  <p class="goal">
    <span>"Lady Drone says " <q>{phrase.spell(play.party.opening)}</q></span>
    <span>
      "Have it come back as " <q class="target">{phrase.spell(play.round.dinner.target)}</q>
    </span>
  </p>
}

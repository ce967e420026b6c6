// A game in which a butler coughs over a whisper, to change what gets back to the host.
import router
import site
import widgets/shortcuts
import ./address
import ./cards { Cards }
import ./chain { Chain }
import ./controls { Controls }
import ./narration { Narration }
import ./notice { Notice }
import ./outcome { Outcome }
import ./own_tables { UnsavedWinWarning }
import ./phrase
import ./play
import ./ribbon { Ribbon }
import ./round { Round }
import ./scene/stage { Stage }
import ./sharing { BrowserCopier, Copier }
import ./toolbar { Toolbar }

const config = site.Config { base: "./" }

with Copier = BrowserCopier {}

// No handler or task gets round `play.cough`, which coughs on the beat that's drawn.
claim never uses Round.cough_on except [play.cough]

// Nor does any move to a new address without seeing that Back can find the dinner that it leaves.
claim never uses router.push except [address.leave_for]

view Page() {
  var listener = shortcuts.Listener()

  fn press_key(event: KeyEvent) {
    // A dialog keeps its keys, unless the control that had the focus has just gone.
    if play.is_paused { return }

    // Space coughs wherever the focus is. Between whispers, it's left to the control that has it.
    if event.key == " " and (play.phase == :whispering or event.target_is_self) {
      controls.press_space(event)
    }

    // The tempo menu counts as a text field, and would keep these keys, though it takes no typing.
    key = KeyEvent { ..event, in_text_field: false }
    if @listener.press(key, controls.commands) is some(command) { controls.run(command) }
  }

  <div class="app dark" on.keydown={press_key(event)}>
    <header>
      if notice.text() is some(words) { <Notice key={words} words={words}/> }
      <h1>"A Well Timed Cough"</h1>
      <Toolbar/>
    </header>
    <main>
      <section id="game" class="table">
        <Goal/>
        <div class="scene"><Stage/></div>
        <div class="deck">
          if play.phase == :over { <Outcome/> } else { <Ribbon/><Narration/><Controls/> }
        </div>
      </section>
      <aside>
        if play.phase == :over { <Chain/> } else { <Cards/> }
      </aside>
    </main>
    <UnsavedWinWarning/>
  </div>
}

view Goal() {
  <p id="goal" class="goal">
    <span>"Lady Drone says " <q>{phrase.spell(play.party.opening)}</q></span>
    <span>
      "Have it come back as " <q class="target">{phrase.spell(play.round.dinner.target)}</q>
    </span>
  </p>
}

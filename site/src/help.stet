// The dialog that explains the game.
import widgets/dialog
import widgets/shortcuts
import ./controls

pub view Help(on.close) {
  <dialog.Dialog class="help" aria-label="A butler's duties" on.close={on.close()}>
    <header>
      <h2>"A butler's duties"</h2>
      <button on.click={on.close()}>"Close"</button>
    </header>
    <p>"Lady Drone has said something dull. See that it comes back to her improved."</p>
    <ol>
      <li>
        <b>"You may cough once for each guest,"</b>
        " with the button or the space bar. That blots out whichever letters are in the air."
      </li>
      <li>
        <b>"The listener fills the hole"</b>
        " with the first word on their card that fits. If none does, they work out what was really said."
      </li>
      <li>
        <b>"Letters that were heard clearly never change,"</b> " and nor does the length of a word."
      </li>
    </ol>
    <p>
      "There's a star for delivering the target, one for doing it in par, which is the fewest coughs that will do, and one for needing no help."
    </p>
    <p>
      "Once you've delivered it, “One more guest” lays the same puzzle again with somebody uninvited at the table, until six are seated."
    </p>
    <p>"If you'd rather think than race, set the tempo to “By hand”."</p>
    <p>
      <b>"To make a puzzle for a friend,"</b>
      " open “Dinners” and lay your own table. Write a message, seat up to six guests, and pick the target from the words that they can be made to say. Sit down, and “Copy link” gives you an address to send. Your last twelve are kept under “Your tables”."
    </p>
    <shortcuts.Sheet commands={controls.commands}/>
  </dialog.Dialog>
}

// Tells the player that the page's address didn't lead to the dinner that they're looking at.
import ./address
import ./controls
import ./pot_luck
import ./season

pub fn text() -> Text? {
  match address.destination {
    :named(_) | :unnamed => none
    :unknown => "That address isn't a dinner we know. "
      + "Dinners go from 1 to {season.invitations.size}, and tables from 1 to {pot_luck.table_count}."
    :unlaid(fault) => "That table can't be laid. {fault.reason}"
  }
}

pub view Notice(words: Str) {
  var is_dismissed = false

  if @is_dismissed { return }
  <div class="notice">
    <p role="alert">{words}</p>
    <button
      on.click={
        @is_dismissed = true
        controls.refocus()
      }
    >
      "Dismiss"
    </button>
  </div>
}

// "Your tables", which is kept in the browser. guest_book.stet has the rules for what's on it.
import storage
import ./guest_book { Entry }
import ./private_dinner { Plan }
import ./round { StarCount }

const storage_key = "own-tables"

live saved = storage.slot(storage_key, List<Entry>(), on.outside_change: mend())

// What `mend` puts back: the list as it was before any save that's still to be heard of.
var known_to_this_tab = List<Entry>()

var unsaved_win: Entry? = none

pub live entries = @saved.value

pub fn sit_down_to(plan: Plan) {
  @saved.change(book => book = guest_book.after_sitting(book, plan))
  @known_to_this_tab = @entries
}

pub fn record(plan: Plan, stars: StarCount) {
  @saved.change(book => book = guest_book.after_result(book, plan, stars))
  @known_to_this_tab = @entries
  if stars > 0 and @saved.has_failed { @unsaved_win = Entry { plan, stars } }
}

// Puts back what another tab's save overwrote, as `season_stars.mend` does. That one repeats this
// tab's own saves. Here that would move old tables to the top, and bring back those that twelve
// later ones have rightly pushed off. So the two lists are merged, by when each was sat down to.
fn mend() {
  // A list with no numbered sitting was cleared, or saved by an older version, and stands as it is.
  is_numbered = @entries.any(entry => entry.sitting > 0)
  known = copy @known_to_this_tab
  if is_numbered and guest_book.merged(@entries, known) != @entries {
    @saved.change(book => book = guest_book.merged(book, known))
  }

  @known_to_this_tab = @entries
}

// Each win that can't be saved has to bring a warning. Stet draws that, but only for the first of a
// slot's saves to fail, and has no call that shows it again. So such a win is tried once more in a
// new slot, which either saves it or warns. Only a view can make a slot after the page has opened,
// so the page keeps this one mounted, though it has no markup.
pub view UnsavedWinWarning() {
  if @unsaved_win is some(win) { <NewSlot win={win}/> }
}

view NewSlot(win: Entry) {
  live slot = storage.slot(storage_key, List<Entry>())

  task save {
    Entry { plan, stars, .. } = copy win
    @slot.change(book => book = guest_book.after_result(book, plan, stars))

    // Once the warning is drawn, it outlasts its slot.
    await next_draw()
    @unsaved_win = none
  }
}

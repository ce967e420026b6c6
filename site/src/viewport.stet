// Keeps the game in sight in a window that's too small for the whole page.
import ./address

// This is the query by which app.css puts the cards below the game.
const cards_below = "(width < 56rem), (width < 62rem) and (height < 30rem)"

pub fn are_cards_below() -> Bool { Window.matches_media(cards_below) }

var should_show_game = false

// Scrolls back to the game. The button that asks for this may be gone by the time that it's done,
// so a task does the work.
pub fn show_game() { @should_show_game = true }

task scroll_to_game {
  run while @should_show_game

  // A dialog that's closing puts the page back where it was scrolled to, so this waits for that.
  await next_draw()
  Window.scroll("html", 0, 0)

  // On the smallest phones, the game only fits once the toolbar has been scrolled away. A notice
  // has to be seen, so it isn't.
  if address.names_a_dinner { Window.scroll_into_view("game") }
  @should_show_game = false
}

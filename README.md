# A Well Timed Cough

A word game in a web page. Lady Drone whispers something dull, and it goes round her dinner table
from mouth to ear. You're the butler. Cough while a letter is in the air, and the listener fills
the hole with a word of their own, so that "pass the salt" can come back as "jail the mole".

It's written in Stet, whose pages are experimental, and has only been tried in Chromium.

    stet run --watch    # serves the page, and needs Node 22.15 or later
    stet test           # runs the tests, and with --scripts tries the built page in Chromium
    stet prove          # proves the claims
    stet release        # writes the site to site/dist

## How to play

Read the place cards, which list each guest's words with the favorite first. Press the big button
or Space to start a whisper, and again to cough. P lets a whisper pass, B goes back a turn, and H
gives a hint. With the tempo set to "By hand", the letters wait for a slider or the arrow keys.
When the message is back with the host, the whole chain is revealed.

Outside a dialog, those keys work wherever the focus is, so use Up and Down in the tempo menu.
The exception is that between whispers, Space presses any button that has the focus.

There's a season of twelve dinners, and 999 pot luck tables that are made up from their numbers,
of which 700 are different. Each has its own address, such as `?dinner=7` or `?table=41`. The
season's stars, your own tables and your settings are kept in the browser.

## Laying your own table

"Lay your own table", under "Dinners", makes a puzzle for a friend.

1. **The message** has up to 22 letters and spaces, once it's tidied: capitals A to Z become small,
   outer spaces go, and runs of spaces become one. Any other character is refused, and that's said
   before the length is.
2. **The guests** are one to six of the eleven, with none twice.
3. **The target** has a menu for each word that some chain of coughs can change. A menu offers, in
   alphabetical order, just the words that can get back in that place along with those chosen in the
   other menus. Changing the tidied message or the guests blanks them all. At least one word has to
   change. The dialog then shows the par, but never the chain.

The table is "A Private Dinner", and plays like any other. Laying it isn't help, and "Next dinner"
takes pot luck. "Change this table" opens the dialog, filled in. "Copy link" copies its address, or
shows it if the browser refuses:

    ?say=take+my+coat&guests=brine,furrow&target=take+my+boot

Both phrases are tidied, and capitals in names don't matter. If `dinner` or `table` has a value,
these three are ignored. Otherwise, if any of them has a value and the dialog wouldn't allow the
table, the usual dinner opens, with a notice that says why.

"Your tables", under "Dinners", keeps the last twelve private dinners that were sat down to, latest
first, with their best stars. The same message, seating and target make one entry. A thirteenth
drops the oldest, with its stars. Winning a table that's missing from the list, for whatever reason,
puts it first with the stars just won. They never count toward the season's 36.

## One more guest

After "Delivered!" at any dinner with fewer than six guests, "One more guest" starts a private
dinner with the same message and target. A newcomer squeezes in, and the others keep their order.
The narration says who has turned up uninvited, until the first whisper starts, a hint is asked for,
or another dinner opens. The browser's Back returns to the start of the dinner just won. Each press
takes a place in "Your tables", and so can push off the oldest.

Who comes is left to chance, and so is their seat, but **only among the seats that leave the target
in reach.** A newcomer sets the pace at which the next guest hears, and that can spoil every chain.
The last seat never does, so anyone can come.

## The rules that it keeps

These rules are proved, at a table of any size, against a plain statement of the game in
rulebook.stet. The proofs cover the code that works out each answer, and say that an answer is right
whenever one is given. That the page asks at the right moment, and shows or saves the answer, is
only tested.

- **A cough blots out the letters that are in flight on its beat, and no others** (hearing.stet).
  The letters leave one a beat, as the phrase is spelled (phrase.stet, rulebook.stet). The list of
  letters to draw in the air has just those that a cough on that beat would blot (tiles.stet).
- **Letters that were heard clearly never change,** in one whisper (hearing.stet) or all the way
  round the table (party.stet).
- **Each guest picks the highest-ranked word that fits what they heard,** from their own list, on
  what the one before said, at that speaker's pace (party.stet). It depends on nothing else, so it's
  the same every time.
- **A guest passes on the words that they're shown to pick,** in their bubble (round.stet,
  tiles.stet) and on their card (standings.stet).
- **A second cough at the same guest is refused,** and a first one is accepted. Coughing, passing
  the message on and going back never change the dinner (round.stet).
- **Every target comes from a chain of coughs that works at that table.** A dinner has the party and
  the target that were asked for, and is only refused if there's no such chain (dinner.stet).
- **A round is won just when the target gets back to the host.** That earns a star, with one more
  for par and one for having had no help (round.stet).
- **Par is the fewest coughs that will do** (dinner.stet, routes.stet).
- **A hint gives the next move that wins with the fewest coughs from here.** If the target is out of
  reach, it names the latest turn to go back to (round.stet).
- **A place card is enough to tell what its guest will say,** however the player coughs. It has only
  their words, in their order, with every one that could fit a hole at that table (dinner.stet).
- **A menu offers a word exactly when some chain delivers it along with the other words chosen,**
  in alphabetical order. So once the last menu is filled, the target can be won. A word has a menu
  just when some chain can change it (menus.stet).
- **A private dinner's target can be delivered, and isn't its message.** It has one to six guests,
  with none twice. It's the table that was asked for, and any table that keeps those rules is
  accepted if its phrases are (private_dinner.stet). Tidying a phrase, its limit of 22 letters and
  spaces, and reading a table from a link are only tested.
- **One more guest keeps the message, the target and the guests' order, and adds exactly one who
  wasn't there.** Whoever comes gets a seat, and the new table can be won (uninvited.stet). The
  proof takes the dinner just won to have a free seat, no guest twice, and a target that isn't its
  message. That's checked at each press.
- **Sitting down puts a table first in "Your tables",** ahead of the latest eleven others. It keeps
  its stars if it was still on the list (guest_book.stet). What counts as sitting down, and as the
  same table, is only tested.
- **After a win, the list has that table with at least those stars.** If it was missing, it goes
  first, ahead of the latest eleven others. Otherwise a result moves nothing, and can only raise that
  table's own stars (guest_book.stet).
- **Merging two tabs' lists loses no table and no star,** unless twelve that are at least as recent
  push it off. It lists none twice, and makes up no table or star (guest_book.stet). That a tab
  merges when its save has been overwritten is only tested.

The compiler also checks that every cough on the page goes through `play.cough`, and every
`router.push` through `play.leave_for` (app.stet).

These are only tested.

- That the page plays by those rules. The tests press on every beat of a message at each pace, and
  see that the letters drawn in the air are the ones blotted. At a table of six, they also compare
  the bubble, the cards and the chain with a slow model, a second and simpler copy of the game.
- The `tested claim`s in play.stet, such as that the chain isn't revealed early. They're checked
  after each event of each page test, and not in a release.
- That the rulebook means what SPEC.md does. The slow model (model.tests) shares only the guests
  with it, and agrees with the game on generated chains, and on par at each of the season's dinners
  and 27 pot luck tables.
- Reading the guests' words and the season's phrases from their text, and keeping the cards short.
- That each of the season's targets can be reached, and each pot luck number gives a dinner.
- That each pot luck number still gives the opening, guests, target and par that it always has.
  pot_luck.tests keeps a digest of all 999, so an edit to a word list that changes one fails it.
- That the season and 111 pot luck tables have the cards, chains and hints that they always had.
- That a private dinner's address gives the same message, seating, target and par. That's tried on
  generated tables, and from one browser to another. The slow model checks generated menus too.
- That the dialog shows the menus for the present choices, blanks them when it should, and works by
  keyboard and on a phone.
- That the largest private tables keep within five seconds, and that the search for the menus
  doesn't hold up typing (test/in_good_time.py). On four cores, the slowest that a search could find
  opens in 0.4 seconds, gives a hint in 0.2, and fills its menus in 0.9. No real phone was tried.
- That one more guest can be anyone, in any seat that has a chain. That's compared with the slow
  model at three dinners. The new table is also laid again from its message, guests and target, once
  for each of the season's dinners with room, and for each pot luck table.
- When "One more guest" and its news are shown, where Back then leads, and that the new table's
  stars never go to the season. At the slowest table that a search could find, it opens in 0.2
  seconds (test/in_good_time.py).
- That when two tabs save at the same moment, both keep their tables and stars, the season's too.
  collisions.tests tries each kind of pair, and test/two_tabs.py races two real tabs. It does so
  twenty times in slow/, which the gate doesn't run.
- That Back and Forward put a table first when the browser restores its page
  (test/back_and_forward.py).
- That the keys work from every control, and that no window crops the writing in the picture.
- That a phone on its side shows the whole game, which is measured through each dinner of the season
  and four private ones. So are the three buttons and the news of a guest, at four dinners.
- That other windows show the whole game and its ending. Six low ones are measured through two long
  dinners, and 49 of all shapes at the longest narration and endings (windows.tests). Only one set of
  fonts was tried.
- That each button which opens a dinner brings the game into sight, on three phones.
- That Back finds the dinner that each button left, even after a reload.
- That a double click doesn't cough, and that other presses do.
- That the dinner stands still behind a dialog.
- Which dinner an address opens, and that one which leads to none says so. The notice is marked as
  an alert, but no screen reader has been tried.
- The rest of what the page shows and does: the question marks in a blotted word, the narration,
  what counts as help, and what's saved.

One test plays with the sound on, but none checks how it sounds.

## Its other rules and limits

- The host starts the message, and can't be coughed at when it comes back.
- A cough blots every letter in flight, which is one to three by the speaker's pace. The host and
  five of the guests whisper one letter at a time. Five have two letters in the air at once, and
  Dame Aria has three. The gap between words takes a beat, as a letter does.
- A guest with no word that fits says the real one, so the cough is wasted.
- The whisper waits before each guest, to give time to plan.
- A press of the big button by mouse or finger does nothing if it begins within half a second of the
  click or tap that started the whisper, however long it's held. Moving the letters by hand, or
  starting the turn again, ends that wait. The keyboard is never delayed, and starts no wait.
- A swipe that begins on "Cough!" coughs, since a cough can't wait for the finger to lift.
- Nothing in the dinner moves on while a dialog is open, though the candles still flicker. When it
  closes, the dinner carries on, and a frown or a verdict has its whole time again.
- Going back is free. It undoes a cough along with what it did, so a chain never has two for one
  guest.
- Help, which is a hint or a look at the answer, counts for one sitting. Going back, "Try again" and
  replaying from a guest stay in that sitting. A reload, or picking the dinner again, begins a new
  one with no help counted. The game can't know what a player remembers, so the star for no help
  only says that there was none in that sitting.
- Where a hint fits two words, only the outline on the row of letters tells which.
- The 299 pot luck tables that repeat another stay, since a shared address must keep its dinner.
- An address that gives a value for `dinner` or `table`, and leads to no dinner, opens the usual one
  with a notice at the top. That's an alert for screen readers, and play goes on under it. It goes
  when it's dismissed or a dinner is picked, and comes back with a fresh visit. A blank, as in
  `?table=`, isn't a value. If `dinner` is a number, `table` is ignored.
- A notice may push the game down until it's dismissed.
- A private table's address is refused for the first fault that's found: in the guests' names, the
  message, the seating, the target, and then the chain. A target of another length or number of
  words only lacks a chain. Names are separated by commas alone, with no spaces.
- Coming to a private dinner by a reload, Back or Forward counts as sitting down to it, even from
  another page. A game that the browser restores carries on where it was, with its help counted, but
  without the news of a guest.
- A win at a private dinner that can't be saved brings a warning, even if one has been dismissed.
  An unsaved win in the season brings no second warning, and the warning's "Dismiss" is faint. Those
  are known limits.
- If two tabs save at the same moment, the browser keeps one save, and the other tab then puts its
  own back. Those tables may be listed in either order. A tab that's closed in that very moment
  can't do so. Clearing the site's data isn't undone by a tab that's open.
- Any button that leaves a dinner first gives it its own address, if it was opened as the usual one.
  Back then finds it even after a reload, and without any notice that it had. A fresh visit with no
  query still opens the first undelivered dinner.
- Letting a whisper pass, or moving its letters by hand, starts it, and so ends the news of a guest.
- A click outside "Lay your own table" drops the draft.
- Until its search is done, a menu offers only its blank and the word that's chosen.
- Whichever button opens a dinner, the page goes back to its top, or on the smallest phones to
  the game.
- "Change this table" and "Copy link" are beside the cards, and under the chain once it's revealed.
- Every window from 667 by 375 up shows the target, the picture, the row of letters, the narration,
  the buttons and the slider together, with no scrolling, and so it does the ending. Under 640 pixels
  high they're set closer, and under 480 the buttons are beside the picture. The place cards are
  beside the game from 896 pixels wide, or from 992 if it's under 480 high, and otherwise below it.

## The code

It's all in site/src.

| | |
|-|-|
| The rules | phrase, hearing, party, dinner and round |
| What they're proved against | rulebook, with the search's proof in proofs/ |
| The search | routes, which aim and drift keep short |
| The puzzles | guests, season, pot_luck and occasion |
| A player's own | private_dinner, menus, draft, guest_book and uninvited |
| The state | play, progress and preferences |
| What to show | tiles and standings |
| The picture | scene/ |
| The rest of the page | app, and the views that it imports |

The page uses Stet's look, icons, dialog, shortcuts and extra/sortable. Each row of the seating also
has arrows, since a handle doesn't show that it works without dragging. It leaves out
extra/data_table, since the cards, the chain and "Your tables" are lists in a fixed order, with no
columns to sort or filter. It leaves out combobox, since all eleven guests should be seen at once,
and a plain select suits a menu of words. It leaves out toasts, since one would float over the game,
and couldn't be taken away when a dinner is picked unless it had a second button. Space has its own
handler beside the shortcuts, since it has to cough even while a button has the focus.

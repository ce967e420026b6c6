# A Well Timed Cough

This is a word game in a web page, for anyone who likes a short puzzle or making one for a friend.
Lady Drone whispers something dull, and it goes round her dinner table from mouth to ear. You're the
butler. Cough while a letter is in the air, and the listener fills the hole with a word of their
own, so that "pass the salt" can come back as "jail the mole".

## Run it, and win the first dinner

It's written in Stet, whose pages are experimental. Serving it needs Node 22.15 or later.

    stet run --watch

1. Open http://127.0.0.1:8080/?dinner=1. Lady Drone says "take my coat", and it has to come back as
   "take my boat". Captain Brine's place card has "boat" on it.
2. Set "Tempo" to "By hand", so that the letters wait for you, and press "Start the whisper".
3. Press the right arrow key eight times. The C of "coat" is now in the air.
4. Press Space to cough. The Captain hears "?oat" and says "boat", and a few seconds later the page
   says "Delivered!" and gives you three stars.

`stet test` runs the tests, and with `--scripts` it also tries the built page in Chromium.
`stet prove` proves the claims, and `stet release` writes the site to site/dist.

## The rules

### A turn

The host starts the message, and the whisper waits before each guest. Its letters leave one a beat,
and the gap between words takes a beat too. The host and five of the guests have one letter in the
air at a time, five have two, and Dame Aria has three.

You may cough once at each guest, and never at the host. A cough blots out every letter in the air.
The listener then picks the first word on their card that fits, or says the real one if none does.
When the message is back with the host, the whole chain is revealed.

Going back is free, and undoes a cough along with what it did. A hint gives the best next move, or
the turn to go back to. Where it fits two words, only the outline on the row of letters tells which.
While a dialog is open, nothing moves but the candles. When it closes, the dinner carries on, and a
frown or a verdict has its whole time again.

### The controls

The big button or Space starts a whisper, and then coughs. P lets a whisper pass, B goes back a
turn, and H gives a hint. At the tempo "By hand", a slider or the left and right arrows move the
letters. Moving them, or letting a whisper pass, starts it too. Outside a dialog these keys work
wherever the focus is, so use Up and Down in the tempo menu. The exception is that between whispers,
Space presses any button that has the focus.

The big button coughs as it goes down, so even a swipe that begins on it coughs. But it ignores a
click or a tap that begins within half a second of the one that started the whisper, however long
that's held. Moving the letters by hand, or starting the turn again, ends that wait. The keyboard is
never delayed, and starts no wait.

### Stars

A win earns one star, another for par, which is the fewest coughs that will do, and a third for
having had no help. Help is a hint or a look at the answer, and counts for one sitting. Going back,
"Try again" and replaying from a guest stay in that sitting. A reload, or picking the dinner again,
begins a new one. Only the season's dinners count toward its 36 stars.

### Dinners and their addresses

There's a season of twelve dinners, and 999 pot luck tables, of which 700 are different. Players can
also lay private ones. Each has an address, which always opens the same dinner:

    ?dinner=7
    ?table=41
    ?say=take+my+coat&guests=brine,furrow&target=take+my+boot

If `dinner` is a number, `table` is ignored, and if either has a value, so are the other three. A
blank, as in `?table=`, isn't a value. In a private address, both phrases are tidied as a message is
(below), capitals in names don't matter, and the names are separated by commas with no spaces.

An address that asks for nothing opens *the usual dinner*, which is the season's first undelivered
one, or dinner 1 if they've all been delivered. One that leads to no dinner opens the usual one too,
under a notice that says why. For a private table, that's the first fault in the guests' names, the
message, the seating, the target and then the chain. A target of another length or number of words
only lacks a chain. The notice is an alert for screen readers, and play goes on under it. It goes
when it's dismissed or a dinner is picked, and comes back with a fresh visit.

Back returns to the start of the dinner that any button left, even after a reload, and without any
notice that it had. If Back or Forward comes from another page and the browser restores the game,
that carries on where it was, with its help counted.

### Laying your own table

"Lay your own table", under "Dinners", makes a puzzle for a friend.

1. **The message** has up to 22 letters and spaces, once it's tidied: capitals A to Z become small,
   outer spaces go, and runs of spaces become one. Any other character is refused, and that's said
   before the length is.
2. **The guests** are one to six of the eleven, with none twice.
3. **The target** has a menu for each word that can change, and at least one has to. A menu offers,
   in alphabetical order, the words that can get back along with those chosen in the others. Until
   its search is done, it offers only its blank and the word that's chosen. Changing the tidied
   message or the guests blanks them all.

The dialog shows the par, but never the chain, and laying a table isn't help. A click outside the
dialog drops the draft. The table is called "A Private Dinner", and its "Next dinner" takes pot
luck. It has two more buttons, which are with the cards or under the revealed chain. "Change this
table" opens the dialog, filled in. "Copy link" copies the address, or shows it if the browser
refuses.

### One more guest

After a win with fewer than six guests, "One more guest" starts a private dinner with the same
message and target. A newcomer squeezes in, and the others keep their order. Who comes is left to
chance, and so is their seat, but only among the seats that leave the target in reach. The last seat
always does, so anyone can come. The narration says who has turned up until the first whisper
starts, a hint is asked for, or the player leaves the dinner or the page.

### What's saved

The browser keeps the settings, the season's best stars and "Your tables". That list has the last
twelve private dinners that were sat down to, latest first, with their best stars. The same message,
seating and target make one entry, and a thirteenth drops the oldest with its stars. Opening a table
in any way counts as sitting down, including by a reload, Back, Forward or "One more guest". Winning
one that's missing from the list puts it first, with the stars just won.

If two tabs save at the same moment, the browser keeps one save, and the other tab then puts its own
back. Those tables may be listed in either order. An open tab doesn't undo clearing the site's data.
If saving fails, the page warns of it, and it warns again at each private win that can't be saved.

### Window sizes

Every window from 667 by 375 up shows the whole game with no scrolling: the target, the picture, the
row of letters, the narration, the buttons and the slider, and later the ending. Under 640 pixels
high they're set closer, and under 480 the buttons are beside the picture. The place cards are
beside the game from 896 pixels wide, or from 992 if the window is under 480 high, and otherwise
below it. Whichever button opens a dinner, the page goes back to its top, or on the smallest phones
to the game. site/src/app.css names the layouts.

### Known limits

- The page has only been tried in Chromium, with one set of fonts, and with no real phone or screen
  reader.
- Once the warning about saving has been dismissed, an unsaved win in the season brings no second
  one. The warning's "Dismiss" is faint.
- A tab that's closed just as its save is overwritten can't put that back.
- A notice may push the game down until it's dismissed.
- In a small window, a word as wide as seventeen M's makes the revealed chain scroll sideways.

## What's proved

These are proved for a table of any size, against a plain statement of the game in rulebook.stet.
The proofs cover the code that works out each answer, and say that an answer is right whenever one
is given.

- **Coughs.** A cough blots out just the letters that are in the air on its beat, which are the ones
  listed for drawing. A first cough at a guest is accepted, and a second is refused. No move changes
  the dinner itself (phrase, hearing, tiles, round).
- **Guests.** Letters that were heard clearly never change, all the way round the table. Each guest
  picks their highest-ranked word that fits what they heard, the same way every time, and passes on
  what their bubble and card are told to show (hearing, party, tiles, standings).
- **Targets.** Every target comes from a chain of coughs that works at that table. A dinner is the
  one that was asked for, and is refused only if there's no such chain (dinner).
- **Stars and hints.** A round is won just when the target gets back, and earns the stars given
  above. Par is the fewest coughs that will do. A hint gives the next move of a shortest win, or
  else the latest turn from which there is one (round, routes).
- **Place cards.** A card has only its guest's words, in their order, and is enough to tell what
  they'll say however the player coughs (dinner, in_play).
- **Private dinners.** A word has a menu just when some chain can change it, and the search finds
  just the words that some chain delivers with the other choices, in order. A table whose phrases
  are accepted is laid as asked, exactly when it has one to six different guests and a target that's
  in reach and isn't its message (menus, private_dinner).
- **One more guest.** Exactly one newcomer is seated, the message, the target and the others' order
  are kept, and the table can be won. That the table just won had a free seat, no guest twice and a
  changed target is checked at each press (uninvited).
- **Your tables.** Sitting down puts a table first with its stars, ahead of the latest eleven
  others, and so does winning one that's missing. Any other result moves nothing, and raises its own
  table's stars to at least those won. Merging two tabs' lists repeats nothing and makes nothing up.
  It loses no table or star, unless twelve that are at least as recent push it off (guest_book).

The compiler also checks that every cough on the page goes through `play.cough`, and every
`router.push` through `address.leave_for` (app.stet).

## What's only tested

The other rules rest on tests. So does all that the page does with the proved answers: when it asks
for them, what it shows and saves, and what counts as help, as sitting down or as the same table.

- **The rulebook and the puzzles.** A slow model of the game, which shares only the guests with it,
  agrees on chains, par, menus and a newcomer's seats. Tests also see that every dinner of the
  season and pot luck table can be won. Digests catch a change to any pot luck table, or to the
  cards, chains and hints of the season and 111 of those tables.
- **Reading text.** Tests cover the guests' word lists, tidying a phrase and its limit, and reading
  and writing an address.
- **Playing.** Page tests cough on every beat at each pace, and compare what's shown with the model.
  They try the keys from every control, double clicks, dialogs, and each way to leave a dinner. The
  `tested claim`s in play.stet are checked after each of their events, and not in a release. One
  test plays with the sound on, but none checks how it sounds.
- **Window sizes.** The game is measured through every dinner of the season on a phone on its side,
  and at its longest narration and endings in 49 windows of all shapes.
- **A real browser.** The scripts in test/ race two tabs, restore pages by Back and Forward, and lay
  a table with the worker's script missing. slow/ races the tabs twenty times, and is run by hand.
- **Speed.** test/in_good_time.py gives each step at the largest private tables five seconds, and
  sees that the menus don't hold up typing. On four cores, the slowest found opens in about half a
  second, and fills its menus in about one.

## The code

It's all in site/src. A file's tests and styles are beside it, and tests of a subject that spans
files are named for it, as in leaving.tests.

| | |
|-|-|
| The rules | phrase, hearing, party, dinner and round |
| What checks them | rulebook, the lemmas in proofs/, and the slow model in model.tests |
| The search | routes, which aim and drift keep short, and in_play for the place cards |
| The puzzles | guests, season, pot_luck and occasion |
| A player's own | private_dinner, menus, draft, guest_book and uninvited |
| The dinner being played | play, with frames for its clock, and sound |
| Going from one to another | sitting, address and viewport |
| What's saved | season_stars, own_tables and preferences |
| Work on another thread | background |
| What to show | tiles, standings and people |
| The picture | scene/ |
| The rest of the page | app, and the views that it imports |
| The page tests' helpers | helpers/ |

Among those helpers, butler plays a dinner, host lays one, ways leaves one, saves reads and writes
what's kept, and sight measures the page. rulebook.stet, the spec functions and model.tests repeat
the game on purpose, so don't merge them with the code that they check.

The page uses Stet's look, icons, dialog, shortcuts and extra/sortable. Each row of the seating also
has arrows, since a handle doesn't show that it works without dragging. Space has its own handler,
since it has to cough even while a button has the focus. The page leaves out three parts:

- It has no extra/data_table, since its lists have a fixed order, with nothing to sort or filter.
- It has no combobox, since all eleven guests should be seen at once, and a plain select suits a
  menu of words.
- It has no toasts, since one would float over the game, and would need a second button to be taken
  away when a dinner is picked.

# A Well Timed Cough

A word game in a web page. Lady Drone whispers something dull, and it goes round her dinner table
from mouth to ear. You're the butler. Cough while a letter is in the air, and the listener fills
the hole with a word of their own, so that "pass the salt" can come back as "jail the mole".

It's written in Stet, whose pages are experimental, and has only been tried in Chromium.

    stet run --watch    # serves the page, and needs Node 22.15 or later
    stet test           # runs the tests
    stet prove          # proves the claims
    stet release        # writes the site to site/dist

## How to play

Read the place cards, which list each guest's words with the favorite first. Press the big button
or Space to start a whisper, and again to cough. P lets a whisper pass, B goes back a turn, and H
gives a hint. With the tempo set to "By hand", the letters wait for a slider or the arrow keys.
When the message is back with the host, the whole chain is revealed.

There's a season of twelve dinners, and 999 pot luck tables that are made up from their numbers,
some of which share a target. Each has its own address, such as `?dinner=7` or `?table=41`. The
season's stars and your settings are kept in the browser.

## The rules that it keeps

These are proved, for calls that return.

- **A cough blots out the letters that are in flight on its beat, and no others** (hearing.stet).
  Counting where each word starts is only tested.
- **Letters that were heard clearly never change,** in one whisper (hearing.stet) or all the way
  round the table (party.stet).
- **A listener picks the highest-ranked word that fits what they heard** (hearing.stet). That
  depends on nothing but the whisper and their list, so it's the same every time. That each guest
  is given their own list, and the speaker's pace, is only tested.
- **A second cough at the same guest is refused,** and a first one is accepted (round.stet).
- **Every target comes from a chain of coughs that works at that table** (dinner.stet), and a round
  that repeats the chain is won (round.stet).

These are only tested.

- Each of the season's targets can be reached, and each pot luck number gives a dinner.
- Par is the fewest coughs that will do, which is compared with trying every cough at two small
  tables. Following the hints wins each of the season's dinners in par.
- A place card has enough of a guest's words to tell what they'll say at that table.
- All that the page shows and does: that a press coughs on the beat that's drawn, the cards, the
  chain, the stars and what's saved.

One test plays with the sound on, but none checks how it sounds.

## Where the brief was silent

- The host starts the message, and can't be coughed at when it comes back.
- The host and five of the guests whisper one letter at a time. Five have two letters in the air at
  once, and Dame Aria has three. The gap between words takes a beat, as a letter does.
- A guest with no word that fits works out what was really said, so the cough is wasted.
- The whisper waits before each guest, to give time to plan.
- Going back is free. It undoes a cough along with what it did, so a chain never has two for one
  guest.

## The code

It's all in site/src.

| | |
|-|-|
| The rules | phrase, hearing, party, dinner and round |
| The puzzles | guests, season, pot_luck and occasion, with the search in routes |
| The state | play, progress and preferences |
| The picture | scene/ |
| The rest of the page | app, and the views that it imports |

The page uses Stet's look, icons, dialog and shortcuts. It leaves out extra/data_table, since the
cards and the chain are lists in seating order, with no columns to sort or filter. Space has its
own handler beside the shortcuts, since it has to cough even while a button has the focus.

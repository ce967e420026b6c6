# Reviews

## 2027-01-08, a second look

This looked where the review below didn't. It found three more bugs in the page, and none in the
game's rules. None is fixed yet, and nor are the three below.

### Bugs, worst first

**1. When two private links open together, one table is lost, and a win there isn't saved.**

- Input: with nothing saved, open these in two tabs at once, as "Open all" on a folder of bookmarks
  would. Win the one that's missing from "Your tables", by coughing over the C of "coat".

      ?say=take+my+coat&guests=brine&target=take+my+boat
      ?say=take+my+coat&guests=furrow&target=take+my+goat

- Right answer: both are listed, and the one that was won has three stars. README.md keeps the last
  twelve tables with their best stars, and only a thirteenth drops one.
- What it did: only one was listed, in 19 tries of 20. Winning the other showed three stars and no
  warning, but didn't list it, and after a reload it had none. Six links left one to three entries.
  With a wait of 20 ms or more between opening the two tabs, none was lost in 100 tries.

**2. On a phone on its side, "Sit down" can start the new dinner out of sight.**

- Input: at 667 by 375, open `?say=take+my+coat&guests=brine,furrow&target=take+my+boot`. Scroll
  down to the end of the cards, and tap "Change this table". Choose "goat", and tap "Sit down".
- Right answer: the new dinner shows. README.md says that at this size the target, the picture and
  the buttons show with no scrolling. From the same place, "Close" does bring them back.
- What it did: the page stayed 305 pixels down, with the target, the picture, the narration and
  "Start the whisper" all above the screen. Space started the whisper unseen. So it did at 844 by
  390.

**3. "Dismiss" can hardly be read on the warning that nothing was saved.**

- Input: block sites from saving data in Chromium's settings, and win `?dinner=1`.
- Right answer: the button on "Your changes couldn't be saved on this device." is as legible as the
  page's others. The usual least contrast for text is 4.5 to 1.
- What it did: it was near black on dark green, at 1.7 to 1. It does work.

### For the owner to decide

Each was seen, and none breaks a written rule.

- **Should a swipe that begins on "Cough!" cough?** On an upright phone that button is as wide as
  the game, and lies just above the cards. At `?dinner=7` by hand, at 390 by 844, start the whisper
  and swipe up from it to read them. The page scrolls, and the cough is spent on the P.
- **Should a low laptop window show the whole game?** At 1093 by 500, which is about a 1366 by 768
  screen at 125%, `?dinner=7` opens with all four buttons below the window. After the first guest
  the page scrolls itself down to them, and the target goes off the top. They're also below or cut
  off at 1024 by 500, 960 by 540 and 1000 by 470, none of which gets the phone's layout.
- **Is the third bug below one to fix?** The ticket that asked for the notice says that until it's
  dismissed "it may push the game down" (commit c131204). README.md leaves that out of its rules.

### What was tried

All of it was on the built page in Chromium, with no real phone or screen reader. Apart from the
above, nothing was wrong.

- All twelve dinners and 999 pot luck tables, against a new model that shares only the guests' words
  and paces. Each par was right, and each card had every word that could come up, in order. The
  page's tables have the digest in pot_luck.tests, 700 differ, and the slowest opened in 0.8 seconds.
- Sixty games with wrong coughs and going back. The model agreed with their 232 hints, their
  revealed chains and stars, and the length and ending of 29 shortest chains.
- Thirty coughs by key and mouse at "Lively", on a processor slowed six times. Each blotted just the
  letters that were drawn in the air.
- About 3,400 random keys, taps, Backs, Forwards and waits, in three windows, with no panic.
- In "Lay your own table": dragging a seat by mouse and by keyboard, Escape in mid-drag, a drag that
  ends outside the dialog, keys in the menus, and typing in mid-message or through an input method.
- Serving from a subfolder and over plain HTTP, with "Copy link" pasted back. The menus while
  offline, and with the worker's file missing.
- Restarting the browser, winning on a page that Back had restored, high contrast colors, sound that
  begins with a drag of the slider, and the opening screen in fourteen windows.

## 2027-01-08, after "One more guest"

Three small bugs turned up, all in the page, and none in the game's rules. None is fixed yet.

### Bugs, worst first

**1. Back from another link doesn't count as sitting down, and a win can then go unsaved.**

- Input: with nothing saved, open `?say=take+my+coat&guests=brine&target=take+my+boat`. In the same
  tab, go to `?say=take+my+coat&guests=furrow&target=take+my+goat` as a new page, as from the
  address bar. Press the browser's Back, and open "Dinners".
- Right answer: the boat table is first in "Your tables". README.md says that the list is latest
  first, and that coming to a private dinner by Back counts as sitting down to it.
- What it did: the goat table stayed first, even after the boat table was won.
- With stars lost: before going back, sit down to eleven more tables from the second page, which
  pushes the boat table off the list. Jump back to it in the tab's history, and win. The ending
  showed three stars, but the table wasn't listed, and after a reload it had none. README.md allows
  that only when another tab has pushed it off.

**2. Back from another link brings back the news of an uninvited guest.**

- Input: win `?dinner=1`, and press "One more guest". Without starting the whisper, go to
  `?dinner=3` as a new page in the same tab. Press the browser's Back.
- Right answer: nobody is called uninvited. README.md and the ticket say that the news goes when
  another dinner opens, and the ticket that going back doesn't bring it again.
- What it did: the narration began "Chef Roux has turned up uninvited."

**3. On a phone on its side, a notice pushes the row of letters off the screen.**

- Input: open `?dinner=13` at 667 by 375, at "Steady" or "By hand".
- Right answer: the whole game shows. README.md says that play goes on under a notice, and that at
  this size the row of letters shows with the rest, with no scrolling.
- What it did: the row lay from 367 to 435 pixels down, so none of its letters could be seen.

### For the owner to decide

Each was seen, and none breaks a written rule.

- **Should "One more guest" push a player's own tables off the list?** Each press takes one of the
  twelve places, and one dinner can use five. Twelve presses dropped a private table that had three
  stars, with no warning, and its link then opened it with none. For a table whose link was never
  copied, the list is the only way to find it, apart from the browser's history.
- **Should a newcomer's seat be wholly left to chance, as the ticket says?** It's drawn only among
  the seats that leave the target in reach. That looks right, since SPEC.md has every target come
  from a chain that works.
- **Should a hint say which word it means?** At `?say=coat+moat&guests=brine&target=coat+boat` it's
  "Cough so that Captain Brine hears “?oat”." Doing that over the C loses. Only an outline on the
  M tells the two apart, and the text for screen readers doesn't have it.
- **Should a click outside "Lay your own table" throw the draft away?** It does, without asking.
- **Should Back find the dinner just won after "Next dinner" too?** With nothing saved, open the
  page with no query, win, press "Next dinner", reload and press Back. It shows dinner 2 again.
  "One more guest" returns to dinner 1.

### What was tried

All of it was on the built page in Chromium, with no real phone or screen reader.

- A model written for this review, which shares only the guests' words and paces, was compared with
  38 random private dinners and 69 presses of "One more guest". Par, what each guest said, the
  stars, the new seating and its address all agreed. So did the menus and their par at 325 more
  tables, through ten choices each.
- Double clicks and double taps on the three ending buttons in six windows, a held Enter, and H with
  Ctrl, Alt or Meta. None of them cost a cough or a star.
- Sixteen odd addresses, two tabs at once, Back behind a dialog, and damaged or full storage.
- The longest and shortest words in five small windows. A word of seventeen M's makes the revealed
  chain scroll sideways, but "incomprehensible" fits.
- A five-minute search for slow tables of six. The slowest opened in 0.2 seconds, and filled its
  menus in 0.6.

# Reviews

## 2027-01-08, after "One more guest"

Three small bugs turned up, all in the page, and none in the game's rules. None is fixed yet.

### Bugs, worst first

**1. Back from another link doesn't count as sitting down, and a win can then go unsaved.**

- Input: with nothing saved, open `?say=take+my+coat&guests=brine&target=take+my+boat`. In the same
  tab, go to `?say=take+my+coat&guests=furrow&target=take+my+goat` as a new page, as from the
  address bar. Press the browser's Back, and open "Dinners".
- Right answer: the boat table is first in "Your tables". README.md says that the list is latest
  first, and that coming to a private dinner by Back counts as sitting down to it.
- What it did: the goat table stayed first, even after the boat table was won.
- With stars lost: before going back, sit down to eleven more tables from the second page, which
  pushes the boat table off the list. Jump back to it in the tab's history, and win. The ending
  showed three stars, but the table wasn't listed, and after a reload it had none. README.md allows
  that only when another tab has pushed it off.

**2. Back from another link brings back the news of an uninvited guest.**

- Input: win `?dinner=1`, and press "One more guest". Without starting the whisper, go to
  `?dinner=3` as a new page in the same tab. Press the browser's Back.
- Right answer: nobody is called uninvited. README.md and the ticket say that the news goes when
  another dinner opens, and the ticket that going back doesn't bring it again.
- What it did: the narration began "Chef Roux has turned up uninvited."

**3. On a phone on its side, a notice pushes the row of letters off the screen.**

- Input: open `?dinner=13` at 667 by 375, at "Steady" or "By hand".
- Right answer: the whole game shows. README.md says that play goes on under a notice, and that at
  this size the row of letters shows with the rest, with no scrolling.
- What it did: the row lay from 367 to 435 pixels down, so none of its letters could be seen.

### For the owner to decide

Each was seen, and none breaks a written rule.

- **Should "One more guest" push a player's own tables off the list?** Each press takes one of the
  twelve places, and one dinner can use five. Twelve presses dropped a private table that had three
  stars, with no warning, and its link then opened it with none. For a table whose link was never
  copied, the list is the only way to find it, apart from the browser's history.
- **Should a newcomer's seat be wholly left to chance, as the ticket says?** It's drawn only among
  the seats that leave the target in reach. That looks right, since SPEC.md has every target come
  from a chain that works.
- **Should a hint say which word it means?** At `?say=coat+moat&guests=brine&target=coat+boat` it's
  "Cough so that Captain Brine hears “?oat”." Doing that over the C loses. Only an outline on the
  M tells the two apart, and the text for screen readers doesn't have it.
- **Should a click outside "Lay your own table" throw the draft away?** It does, without asking.
- **Should Back find the dinner just won after "Next dinner" too?** With nothing saved, open the
  page with no query, win, press "Next dinner", reload and press Back. It shows dinner 2 again.
  "One more guest" returns to dinner 1.

### What was tried

All of it was on the built page in Chromium, with no real phone or screen reader.

- A model written for this review, which shares only the guests' words and paces, was compared with
  38 random private dinners and 69 presses of "One more guest". Par, what each guest said, the
  stars, the new seating and its address all agreed. So did the menus and their par at 325 more
  tables, through ten choices each.
- Double clicks and double taps on the three ending buttons in six windows, a held Enter, and H with
  Ctrl, Alt or Meta. None of them cost a cough or a star.
- Sixteen odd addresses, two tabs at once, Back behind a dialog, and damaged or full storage.
- The longest and shortest words in five small windows. A word of seventeen M's makes the revealed
  chain scroll sideways, but "incomprehensible" fits.
- A five-minute search for slow tables of six. The slowest opened in 0.2 seconds, and filled its
  menus in 0.6.

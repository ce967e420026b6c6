# Reviews

Nothing that these reviews found is open. Their bugs are fixed, or are among README.md's rules and
limits, as are the answers to their questions. What's left here is what they tried.

## 2027-01-08, a second look

This looked where the review below didn't, and found no bug in the game's rules.

### What was tried

All of it was on the built page in Chromium, with no real phone or screen reader.

- All twelve dinners and 999 pot luck tables, against a new model that shares only the guests' words
  and paces. Each par was right, and each card had every word that could come up, in order. The
  page's tables have the digest in pot_luck.tests, 700 differ, and the slowest opened in 0.8 seconds.
- Sixty games with wrong coughs and going back. The model agreed with their 232 hints, their
  revealed chains and stars, and the length and ending of 29 shortest chains.
- Thirty coughs by key and mouse at "Lively", on a processor slowed six times. Each blotted just the
  letters that were drawn in the air.
- About 3,400 random keys, taps, Backs, Forwards and waits, in three windows, with no panic.
- In "Lay your own table": dragging a seat by mouse and by keyboard, Escape in mid-drag, a drag that
  ends outside the dialog, keys in the menus, and typing in mid-message or through an input method.
- Serving from a subfolder and over plain HTTP, with "Copy link" pasted back. The menus while
  offline, and with the worker's file missing.
- Restarting the browser, winning on a page that Back had restored, high contrast colors, sound that
  begins with a drag of the slider, and the opening screen in fourteen windows.

## 2027-01-08, after "One more guest"

It found no bug in the game's rules.

### What was tried

All of it was on the built page in Chromium, with no real phone or screen reader.

- A model written for this review, which shares only the guests' words and paces, was compared with
  38 random private dinners and 69 presses of "One more guest". Par, what each guest said, the
  stars, the new seating and its address all agreed. So did the menus and their par at 325 more
  tables, through ten choices each.
- Double clicks and double taps on the three ending buttons in six windows, a held Enter, and H with
  Ctrl, Alt or Meta. None of them cost a cough or a star.
- Sixteen odd addresses, two tabs at once, Back behind a dialog, and damaged or full storage.
- The longest and shortest words in five small windows. A word of seventeen M's makes the revealed
  chain scroll sideways, but "incomprehensible" fits.
- A five-minute search for slow tables of six. The slowest opened in 0.2 seconds, and filled its
  menus in 0.6.

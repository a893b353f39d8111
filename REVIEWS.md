# Reviews

## 2027-01-09, at ab344e7
No bug found.

### What I tried
All but the second item was on the built game, in a terminal.
- `g` twice in a row, in a pause, partway through a notch, after `k`, after a new best and in
  currents. First Crawl with two detours dropped by `g` saved the same bytes as holding `1` all the way.
- The motion, against a separate model of the drag. Five loops agree with the "This loop" line.
- Loops of 24 and 26 notches, `k` with 0 and 7, the keypad, Num Lock, pasted text, and 100 seconds of
  random keys while the window went from 1 by 1 to 250 by 70. Nothing panicked. The pace is still 25
  ticks a second at 400 by 110.
- Saved files that were empty, cut short, another course's, folders or links, and loops with a key
  given twice or a key 7. Each was reported, a save to it was refused, and the exit code was 1.
  Moving damaged files away under two open games saved the faster run and both games' keys.
- An empty or relative `XDG_DATA_HOME`, and a home with a space and an accent in its name.
- `q`, Ctrl-C, SIGTERM, SIGHUP and closing the terminal, each as the Finished box came up. The best
  was saved every time.
- A best of 6.5 million ticks. The game starts in 0.3 s, keeps its pace and replaces that run.

### For the owner to decide
None of these breaks a rule.
1. **Deleting a best's file while the game is open can leave no best at all.** With 120 on Sidestep, I
   deleted sidestep.json and finished in 145. The game still showed Best 120, saved neither run and
   quit without a word. README.md says "Delete one to forget that run", and that files are read only
   at the start.
2. **Two open games can each say that they kept something, and only one is saved.** After one saved
   120 on Sidestep, the other called 170 a new best, and the file kept 120. When both kept a loop on
   1, the earlier loop was lost with no warning. Earlier tickets accepted both.
3. **A saved file that's a link can't be saved to,** and can't be loaded if it points out of the
   folder, as it would with a dotfile manager. The screen says only "access is denied". A link to the
   whole folder works.
4. **The menu has too little room for a very long best,** as from a first finish after a long rest.
   Sidestep's par and a best of 100120 (67 minutes) read `380100120`, and with 1000120 (11 hours)
   they read `38010001…`. The race's heading is right.

## 2027-01-09, a second look, at b458d59
One small bug, in the drawing. It loses no data and changes no time.

### Bug: the next gate can be out of sight with no arrow
- **Input.** At 80 by 24, with no saved files, start First Crawl. Type `dw`, then `ssaawwdd` seven
  times, then `ssaawwd`, and let the swimmer stop. It has crawled backward, away from gate 1.
- **Right answer.** The pool shows gate 1, or else "→ gate". NOTES.md says "If the next gate is out of
  sight, an arrow points to it."
- **What the built game did.** It showed no gate, no post and no arrow, for as long as I rested. With
  one notch fewer, gate 1 is at the right edge. With one more `d`, "→ gate" is there.
- **How often.** In a `Session`, swimming off in 11 directions, it happened on all six courses, at 80
  by 24 and at 120 by 40. That was about one frame in a thousand, for up to about 8 ticks at a time.
  So it's only a flicker unless the player stops or pauses there.

### What I tried
On the built game, in a terminal:
- Deleting, moving and replacing the whole saves folder under an open game. Later saves went to the
  right place. Files with a byte-order mark, CRLF and indents load.
- All seven files damaged at once. The reports fit in the menu and beside the Finished box.
- Ctrl-Z and `fg` in a race. The clock stands still, and the screen comes back.
- Pipes in and out, a closed standard error, `NO_COLOR`, `LC_ALL=C` and odd values of `TERM`.
- Function keys, modified arrows, focus reports and bad UTF-8. A flood of keys, and 2,000 laps typed
  ahead, leave the pace at 25 ticks a second.

In a scratch copy:
- Rule 7 with both hinges: all 3,544 strokes of up to 8 notches from straight that never turn
  straight back, each flapped out and back, for ten minutes where there are currents. None finishes.
- All 3.5 million closed strokes of up to 16 notches that never turn straight back, from every shape.
  Each one's latest loop can be kept, Enter repeats it, and three `b`s each retrace it exactly.
- The loops that Practice's hints describe, and the names of loops kept from different points.

### For the owner to decide
None of these breaks a rule.
1. **A stray Esc throws a race away, with its gates.** Alt and a letter reads as Esc, and so does an
   arrow key whose bytes arrive 0.1 s apart, as they might on a bad connection. Each went straight to
   the menu, where `g` can't bring the race back.
2. **With Caps Lock on, the letter keys do nothing,** and the screen doesn't say why.
3. **A loop can read "turns 15°" and not be named a turn,** though NOTES.md puts a turn at 15 degrees.
   The line rounds up. From straight, `assawddsdwaw` reads "turns 15° left", and is kept as Other.

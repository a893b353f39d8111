# Reviews

## 2027-01-09, at ab344e7
No bug found.

### What I tried
All but the second item was on the built game, in a terminal.
- `g` twice in a row, in a pause, partway through a notch, after `k`, after a new best and in
  currents. First Crawl with two detours dropped by `g` saved the same bytes as holding `1` all the way.
- The motion, against a separate model of the drag. Five loops agree with the "This loop" line.
- Loops of 24 and 26 notches, `k` with 0 and 7, the keypad, Num Lock, pasted text, and 100 seconds of
  random keys while the window went from 1 by 1 to 250 by 70. Nothing panicked. The pace is still 25
  ticks a second at 400 by 110.
- Saved files that were empty, cut short, another course's, folders or links, and loops with a key
  given twice or a key 7. Each was reported, a save to it was refused, and the exit code was 1.
  Moving damaged files away under two open games saved the faster run and both games' keys.
- An empty or relative `XDG_DATA_HOME`, and a home with a space and an accent in its name.
- `q`, Ctrl-C, SIGTERM, SIGHUP and closing the terminal, each as the Finished box came up. The best
  was saved every time.
- A best of 6.5 million ticks. The game starts in 0.3 s, keeps its pace and replaces that run.

### For the owner to decide
None of these breaks a rule.
1. **Deleting a best's file while the game is open can leave no best at all.** With 120 on Sidestep, I
   deleted sidestep.json and finished in 145. The game still showed Best 120, saved neither run and
   quit without a word. README.md says "Delete one to forget that run", and that files are read only
   at the start.
2. **Two open games can each say that they kept something, and only one is saved.** After one saved
   120 on Sidestep, the other called 170 a new best, and the file kept 120. When both kept a loop on
   1, the earlier loop was lost with no warning. Earlier tickets accepted both.
3. **A saved file that's a link can't be saved to,** and can't be loaded if it points out of the
   folder, as it would with a dotfile manager. The screen says only "access is denied". A link to the
   whole folder works.
4. **The menu has too little room for a very long best,** as from a first finish after a long rest.
   Sidestep's par and a best of 100120 (67 minutes) read `380100120`, and with 1000120 (11 hours)
   they read `38010001…`. The race's heading is right.

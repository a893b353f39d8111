# Notes

## Open questions
None.

## Rules that must always hold
1. In still honey, I stop the instant my hinges stop.
2. In still honey, a stroke that I reverse exactly puts me back exactly where I was, however long it
   was and wherever I paused. So flapping gets me nowhere.
3. I move as the drag on my three parts says, and loops can crawl, turn and slide.
4. A gate counts only when I go between its posts, and only if it's the next one.
5. My time is the whole number of ticks from my first stroke to the last gate.
6. The ghost swims exactly my best run, and a slower run never replaces it.
7. Every course can be finished within its par, and none by just drifting, however long it lasts,
   even if I flap or steer with one hinge.
8. In still honey, as many backward laps as I swam forward put me back exactly where the first lap
   began.
9. Holding `b` from rest never leaves more than two laps waiting.

## Other rules
- A part drags 8 times as much broadside as edge-on.
- A notch is 45 degrees and takes 4 ticks. A hinge bends two notches each way, and a key that would
  take it further does nothing. The hinges move one at a time, in the order that keys were typed.
- Space lets the notch that's under way finish.
- A loop is what the pen has drawn since it was last at the same point, if that's within 24 notches.
  The two lobes of a figure of eight are one loop.
- Enter does nothing while more than one lap is waiting, so holding it doesn't pile up laps.
- A first `b` plans the latest loop backward, however much is waiting. A `b` that follows a `b` does
  what Enter would, so it goes on backward, even past the laps that were swum forward.
- Any hinge key, Enter or Space while the race is live makes the next `b` a first one, even if that
  key did nothing. Pausing doesn't, and nor does a key that's pressed in a pause.
- A loop's description is of one lap in still honey, and leaves out any current.
- Practice ticks off a turn at 15 degrees a lap. Otherwise a crawl takes 0.2 lengths ahead and a
  slide 0.03 sideways, with at most half as much in the other direction. A loop counts in the tick when
  the swimmer gets to the end of it, whatever has been typed ahead.
- A gate counts from either side, so a swimmer that has missed one can come back through it.
- There are no walls, and posts don't block the swimmer. If the next gate is out of sight, an arrow
  points to it. Missing a gate has no penalty but the time to go back.
- Currents and the ghost wait for the first stroke, and stop in a pause and at the finish.
- A race goes on however long the hinges rest, in currents too, and its clock keeps running.
- If the computer falls behind, the game slows down, and no tick is skipped.
- Stirred Jar's last gate is the same as First Crawl's, out of the swirl's reach.
- Stirred Jar has its own best run. A file from Stirred Pot, the course that it replaced, is never
  read, reported or changed.
- In a tie, the earlier run stays the best.
- A game reads the best runs only when it starts, so it doesn't notice another that's open at the
  same time. The file keeps the faster run.
- A saved run that's damaged, or no longer finishes its course, is reported and left alone. That
  course's new best can't be saved until the file is moved away.
- A report about a course's file stays until that course is saved. The screen spells out one report,
  the chosen course's if it has one, and names the other courses that have one.
- A save that fails is reported and tried again. If any still fail at the end, each is printed, and
  the exit code is 1.
- With nowhere to keep best runs, as when HOME isn't set, the game says so and doesn't start.

# Notes

## Rules that must always hold
1. In still honey, I stop the instant my hinges stop.
2. In still honey, a stroke that I reverse exactly puts me back exactly where I was, however long it
   was and wherever I paused. So flapping gets me nowhere, and as many laps back with `b` as I swam
   forward end where the first began.
3. I move as the drag on my three parts says, and loops can crawl, turn and slide.
4. A gate counts only when I go between its posts, and only if it's the next one.
5. My time is the whole number of ticks from my first stroke to the last gate, less any that `g`
   dropped or spent waiting.
6. The ghost swims exactly my best run, and a slower run never replaces it.
7. Every course can be finished within its par, and none by just drifting, however long it lasts,
   even if I flap or steer with one hinge.
8. Holding `b` or a number from rest never leaves more than two laps waiting, besides a number's
   lead-in.
9. From any shape, and after a restart, a number swims the whole loop that I kept, in the same place
   and direction. It only plans notches that I could have typed, so the race, its time and its ghost
   are exactly those of typing them.
10. After `g`, nothing moves and the clock stands still until I plan a notch. A race that I then
    finish has exactly the time and the saved run of swimming it without the part that was dropped.
11. One Esc never ends a race that's under way, and if I carry on, the race and its saved run are
    those of pausing with `p` at that moment.
12. Whenever there's a next gate, the pool shows it or an arrow to it.
13. A loop's name agrees with its figures as the screen rounds them. So does the skill that Practice
    ticks off, for each loop as it would be typed.

## Other rules

### Strokes and loops
- A part drags 8 times as much broadside as edge-on.
- A notch is 45 degrees and takes 4 ticks. A hinge bends two notches each way, and a key that would
  take it further does nothing. The hinges move one at a time, in the order that keys were typed.
  Space lets the notch that's under way finish.
- A loop is what the pen has drawn since it was last at the same point, if that's within 24 notches.
  The two lobes of a figure of eight are one loop.
- A number's lap, without its lead-in, is one loop however it crosses itself or the lap before. That
  lasts through Enter and `b`, until a hinge key or Space really changes the plan, or I press `g`.
- A lead-in goes to the loop's point that's fewest notches away, head first and then tail. In a tie,
  or at a point that the loop visits twice, it's the earliest as it was kept, counting its start first.
- A loop's description, and a key's name, are of one lap in still honey. The name is of the loop as it
  was kept. A turn takes 15 degrees. Otherwise a crawl takes 0.2 lengths ahead and a slide 0.03
  sideways, with at most half as much in the other direction. A figure that's left out counts as 0.
  Back is a crawl that goes backward, which Practice doesn't tick off.
- Practice ticks off a loop in the tick when the swimmer gets to its end, whatever is typed ahead.

### Holding a key down
- Enter, a `b` that follows a `b`, and a number from its third press in a row plan nothing while more
  than one lap is waiting. A first `b`, and a number's first two presses, always plan a lap. Further
  `b`s go on backward, even past the laps that were swum forward.
- A row of presses ends at `g`, and at any other of the hinge keys, Enter, `b`, Space and the six
  numbers, even one that did nothing. Pausing, keys that a pause ignores, and keeping a loop don't end it.

### Questions and messages
- `k` asks which key, and an empty key says that it's empty, in a pause and after the finish too. With
  no latest loop, the answer to `k` changes nothing.
- Esc asks before leaving in a pause that `p` began and in the wait after `g` too.
- A question or a message stays until the next key, which does its usual job unless it's the answer.
  A paste ends Esc's question, and no other. A key that the game can't read, such as the keypad's 5
  with Num Lock off, isn't a key.

### Races
- A gate counts from either side. There are no walls, and posts don't block the swimmer, so missing a
  gate costs only the time to go back.
- The arrow to the next gate shows unless the gate's middle and a post's number are both in the pool.
- Currents and the ghost wait for the first stroke, and stop in a pause and at the finish.
- If the computer falls behind, the game slows down, and no tick is skipped.
- Stirred Jar's last gate is the same as First Crawl's, out of the swirl's reach.
- `g` goes back to the end of the latest tick that passed a gate, not counting the tick that the clock
  is at, or else does what `r` does. It ends a pause. It works after the finish too, where a new best
  stays and becomes the ghost at once. The screen says what `g` does once a gate is passed.
- In the wait after `g`, the heading names the gate. A notch that was under way there waits too, and
  is finished before the next one. The wait ends when a key plans a notch, even if Space then drops it.

### Saved files
- In a tie, the earlier run stays the best.
- A key is saved as soon as I keep it, so if two open games keep the same key, the later save stays.
- A damaged file is reported and left alone. The game goes on without that best, or with all six keys
  empty, and can't save there until the file is moved away. A run is damaged if it no longer finishes
  its course. The loops are if any is empty, isn't closed, has over 24 notches, passes a hinge's limit
  or starts between notches. Any other file, such as Stirred Pot's, is never read, reported or changed.
- A save that fails is reported and tried again. If any still fail at the end, each is printed, the
  bests before the loops, and the exit code is 1.
- A report stays until its file is saved, but is hidden while I swim unless a kept loop can't be
  saved. The screen spells out one, the chosen course's or else the loops', and names the others.
- With nowhere to save, as when HOME isn't set, the game says so and doesn't start.

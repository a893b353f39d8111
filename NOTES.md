# Notes

## Open questions
1. Should Practice tick off a number's lap as one loop? It ticks off skills as if I'd typed the notches,
   as the ticket for kept loops asked, so a lap that's entered where it crosses itself counts lobe by
   lobe. Keep `adsdwawas` on 1, and press `r` and `1`: the line reads "0.21 ahead" and the key is a
   Crawl, but neither lobe is, so nothing is ticked off. For now, rule 17 is taken to be about each
   loop as it would be typed.

## Rules that must always hold
1. In still honey, I stop the instant my hinges stop.
2. In still honey, a stroke that I reverse exactly puts me back exactly where I was, however long it
   was and wherever I paused. So flapping gets me nowhere.
3. I move as the drag on my three parts says, and loops can crawl, turn and slide.
4. A gate counts only when I go between its posts, and only if it's the next one.
5. My time is the whole number of ticks from my first stroke to the last gate, less any that `g`
   dropped or spent waiting.
6. The ghost swims exactly my best run, and a slower run never replaces it.
7. Every course can be finished within its par, and none by just drifting, however long it lasts,
   even if I flap or steer with one hinge.
8. In still honey, as many backward laps as I swam forward put me back exactly where the first lap
   began.
9. Holding `b` from rest never leaves more than two laps waiting.
10. A number key only plans notches that I could have typed, so the race, its time and its ghost are
    exactly those of typing them.
11. From any shape, and after a restart, a key swims the whole loop that I kept, in the same place
    and direction.
12. Holding a number from rest never leaves more than its lead-in and two laps waiting.
13. A race that I finish after `g` has exactly the time and the saved run of swimming it straight
    through without the part that was dropped.
14. After `g`, nothing moves and the clock stands still until I plan a notch.
15. One Esc never ends a race that's under way, and if I carry on, the race and its saved run are
    those of pausing with `p` at that moment.
16. Whenever there's a next gate, the pool shows it or an arrow to it.
17. A loop's name, and the skill that it ticks off, agree with its figures as the screen rounds them.

## Other rules
- A part drags 8 times as much broadside as edge-on.
- A notch is 45 degrees and takes 4 ticks. A hinge bends two notches each way, and a key that would
  take it further does nothing. The hinges move one at a time, in the order that keys were typed.
- Space lets the notch that's under way finish.
- A loop is what the pen has drawn since it was last at the same point, if that's within 24 notches.
  The two lobes of a figure of eight are one loop.
- A number key's lap, without its lead-in, is one loop however it crosses itself or the lap before.
  That lasts through Enter and `b`, until a hinge key or Space changes the plan, or I press `g`. A
  hinge key at its limit, or Space with nothing to drop, doesn't change it.
- Enter does nothing while more than one lap is waiting, so holding it doesn't pile up laps.
- A first `b` plans the latest loop backward, however much is waiting. A `b` that follows a `b` does
  what Enter would, so it goes on backward, even past the laps that were swum forward.
- Any hinge key, Enter, Space or number from 1 to 6 while the race is live makes the next `b` a first
  one, even if that key did nothing.
- The first two presses of a number in a row always plan a lap each, and further ones plan nothing
  while more than one lap is waiting. A hinge key, Enter, `b`, Space or another of the six numbers
  ends the row, even if it did nothing.
- Pausing, a key that's pressed in a pause, and keeping a loop don't count as a key between two others.
- A lead-in goes to the loop's point that's fewest notches away, head first and then tail. In a tie,
  or at a point that the loop visits twice, it's the earliest as it was kept, counting its start first.
- `k` works on every course, in a pause and after the finish too. Any key but 1 to 6 cancels its
  question and does its usual job. With no latest loop, the number changes nothing.
- An empty key says that it's empty, in a pause and after the finish too. What `k` or a number says
  stays on the screen until the next key.
- A key's name goes by Practice's measures, on the loop as it was kept. Back is a crawl that goes
  backward, which Practice doesn't tick off.
- A loop's description is of one lap in still honey, and leaves out any current.
- Practice ticks off a turn at 15 degrees a lap. Otherwise a crawl takes 0.2 lengths ahead and a
  slide 0.03 sideways, with at most half as much in the other direction. A figure that the description
  leaves out counts as 0. A loop counts in the tick when the swimmer gets to the end of it, whatever
  has been typed ahead.
- A gate counts from either side, so a swimmer that has missed one can come back through it.
- There are no walls, and posts don't block the swimmer. Missing a gate has no penalty but the time to
  go back.
- The arrow to the next gate shows unless the gate's middle and a post's number are both in the pool.
- Currents and the ghost wait for the first stroke, and stop in a pause and at the finish.
- Esc asks before leaving in a pause that `p` began and in the wait after `g` too. The question stays
  until the next key or paste. Any key but Esc takes it away, and does what it does in any pause. A key
  that the game can't read, such as the keypad's 5 with Num Lock off, isn't a key.
- `g` goes back to the end of the latest tick that passed a gate, not counting the tick that the
  clock is at. With no such tick, it does what `r` does. It ends a pause, and works after the finish.
- If a gate was passed partway through a notch, that notch isn't dropped. It waits with the rest of
  the race, and is finished before the next one. Keys plan from its end, as they do after Space.
- The wait after `g` ends as soon as a key plans a notch, even if Space drops it before it's begun.
  Until then, the heading says which gate I'm back at.
- After `g`, the latest loop is found from the pen's line, and the next `b` or number is a first press.
- `g` after a new best keeps that best, and makes it the ghost at once, as rule 6 asks.
- Once a gate is passed, the screen and the Finished box say what `g` does, and the pool keeps its size.
- A race goes on however long the hinges rest, in currents too, and its clock keeps running.
- If the computer falls behind, the game slows down, and no tick is skipped.
- Stirred Jar's last gate is the same as First Crawl's, out of the swirl's reach.
- Stirred Jar has its own best run. A file from Stirred Pot, the course that it replaced, is never
  read, reported or changed.
- In a tie, the earlier run stays the best.
- A game reads the best runs only when it starts, so it doesn't notice another that's open at the
  same time. The file keeps the faster run.
- A saved run that's damaged, or no longer finishes its course, is reported and left alone. That
  course's new best can't be saved until the file is moved away.
- A game reads the kept loops only when it starts. It saves a key as soon as I keep it, and writes no
  other, so if two open games keep the same key, the later save stays.
- If the saved loops are damaged, they're reported and left alone, and all six keys start empty. That
  includes a loop that's empty, isn't closed, has over 24 notches, passes a hinge's limit or starts
  between notches. Keeping still works, but can't be saved until the file is moved away.
- A report about a file stays until that file is saved. The screen spells out one report, the chosen
  course's if it has one or else the kept loops', and names the others that have one.
- Reports wait until the swimming stops, except that a kept loop can't be saved, which shows at once.
- A save that fails is reported and tried again. If any still fail at the end, each is printed, and
  the exit code is 1.
- With nowhere to keep best runs, as when HOME isn't set, the game says so and doesn't start.

# Notes

## Open questions
- **How much more does a part drag broadside than edge-on?** The spec doesn't say. A plain rod gives
  at most 2 to 1, and then a good loop gains an eighth of a part's length, which is no race. The
  parts here are finned paddles, at 8 to 1.

## Rules that must always hold
1. In still honey, I stop the instant my hinges stop.
2. In still honey, a stroke that I reverse exactly puts me back exactly where I was, however long it
   was and wherever I paused. So flapping gets me nowhere.
3. I move as the drag on my three parts says, and loops can crawl, turn and slide.
4. A gate counts only when I go between its posts, and only if it's the next one.
5. My time is the whole number of ticks from my first stroke to the last gate.
6. The ghost swims exactly my best run, and a slower run never replaces it.
7. Every course can be finished, and none by just drifting.

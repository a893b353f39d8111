// A past run, swum again by the same rules from the same moves.
import ./race { Race }

// `race` is `run` as it stood after some of its ticks, since a race is fixed by its course and its
// moves.
pub type Ghost { pub readonly run: Race, pub readonly race: Race }
  claim identical(@race.course, @run.course) and @race.moves.is_prefix_of(@run.moves)

pub fn Ghost.of(best: Race) -> Ghost {
  claim identical(result.run, best) and result.race.ticks() == 0

  Ghost { run: best, race: Race.new(best.course) }
}

// Keeps the ghost level with the player's clock, until it reaches the end of its run.
pub fn Ghost.catch_up(edit self, ticks: Size) {
  claim identical(@run, old @run)
  claim @race.moves.size == max(old @race.moves.size, min(ticks, @run.moves.size))

  for at in @race.ticks()..min(ticks, @run.ticks()) {
    invariant @race.moves.size == at and @race.moves.is_prefix_of(@run.moves)

    proof race.can_follow(@race, @run)
    @race.tick(@run.moves[at])
  }
}

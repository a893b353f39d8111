// A past run, swum again by the same rules from the same moves.
import ./hinges { Move }
import ./race { Race }

pub type Ghost { pub readonly race: Race, pub readonly moves: List<Move> }

pub fn Ghost.of(best: Race) -> Ghost { Ghost { race: Race.new(best.course), moves: best.moves } }

// Keeps the ghost level with the player's clock, until it reaches the end of its run.
pub fn Ghost.catch_up(edit self, ticks: Size) {
  for at in @race.ticks()..min(ticks, @moves.size) { @race.tick(@moves[at]) }
}

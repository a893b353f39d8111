// The game's state, and what the player can do to it. It knows nothing about the screen.
import ./effect { Effect, Skill }
import ./hinges { Move }
import ./stroke { Stroke }
import ./swimmer { Swimmer }

pub const tick_length = 40ms

pub data App {
  stroke: Stroke = Stroke.new(),
  swimmer: Swimmer = Swimmer {},
  moves: List<Move> = [],
  skills_found: Set<Skill> = Set(),
}

pub fn App.tick(edit self) {
  move = @stroke.next_move()
  @swimmer = @swimmer.flexed(move)
  @moves.push(move)

  // A loop counts once the swimmer has got to the end of it.
  if move is not :rest and @swimmer.shape == @stroke.planned_shape {
    if @loop_effect()?.skill() is some(skill) { @skills_found.add(skill) }
  }
}

pub fn App.loop_effect(self) -> Effect? {
  Effect.of(@stroke.planned_shape, try @stroke.latest_loop())
}

// The game's state, and what the player can do to it. It knows nothing about the screen.
import ./hinges { Move }
import ./stroke { Stroke }
import ./swimmer { Swimmer }

pub const tick_length = 40ms

pub data App {
  stroke: Stroke = Stroke.new(),
  swimmer: Swimmer = Swimmer {},
  moves: List<Move> = [],
}

pub fn App.tick(edit self) {
  move = @stroke.next_move()
  @swimmer = @swimmer.flexed(move)
  @moves.push(move)
}

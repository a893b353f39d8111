// The game's state, and what the player can do to it. It knows nothing about the screen.
import ./hinges { Move, Shape }
import ./stroke { Stroke }

pub const tick_length = 40ms

pub data App { stroke: Stroke = Stroke.new(), shape: Shape = Shape {}, moves: List<Move> = [] }

pub fn App.tick(edit self) {
  move = @stroke.next_move()
  @shape = @shape.after(move)
  @moves.push(move)
}

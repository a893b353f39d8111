// The two hinges: how they're bent, and what they can do in one tick.
import json { Json }

// A hinge bends one step in a tick. A key bends it by a notch, which is several steps.
pub const steps_per_notch = 4
pub const max_bend = 2 * steps_per_notch

// In steps. Above zero, that end of the swimmer is bent toward its left.
pub type Bend = Int where -max_bend <= it <= max_bend

// This is also a point on the stroke chart, with the head's bend across and the tail's bend up.
pub data Shape { head: Bend = 0, tail: Bend = 0 }

// What the hinges do in one tick, named after the way that the chart's pen goes.
pub table Move | head: Int | tail: Int {
  rest         | 0         | 0
  left         | -1        | 0
  right        | 1         | 0
  down         | 0         | -1
  up           | 0         | 1
}

pub Move is Json

pub table opposite(move: Move) -> Move {
  :rest  => :rest
  :left  => :right
  :right => :left
  :down  => :up
  :up    => :down
}

pub fn Shape.allows(self, move: Move) -> Bool {
  -max_bend <= @head + move.head <= max_bend and -max_bend <= @tail + move.tail <= max_bend
}

pub fn Shape.after(self, move: Move) -> Shape {
  require @allows(move)

  Shape { head: @head + move.head, tail: @tail + move.tail }
}

pub fn after_notch(shape: Shape, notch: Move) -> Shape {
  Shape {
    head: shape.head + notch.head * steps_per_notch,
    tail: shape.tail + notch.tail * steps_per_notch,
  }
}

// Returns the moves that retrace these ones.
pub fn retraced(moves: [Move]) -> List<Move> { moves.reversed().map(move => opposite(move)) }

expect Shape { head: max_bend }.allows(:left) and not Shape { head: max_bend }.allows(:right)
expect retraced([:right, :up, :rest]) == [:rest, :down, :left]

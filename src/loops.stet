// A loop that has its own place on the chart, and the way to swim it from any shape.
import ./hinges { Move, Shape, after_notch, steps_per_notch }
import ./stroke

pub type Loop {
  pub readonly notches: List<Move>,
  // Where the pen is before each notch.
  pub readonly points: List<Shape>,
}

// Returns none unless these notches could be typed from `start`, and would make a loop.
pub fn Loop.of(start: Shape, notches: [Move]) -> Loop? {
  if notches.is_empty() or notches.size > stroke.remembered_notches { return none }
  if start.head % steps_per_notch != 0 or start.tail % steps_per_notch != 0 { return none }
  var points = List<Shape>(), shape = start
  for notch in notches {
    if notch is :rest or not shape.allows(notch) { return none }
    points.push(shape)
    shape = after_notch(shape, notch)
  }

  if shape == start { Loop { notches, points } } else { none }
}

pub fn Loop.start(self) -> Shape { @points[0] }

// The position of the point that's fewest notches from the pen. In a tie, it's the earliest.
pub fn Loop.nearest(self, pen: Shape) -> Size {
  @points.find_min_by(point => (point.head - pen.head).abs() + (point.tail - pen.tail).abs())
    else panic("a loop has points")
}

// One whole lap, from the point at this position.
pub fn Loop.lap_from(self, entry: Size) -> List<Move> { @notches[entry..] + @notches[..entry] }

// The notches from one point to another, bending the head and then the tail.
pub fn lead_in(from: Shape, to: Shape) -> List<Move> {
  across = (to.head - from.head) / steps_per_notch
  up = (to.tail - from.tail) / steps_per_notch
  List.filled(across.abs(), if across > 0 { Move.right } else { Move.left })
    + List.filled(up.abs(), if up > 0 { Move.up } else { Move.down })
}

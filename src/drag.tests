import ./hinges { Move, max_bend }

// A plain model, which adds up the drag on many small pieces. `velocity` is a piece's own, through
// the honey. It returns the size of the force that's left over, plus that of the twist.
fn leftover(points: Spine, velocity: fn(Int, F64, Point) -> Point) -> F64 {
  pieces = 200
  var force = vec2(0.0, 0.0), twist = 0.0
  for part in 0..3 {
    axis = points[part + 1] - points[part]
    for piece in 0..pieces {
      fraction = (F64(piece) + 0.5) / F64(pieces)
      place = points[part] + axis * fraction
      speed = velocity(part, fraction, place)
      lengthwise = axis * speed.dot(axis)
      resistance = -(lengthwise + (speed - lengthwise) * 8.0) / F64(pieces)
      force += resistance
      twist += place.cross(resistance)
    }
  }

  force.length() + twist.abs()
}

test "in every step from every shape, the drag on the three parts cancels" {
  from = Shape { head: each(-max_bend..=max_bend), tail: each(-max_bend..=max_bend) }
  for move in Move.all {
    if not from.allows(move) { continue }
    to = from.after(move)
    motion = of_flex(from, to)
    before = spine(from)
    after = spine(to)
    halfway = spine_at(F64(from.head + to.head) / 2.0, F64(from.tail + to.tail) / 2.0)
    expect leftover(halfway, (part, fraction, place) => {
      own = (after[part] - before[part]) * (1.0 - fraction)
        + (after[part + 1] - before[part + 1]) * fraction
      own + motion.shift + place.perpendicular() * motion.turn
    }) < 1e-4
  }
}

test "each part is 1 long, and a notch is 45 degrees" (shape: Shape) {
  points = spine(shape)
  parts = List.filled_by(3, part => points[part + 1] - points[part])
  expect parts.all(part => (part.length() - 1.0).abs() < 1e-12)
  expect (parts[2].y.atan2(parts[2].x).to_degrees() - F64(shape.head) * 45.0 / 4.0).abs() < 1e-9
  expect (parts[0].y.atan2(parts[0].x).to_degrees() + F64(shape.tail) * 45.0 / 4.0).abs() < 1e-9
}

// Purcell's swimmer is known to turn by 7/27 of a small bend, whatever the drag.
test "a straight swimmer recoils as the textbook says" {
  motion = of_flex(Shape {}, Shape { head: 1 })
  expect (motion.turn / radians_per_step + 7.0 / 27.0).abs() < 0.002
}

test "in a current that shears, the drag on the three parts cancels" (shape: Shape) {
  motion = of_current(shape, point => vec2(0.1 * point.y, 0.05))
  expect leftover(spine(shape), (_, _, place) => {
    motion.shift + place.perpendicular() * motion.turn - vec2(0.1 * place.y, 0.05)
  }) < 1e-4
}

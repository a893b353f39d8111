// A loop that has its own place on the chart, and the way to swim it from any shape.
import ./hinges { Move, Shape, after_notch, steps_per_notch }
import ./stroke

pub type Loop {
  pub readonly notches: List<Move>,
  // Where the pen is before each notch.
  pub readonly points: List<Shape>,
}
  claim 1 <= @notches.size <= 24 and @points.size == @notches.size

  // Each notch leads to the next point, and the last leads back to the first. The points are
  // Shapes, so none is past a hinge's limit.
  claim every at in 1..@points.size { leads(@points[at - 1], @notches[at - 1], @points[at]) }
  claim leads(@points[@points.size - 1], @notches[@notches.size - 1], @points[0])
  claim every point in @points { is_on_a_notch(point) }

spec fn leads(from: Shape, notch: Move, to: Shape) -> Bool {
  notch is not :rest
    and to.head == from.head + notch.head * steps_per_notch
    and to.tail == from.tail + notch.tail * steps_per_notch
}

spec fn is_on_a_notch(shape: Shape) -> Bool {
  shape.head % steps_per_notch == 0 and shape.tail % steps_per_notch == 0
}

spec fn steps_between(from: Shape, to: Shape) -> Int {
  max(to.head - from.head, from.head - to.head) + max(to.tail - from.tail, from.tail - to.tail)
}

// Returns none unless these notches could be typed from `start`, and would make a loop.
pub fn Loop.of(start: Shape, notches: [Move]) -> Loop? {
  claim if result is some(lap) { lap.points[0] == start and lap.notches == notches }

  // Any loop can be made again from its start and its notches, which are all that's saved.
  claim every lap: Loop {
    if lap.points[0] == start and lap.notches == notches { result == lap }
  }

  if notches.is_empty() or notches.size > stroke.remembered_notches { return none }
  if start.head % steps_per_notch != 0 or start.tail % steps_per_notch != 0 { return none }
  var points = List<Shape>(), shape = start
  for at, notch in notches {
    invariant points.size == at and is_on_a_notch(shape)
    invariant if at == 0 {
      shape == start
    } else {
      points[0] == start and leads(points[at - 1], notches[at - 1], shape)
    }

    invariant every lap: Loop {
      if lap.points[0] == start and lap.notches == notches {
        points == lap.points[..at] and shape == lap.points[if at < notches.size { at } else { 0 }]
      }
    }

    if notch is :rest or not shape.allows(notch) { return none }
    points.push(shape)
    shape = after_notch(shape, notch)
  }

  if shape == start { Loop { notches, points } } else { none }
}

pub fn Loop.start(self) -> Shape { @points[0] }

// The position of the point that's fewest notches from the pen. In a tie, it's the earliest.
pub fn Loop.nearest(self, pen: Shape) -> Size {
  claim result < @points.size
  claim every at, point in @points {
    steps_between(pen, point) > steps_between(pen, @points[result])
      or (steps_between(pen, point) == steps_between(pen, @points[result]) and at >= result)
  }

  @points.find_min_by(point => (point.head - pen.head).abs() + (point.tail - pen.tail).abs())
    else panic("a loop has points")
}

// One whole lap, from the point at this position.
pub fn Loop.lap_from(self, entry: Size) -> List<Move> { @notches[entry..] + @notches[..entry] }

// The notches from one point to another, bending the head and then the tail.
pub fn lead_in(from: Shape, to: Shape) -> List<Move> {
  across = (to.head - from.head) / steps_per_notch
  up = (to.tail - from.tail) / steps_per_notch
  List.filled(across.abs(), if across > 0 { Move.right } else { Move.left })
    + List.filled(up.abs(), if up > 0 { Move.up } else { Move.down })
}

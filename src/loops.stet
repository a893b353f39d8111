// The geometry of loops: finding the one that the pen has just closed, fixing one in its place on
// the chart, and getting to it from any shape.
import ./hinges { Move, Shape, after_notch, steps_per_notch }

// The chart shows this many notches, and a loop is one that's still on the chart.
pub const remembered_notches = 24

// A loop that has its own place on the chart.
pub type Loop {
  pub readonly notches: List<Move>,
  // Where the pen is before each notch.
  pub readonly points: List<Shape>,
}
  claim 1 <= @notches.size <= 24 and @points.size == @notches.size

  // Each notch leads to the next point, and the last leads back to the first. The points are
  // Shapes, so none is past a hinge's limit.
  claim every at in 1..@points.size { leads(@points[at - 1], @notches[at - 1], @points[at]) }
  claim leads(@points[@points.size - 1], @notches[@notches.size - 1], @points[0])
  claim every point in @points { is_on_a_notch(point) }

spec fn leads(from: Shape, notch: Move, to: Shape) -> Bool {
  notch is not :rest
    and to.head == from.head + notch.head * steps_per_notch
    and to.tail == from.tail + notch.tail * steps_per_notch
}

spec fn is_on_a_notch(shape: Shape) -> Bool {
  shape.head % steps_per_notch == 0 and shape.tail % steps_per_notch == 0
}

spec fn steps_between(from: Shape, to: Shape) -> Int {
  max(to.head - from.head, from.head - to.head) + max(to.tail - from.tail, from.tail - to.tail)
}

// Returns none unless these notches could be typed from `start`, and would make a loop.
pub fn Loop.of(start: Shape, notches: [Move]) -> Loop? {
  claim if result is some(lap) { lap.points[0] == start and lap.notches == notches }

  // Any loop can be made again from its start and its notches, which are all that's saved.
  claim every lap: Loop {
    if lap.points[0] == start and lap.notches == notches { result == lap }
  }

  if notches.is_empty() or notches.size > remembered_notches { return none }
  if start.head % steps_per_notch != 0 or start.tail % steps_per_notch != 0 { return none }
  var points = List<Shape>(), shape = start
  for at, notch in notches {
    invariant points.size == at and is_on_a_notch(shape)
    invariant if at == 0 {
      shape == start
    } else {
      points[0] == start and leads(points[at - 1], notches[at - 1], shape)
    }

    invariant every lap: Loop {
      if lap.points[0] == start and lap.notches == notches {
        points == lap.points[..at] and shape == lap.points[if at < notches.size { at } else { 0 }]
      }
    }

    if notch is :rest or not shape.allows(notch) { return none }
    points.push(shape)
    shape = after_notch(shape, notch)
  }

  if shape == start { Loop { notches, points } } else { none }
}

pub fn Loop.start(self) -> Shape { @points[0] }

// The position of the point that's fewest notches from the pen. In a tie, it's the earliest.
pub fn Loop.nearest(self, pen: Shape) -> Size {
  claim result < @points.size
  claim every at, point in @points {
    steps_between(pen, point) > steps_between(pen, @points[result])
      or (steps_between(pen, point) == steps_between(pen, @points[result]) and at >= result)
  }

  @points.find_min_by(point => (point.head - pen.head).abs() + (point.tail - pen.tail).abs())
    else panic("a loop has points")
}

// One whole lap, from the point at this position.
pub fn Loop.lap_from(self, entry: Size) -> List<Move> { @notches[entry..] + @notches[..entry] }

// The notches from one point to another, bending the head and then the tail.
pub fn lead_in(from: Shape, to: Shape) -> List<Move> {
  across = (to.head - from.head) / steps_per_notch
  up = (to.tail - from.tail) / steps_per_notch
  List.filled(across.abs(), if across > 0 { Move.right } else { Move.left })
    + List.filled(up.abs(), if up > 0 { Move.up } else { Move.down })
}

// The notches since the pen was last at the point where these ones end. If those are the second
// lobe of a figure of eight that crosses itself there, it's both lobes.
pub fn closing_loop(notches: [Move]) -> List<Move>? {
  recent = notches.last_items(remembered_notches)
  path = path_of(recent)
  start = try loop_start(path)
  if loop_start(path[..=start]) is some(earlier)
      and make_an_eight(path[earlier..=start], path[start..]) {
    return copy recent[earlier..]
  }

  copy recent[start..]
}

// A point on the pen's path, in notches from where that began.
data Offset { across: Int = 0, up: Int = 0 }

// Where the pen is before each notch, and after the last.
fn path_of(notches: [Move]) -> List<Offset> {
  var path = List.filled(notches.size + 1, Offset {})
  for at, notch in notches {
    path[at + 1] = Offset { across: path[at].across + notch.head, up: path[at].up + notch.tail }
  }

  path
}

// Where the shortest closed loop at the end of this path begins.
fn loop_start(path: [Offset]) -> Size? {
  end = path.size - 1
  path[..end].find_last_where(point => point == path[end])
}

// Two loops from one point make an eight if they go opposite ways round, and meet nowhere else.
fn make_an_eight(first: [Offset], second: [Offset]) -> Bool {
  area(first) * area(second) < 0 and Set.of(first).intersection(Set.of(second)).size == 1
}

// Above zero if this closed path goes counterclockwise.
fn area(path: [Offset]) -> Int {
  var total = 0
  for at in 1..path.size { total += path[at].across * (path[at].up - path[at - 1].up) }
  total
}

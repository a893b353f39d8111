// The geometry of loops: finding the one that the pen has just closed, fixing one in its place on
// the chart, and getting to it from any shape.
import ./hinges { Move, Shape, after_notch, steps_per_notch }

// The chart shows this many notches, and a loop is one that's still on the chart.
pub const remembered_notches = 24

// A loop that has its own place on the chart.
pub type Loop {
  pub readonly notches: List<Move>,
  // Where the pen is before each notch.
  pub readonly points: List<Shape>,
}
  claim 1 <= @notches.size <= 24 and @points.size == @notches.size

  // Each notch leads to the next point, and the last leads back to the first. The points are
  // Shapes, so none is past a hinge's limit.
  claim every at in 1..@points.size { leads(@points[at - 1], @notches[at - 1], @points[at]) }
  claim leads(@points[@points.size - 1], @notches[@notches.size - 1], @points[0])
  claim every point in @points { is_on_a_notch(point) }

spec fn leads(from: Shape, notch: Move, to: Shape) -> Bool {
  notch is not :rest
    and to.head == from.head + notch.head * steps_per_notch
    and to.tail == from.tail + notch.tail * steps_per_notch
}

spec fn is_on_a_notch(shape: Shape) -> Bool {
  shape.head % steps_per_notch == 0 and shape.tail % steps_per_notch == 0
}

spec fn steps_between(from: Shape, to: Shape) -> Int {
  max(to.head - from.head, from.head - to.head) + max(to.tail - from.tail, from.tail - to.tail)
}

// Returns none unless these notches could be typed from `start`, and would make a loop.
pub fn Loop.of(start: Shape, notches: [Move]) -> Loop? {
  claim if result is some(lap) { lap.points[0] == start and lap.notches == notches }

  // Any loop can be made again from its start and its notches, which are all that's saved.
  claim every lap: Loop {
    if lap.points[0] == start and lap.notches == notches { result == lap }
  }

  if notches.is_empty() or notches.size > remembered_notches { return none }
  if start.head % steps_per_notch != 0 or start.tail % steps_per_notch != 0 { return none }
  var points = List<Shape>(), shape = start
  for at, notch in notches {
    invariant points.size == at and is_on_a_notch(shape)
    invariant if at == 0 {
      shape == start
    } else {
      points[0] == start and leads(points[at - 1], notches[at - 1], shape)
    }

    invariant every lap: Loop {
      if lap.points[0] == start and lap.notches == notches {
        points == lap.points[..at] and shape == lap.points[if at < notches.size { at } else { 0 }]
      }
    }

    if notch is :rest or not shape.allows(notch) { return none }
    points.push(shape)
    shape = after_notch(shape, notch)
  }

  if shape == start { Loop { notches, points } } else { none }
}

pub fn Loop.start(self) -> Shape { @points[0] }

// The position of the point that's fewest notches from the pen. In a tie, it's the earliest.
pub fn Loop.nearest(self, pen: Shape) -> Size {
  claim result < @points.size
  claim every at, point in @points {
    steps_between(pen, point) > steps_between(pen, @points[result])
      or (steps_between(pen, point) == steps_between(pen, @points[result]) and at >= result)
  }

  @points.find_min_by(point => (point.head - pen.head).abs() + (point.tail - pen.tail).abs())
    else panic("a loop has points")
}

// One whole lap, from the point at this position.
pub fn Loop.lap_from(self, entry: Size) -> List<Move> { @notches[entry..] + @notches[..entry] }

// The notches from one point to another, bending the head and then the tail.
pub fn lead_in(from: Shape, to: Shape) -> List<Move> {
  across = (to.head - from.head) / steps_per_notch
  up = (to.tail - from.tail) / steps_per_notch
  List.filled(across.abs(), if across > 0 { Move.right } else { Move.left })
    + List.filled(up.abs(), if up > 0 { Move.up } else { Move.down })
}

// The notches since the pen was last at the point where these ones end. If those are the second
// lobe of a figure of eight that crosses itself there, it's both lobes.
pub fn closing_loop(notches: [Move]) -> List<Move>? {
  recent = notches.last_items(remembered_notches)
  start = try loop_start(recent)
  if loop_start(recent[..start]) is some(earlier)
      and make_an_eight(recent[earlier..start], recent[start..]) {
    return copy recent[earlier..]
  }

  copy recent[start..]
}

// How far some notches take the pen. Unlike a Shape, it has no limits.
data Offset { across: Int = 0, up: Int = 0 }

fn Offset.plus(self, notch: Move) -> Offset {
  Offset { across: @across + notch.head, up: @up + notch.tail }
}

// Where the shortest closed loop at the end of these notches begins.
fn loop_start(notches: [Move]) -> Size? {
  var offset = Offset {}
  for at, notch in reverse notches {
    offset = offset.plus(notch)
    if offset == Offset {} { return at }
  }

  none
}

// Where the pen is after each notch, counted from where it began.
fn path_of(lap: [Move]) -> List<Offset> {
  var offset = Offset {}
  lap.map(notch => {
    offset = offset.plus(notch)
    offset
  })
}

// Two loops from one point make an eight if they go opposite ways round, and meet nowhere else.
fn make_an_eight(first: [Move], second: [Move]) -> Bool {
  area(first) * area(second) < 0
    and Set.of(path_of(first)).intersection(Set.of(path_of(second))).size == 1
}

// Above zero if the loop goes counterclockwise.
fn area(lap: [Move]) -> Int {
  var total = 0
  for at, point in path_of(lap) { total += point.across * lap[at].tail }
  total
}

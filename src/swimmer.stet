// Where the swimmer is, and how a tick's move carries it.
//
// Its place and heading are whole numbers. The drag is worked out in floats, but rounded once for
// each step, in the same way whichever way the step is taken. So no error is left over when a
// stroke is reversed, however long it was.
import vectors { vec2 }
import ./current { Current, flow_at }
import ./drag { Motion, Point, Spine }
import ./hinges { Move, Shape }

// Places are in millionths of a part's length, and headings in millionths of a radian.
const units = 1_000_000.0

pub data Place { x: Int = 0, y: Int = 0 }

// `heading` is the way that the middle part points, counterclockwise from the x axis.
pub data Swimmer { place: Place = Place {}, heading: Int = 0, shape: Shape = Shape {} }

pub fn Place.of(point: Point) -> Place { Place { x: to_units(point.x), y: to_units(point.y) } }

pub fn Place.point(self) -> Point { vec2(from_units(@x), from_units(@y)) }

// A swimmer at the origin, whose body as a whole points along the x axis.
pub fn Swimmer.lying_along_x(shape: Shape) -> Swimmer {
  Swimmer { heading: to_units(-drag.average_direction(shape)), shape }
}

// The heading in radians.
pub fn Swimmer.angle(self) -> F64 { from_units(@heading) }

// Returns the swimmer after one tick in still honey.
pub fn Swimmer.flexed(self, move: Move) -> Swimmer {
  require @shape.allows(move)

  // It stops the instant its hinges stop.
  claim if move is :rest { result == self }
  claim result.shape == @shape.after(move)

  next = @shape.after(move)
  moved = match move {
    :rest => self
    :right | :up => @carried(drag.of_flex(@shape, next))
    :left | :down => @carried_back(drag.of_flex(next, @shape))
  }

  Swimmer { ..moved, shape: next }
}

// Returns the swimmer after these currents have dragged on its parts for one tick.
pub fn Swimmer.drifted(self, currents: [Current]) -> Swimmer {
  claim if currents.is_empty() { result == self }
  claim result.shape == @shape

  if currents.is_empty() { return self }
  facing = direction(@angle())
  into_own_frame = direction(-@angle())
  @carried(drag.of_current(@shape, point => {
    flow_at(currents, @place.point() + point.rotate(facing)).rotate(into_own_frame)
  }))
}

// Returns the swimmer after it makes these moves in still honey.
pub fn Swimmer.swum(self, moves: [Move]) -> Swimmer {
  var swimmer = self
  for move in moves { swimmer = swimmer.flexed(move) }
  swimmer
}

// Where its tips and hinges are in the pool.
pub fn Swimmer.spine(self) -> Spine {
  facing = direction(@angle())
  [tip, tail_hinge, head_hinge, nose] = drag.spine(@shape)
  center = @place.point()
  [
    center + tip.rotate(facing),
    center + tail_hinge.rotate(facing),
    center + head_hinge.rotate(facing),
    center + nose.rotate(facing),
  ]
}

fn Swimmer.carried(self, motion: Motion) -> Swimmer {
  heading = @heading + to_units(motion.turn)
  shift = shift_in_pool(motion, @heading, heading)
  Swimmer { ..self, place: Place { x: @place.x + shift.x, y: @place.y + shift.y }, heading }
}

// Returns the swimmer that `motion` would have carried here.
fn Swimmer.carried_back(self, motion: Motion) -> Swimmer {
  claim result.carried(motion) == self

  heading = @heading - to_units(motion.turn)
  shift = shift_in_pool(motion, heading, @heading)
  Swimmer { ..self, place: Place { x: @place.x - shift.x, y: @place.y - shift.y }, heading }
}

// The shift follows the heading halfway through the turn.
fn shift_in_pool(motion: Motion, from_heading: Int, to_heading: Int) -> Place {
  Place.of(motion.shift.rotate(direction(from_units(from_heading + to_heading) / 2.0)))
}

fn direction(angle: F64) -> Point { vec2(angle.cos(), angle.sin()) }

fn to_units(amount: F64) -> Int {
  (amount * units).round().to_int() else panic("lengths and angles are finite")
}

fn from_units(amount: Int) -> F64 { F64(amount) / units }

// Makes a stroke of any length, and then takes it back, the last move first. The game doesn't call
// this. It's here to state that a reversed stroke undoes itself.
pub fn there_and_back(swimmer: Swimmer, stroke: [Move]) -> Swimmer {
  claim result == swimmer

  first = stroke.first() else return swimmer
  there_and_back(swimmer.flexed(first), stroke[1..]).flexed(hinges.opposite(first))
}

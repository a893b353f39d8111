// Works out how the swimmer moves from the drag on its three parts.
//
// Honey pushes back on each bit of a part in proportion to its speed through the honey. Nothing has
// any momentum, so at every instant the body moves in the one way that leaves no force or twist
// over. Everything here is in the swimmer's own frame: its center is the origin, its middle part
// points along x, and each part is 1 long.
import math { pi }
import vectors { Vec2, vec2 }
import ./hinges { Shape, steps_per_notch }

pub type Point = Vec2<F64>

// The tip of the tail, the tail's hinge, the head's hinge and the nose.
pub type Spine = [Point; 4]

// How far the whole body goes in one tick. `turn` is in radians, counterclockwise.
pub data Motion { shift: Point, turn: F64 }

const radians_per_step = pi / 4.0 / F64(steps_per_notch)
const edge_on_drag = 1.0
const broadside_drag = 8.0

// Drag is sampled at these fractions of each part's length. They're the two Gauss points, which
// give the exact force and twist whenever the speed changes evenly along the part.
const sample_fractions = [0.5 - 0.5 / 3.0.sqrt(), 0.5 + 0.5 / 3.0.sqrt()]

// A quantity that has a share for going ahead, going to the left and turning.
data Triple { ahead: F64 = 0.0, left: F64 = 0.0, turn: F64 = 0.0 }
Triple is vector

pub fn spine(shape: Shape) -> Spine { spine_at(F64(shape.head), F64(shape.tail)) }

// The average of the three parts' directions, in radians from the middle one's.
pub fn average_direction(shape: Shape) -> F64 {
  F64(shape.head - shape.tail) * radians_per_step / 3.0
}

// How the body moves in still honey while its hinges go one step.
pub fn of_flex(from: Shape, to: Shape) -> Motion {
  before = spine(from)
  after = spine(to)
  halfway = spine_at(F64(from.head + to.head) / 2.0, F64(from.tail + to.tail) / 2.0)
  balance(halfway, (part, fraction) => along(before, part, fraction) - along(after, part, fraction))
}

// How the body moves in one tick of a current, with its hinges still. `flow` says how far the honey
// at a point moves in that time.
pub fn of_current(shape: Shape, flow: fn(Point) -> Point) -> Motion {
  points = spine(shape)
  balance(points, (part, fraction) => flow(along(points, part, fraction)))
}

fn spine_at(head_steps: F64, tail_steps: F64) -> Spine {
  head = head_steps * radians_per_step
  tail = tail_steps * radians_per_step
  tail_hinge = vec2(-0.5, 0.0)
  head_hinge = vec2(0.5, 0.0)
  tip = tail_hinge + vec2(-tail.cos(), tail.sin())
  nose = head_hinge + vec2(head.cos(), head.sin())

  // This is the average of the three parts' midpoints, which sways far less than any one of them.
  center = (tip + nose) / 6.0
  [tip - center, tail_hinge - center, head_hinge - center, nose - center]
}

fn along(points: Spine, part: Int, fraction: F64) -> Point {
  points[part].mix(points[part + 1], fraction)
}

// Returns the motion at which all the drag cancels. `honey_passing` says how far the honey would go
// past a point of a part in one tick, if the body as a whole were held still.
fn balance(points: Spine, honey_passing: fn(Int, F64) -> Point) -> Motion {
  // These are the drag that each way of moving meets, and the honey's push on the held body.
  var of_ahead = Triple {}, of_left = Triple {}, of_turn = Triple {}, push = Triple {}
  for part in 0..3 {
    edge_on = points[part + 1] - points[part]
    directions = [(edge_on, edge_on_drag), (edge_on.perpendicular(), broadside_drag)]
    for fraction in sample_fractions {
      place = along(points, part, fraction)
      passing = honey_passing(part, fraction)
      for (direction, drag) in directions {
        leverage = Triple { ahead: direction.x, left: direction.y, turn: place.cross(direction) }
        of_ahead += leverage * (drag * leverage.ahead)
        of_left += leverage * (drag * leverage.left)
        of_turn += leverage * (drag * leverage.turn)
        push += leverage * (drag * passing.dot(direction))
      }
    }
  }

  // Cramer's rule. Every way of moving meets some drag, so `whole` is never zero.
  whole = determinant(of_ahead, of_left, of_turn)
  Motion {
    shift: vec2(determinant(push, of_left, of_turn), determinant(of_ahead, push, of_turn)) / whole,
    turn: determinant(of_ahead, of_left, push) / whole,
  }
}

fn determinant(a: Triple, b: Triple, c: Triple) -> F64 {
  a.ahead * (b.left * c.turn - b.turn * c.left)
    - a.left * (b.ahead * c.turn - b.turn * c.ahead)
    + a.turn * (b.ahead * c.left - b.left * c.ahead)
}

// Slow currents in the honey. Each is fastest in one place, and fades to nothing at its edge.
import vectors { vec2 }
import ./drag { Point }

// Speeds are in lengths for each tick.
pub type Current =
  // A straight band. `flow` is its velocity down the middle, where it passes `through`.
  | stream(through: Point, flow: Point, half_width: F64)
  // `spin` is how fast its eye turns, in radians counterclockwise.
  | eddy(eye: Point, spin: F64, radius: F64)

// How far the honey at this point moves in one tick.
pub fn flow_at(currents: [Current], point: Point) -> Point {
  var total = vec2(0.0, 0.0)
  for current in currents {
    total += match current {
      :stream(through, flow, half_width) => {
        flow * strength(flow.cross(point - through) / flow.length(), half_width)
      }
      :eddy(eye, spin, radius) => {
        (point - eye).perpendicular() * (spin * strength((point - eye).length(), radius))
      }
    }
  }

  total
}

fn strength(distance: F64, reach: F64) -> F64 { max(1.0 - (distance / reach).powi(2), 0.0) }

test "a stream fades toward its edges, and an eddy goes round its eye" {
  stream = [Current.stream(vec2(1.0, 0.0), vec2(0.0, 4.0), 2.0)]
  expect flow_at(stream, vec2(1.0, 50.0)) == vec2(0.0, 4.0)
  expect flow_at(stream, vec2(0.0, 0.0)) == vec2(0.0, 3.0)
  expect flow_at(stream, vec2(3.5, 0.0)) == vec2(0.0, 0.0)

  eddy = [Current.eddy(vec2(1.0, 1.0), 4.0, 2.0)]
  expect flow_at(eddy, vec2(2.0, 1.0)) == vec2(0.0, 3.0)
  expect flow_at(eddy, vec2(1.0, 3.5)) == vec2(0.0, 0.0)
}

import ./notation { moves_of }

// Returns how far ahead and to the left a straight swimmer goes, and how many degrees it turns.
fn outcome(keys: Str) -> (F64, F64, F64) {
  end = Swimmer {}.swum(moves_of(keys))
  (end.place.point().x, end.place.point().y, from_units(end.heading).to_degrees())
}

test "flapping gets nowhere" {
  flap = each("da", "ddaaaadd", "wwss", "ddwwssaa", "dw..s.a")
  expect Swimmer {}.swum(moves_of(flap.repeat(50))) == Swimmer {}
}

test "a stroke that's reversed undoes itself, from anywhere" (
  x: i32,
  y: i32,
  heading: i32,
  shape: Shape,
  tries: List<Move>,
) {
  start = Swimmer { place: Place { x, y }, heading, shape }
  var swimmer = start, stroke = List<Move>()
  for move in tries {
    if not swimmer.shape.allows(move) { continue }
    swimmer = swimmer.flexed(move)
    stroke.push(move)
  }

  expect swimmer.swum(hinges.retraced(stroke)) == start
}

test "a long journey is undone exactly" {
  journey = moves_of("ddwwaass".repeat(200) + "as" + "ddwwaass".repeat(200))
  far = Swimmer {}.swum(journey)
  expect far.place.point().length() > 100.0
  expect far.swum(hinges.retraced(journey)) == Swimmer {}
}

// The figures in these three tests come from a separate program, in floats throughout.
test "a loop around the middle of the chart crawls, and the other way round it backs up" {
  (ahead, left, turn) = outcome("dwaassddwa")
  expect (ahead - 0.65).abs() < 0.01 and left.abs() < 0.06 and turn.abs() < 0.01
  expect (outcome("dsaawwddsa").0 + 0.65).abs() < 0.01
}

test "a loop with both ends bent the same way turns" {
  expect (outcome("ddwwaass").2 - 34.0).abs() < 1.0
  expect (outcome("aassddww").2 + 34.0).abs() < 1.0
}

test "a figure of eight slides sideways" {
  (ahead, left, turn) = outcome("ssddwwaaaawwddss")
  expect ahead.abs() < 0.01 and (left - 0.18).abs() < 0.01 and turn.abs() < 0.01
}

test "a stroke goes the way that the swimmer faces" {
  facing_up = Swimmer { heading: 1_570_796 }.swum(moves_of("dwaassddwa"))
  (ahead, left, _) = outcome("dwaassddwa")
  expect (facing_up.place.point() - vec2(-left, ahead)).length() < 1e-4
  expect (Swimmer { heading: 1_570_796 }.spine()[3] - vec2(0.0, 1.5)).length() < 1e-4
}

test "an even current carries any shape along, without turning it" (shape: Shape, heading: i32) {
  wide = Current.stream(vec2(0.0, 0.0), vec2(0.003, -0.004), 1e6)
  start = Swimmer { heading, shape }
  expect start.drifted([wide]) == Swimmer { ..start, place: Place { x: 3000, y: -4000 } }
}

test "an eddy turns a swimmer in its eye" (shape: Shape, heading: i32) {
  wide = Current.eddy(vec2(0.0, 0.0), 0.002, 1e6)
  expect Swimmer { heading, shape }.drifted([wide])
    == Swimmer { heading: Int(heading) + 2000, shape }
}

test "a current that catches only the head swings the swimmer round" {
  end = Swimmer {}.drifted([Current.stream(vec2(1.2, 0.0), vec2(0.0, 0.005), 0.5)])
  expect end.heading > 0 and end.place.y > 0
}

test "outside a current, the honey is still" (shape: Shape, heading: i32) {
  currents = [
    Current.stream(vec2(3.0, 0.0), vec2(0.0, 0.005), 1.0),
    :eddy(vec2(0.0, 4.0), 0.01, 2.0),
  ]
  expect Swimmer { heading, shape }.drifted(currents) == Swimmer { heading, shape }
}

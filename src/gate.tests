const upright = Gate { post: Place { x: 10, y: -5 }, other_post: Place { x: 10, y: 5 } }

fn crosses(from: (Int, Int), to: (Int, Int)) -> Bool {
  upright.is_crossed(Place { x: from.0, y: from.1 }, Place { x: to.0, y: to.1 })
}

test "a gate is crossed between its posts, from either side" {
  expect crosses((9, 0), (11, 0)) and crosses((11, 4), (9, 4)) and crosses((9, 5), (11, 5))
  expect not crosses((9, 6), (11, 6)) and not crosses((9, -6), (11, -6))
  expect not crosses((8, 0), (9, 0)) and not crosses((10, -9), (10, 9))
}

test "stopping exactly on the line on the way through counts once" {
  (start, end) = each(((9, 0), (11, 0)), ((11, 0), (9, 0)))
  expect crosses(start, (10, 0)) != crosses((10, 0), end)
}

test "a slanted gate isn't crossed by a move that passes just outside a post" {
  slanted = Gate { post: Place { x: 0, y: 0 }, other_post: Place { x: 10, y: 10 } }
  expect slanted.is_crossed(Place { x: 8, y: 12 }, Place { x: 12, y: 8 })
  expect not slanted.is_crossed(Place { x: 9, y: 12 }, Place { x: 12, y: 9 })
  expect not slanted.is_crossed(Place { x: 1, y: -2 }, Place { x: -2, y: 1 })
}

type Near = Int where -6 <= it <= 6

test "it agrees with solving for where the two lines meet" (numbers: [Near; 8]) {
  [a, b, from, to] = List.filled_by(4, at => Place { x: numbers[2 * at], y: numbers[2 * at + 1] })
    else panic("there are four")
  span = vec2(F64(b.x - a.x), F64(b.y - a.y))
  step = vec2(F64(to.x - from.x), F64(to.y - from.y))
  gap = vec2(F64(a.x - from.x), F64(a.y - from.y))
  is_crossed = Gate { post: a, other_post: b }.is_crossed(from, to)
  if step.cross(span) == 0.0 {
    expect not is_crossed
    return
  }

  along_step = gap.cross(span) / step.cross(span)
  along_gate = gap.cross(step) / step.cross(span)
  if 0.0 < along_step < 1.0 and 0.0 <= along_gate <= 1.0 { expect is_crossed }
  if is_crossed { expect 0.0 <= along_step <= 1.0 and 0.0 <= along_gate <= 1.0 }
}

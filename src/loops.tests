import ./notation { loop_at, notches_of, shape_after }

test "a loop has to be closed, within the limits, and from 1 to 24 notches long" {
  for keys in ["da", "ddwwaass", "dwas".repeat(6)] {
    expect Loop.of(Shape {}, notches_of(keys))?.notches == notches_of(keys)
  }

  for keys in ["", ".", "d.a", "dwa", "dddaaa", "ssswww", "da".repeat(13)] {
    expect Loop.of(Shape {}, notches_of(keys)) is none
  }

  expect Loop.of(shape_after("dd"), notches_of("da")) is none
  expect Loop.of(each(Shape { head: 7 }, Shape { tail: -1 }), notches_of("da")) is none
}

test "a lead-in goes to the nearest point, or the earliest of several, and the lap starts there" {
  crawl = loop_at("d", "waassddw")
  turn = loop_at("", "ddwwaass")
  crossed = loop_at("a", "sdwdwasa")
  (kept, typed, way_in, lap) = each(
    (crawl, "", "d", "waassddw"),
    (crawl, "a", "", "sddwwaas"),
    (crawl, "aaww", "ds", "ssddwwaa"),
    (turn, "aaww", "dd", "ssddwwaa"),
    (turn, "dw", "s", "dwwaassd"),
    (crossed, "", "", "dwasasdw"),
  )
  pen = shape_after(typed)
  entry = kept.nearest(pen)
  expect lead_in(pen, kept.points[entry]) == notches_of(way_in)
  expect kept.lap_from(entry) == notches_of(lap)
}

import ./course { courses }
import ./inks { cells_in }
import ./notation {
  crosscurrents, first_crawl, moves_of, practice_pool, race_courses, raced, route_keys, sidestep,
}

fn drawn(run: Race) -> Text {
  var frame = Frame.new((61, 18))
  draw(edit frame, run, [], none)
  frame.text()
}

test "on a standard terminal, both posts of every gate are in view at the start" {
  course = each(courses)
  screen = drawn(Race.new(course))
  for number in 1..=course.gates.size { expect screen.count("{number}") == 2 }
}

test "the posts and the ◆ are drawn at the very points that decide whether a gate counts" {
  run = raced(each(race_courses), "ddww")
  var frame = Frame.new((120, 40))
  draw(edit frame, run, [], none)
  (center, extent) = area_of(run.course)
  camera = Camera.new(vec2(240.0, 160.0), center, extent, run.swimmer.place.point())
  var marks: List<(Place, Char)> = [(run.swimmer.place, '◆')]
  for at, gate in run.course.gates {
    for post in [gate.post, gate.other_post] { marks.push((post, "123456789".char_list()[at])) }
  }

  cells = cells_in(frame, [palette.success, palette.later_gate])
  for (place, glyph) in marks {
    dot = camera.on_screen(place.point())
    expect cells.has((whole(dot.x) / dots_across, whole(dot.y) / dots_down, glyph))
  }
}

test "a gate that's been passed is ticked off" {
  var run = Race.new(first_crawl)
  for move in moves_of("dw" + "aassddww".repeat(7)) { run.tick(move) }
  expect drawn(run).count("✓") >= 2 and not drawn(run).contains("1") and drawn(run).contains("3")
}

test "a ghost is drawn in its own colors, just where the player would be" {
  run = raced(practice_pool, "dw" + "aassddww".repeat(5))
  var as_player = Frame.new((90, 20)), as_ghost = Frame.new((90, 20))
  draw(edit as_player, run, [], none)
  draw(edit as_ghost, Race.new(practice_pool), [], run.swimmer)
  for (player_ink, ghost_ink) in [
    (palette.player, palette.ghost),
    (palette.player_head, palette.ghost_head),
  ] {
    expect not cells_in(as_ghost, [ghost_ink]).is_empty()
    expect cells_in(as_ghost, [ghost_ink]) == cells_in(as_player, [player_ink])
  }
}

test "arrows show which way the currents go" {
  expect drawn(Race.new(crosscurrents)).contains("↑")
    and drawn(Race.new(crosscurrents)).contains("↓")
  expect not drawn(Race.new(first_crawl)).contains("→")
}

test "a gate that's out of sight is pointed to" {
  (x, y, pointer) = each((-90.0, 0.0, "← gate"), (90.0, 0.0, "→ gate"), (0.0, 90.0, "↑ gate"))
  far = Course { title: "Far", gates: [Gate.between((x, y - 1.0), (x, y + 1.0))] }
  expect drawn(Race.new(far)).contains(pointer)
}

// Says what a pool of this size shows of the next gate: its number, an arrow, or neither.
fn signs_of_gate(run: Race, size: (Int, Int)) -> (Bool, Bool) {
  var frame = Frame.new(size)
  draw(edit frame, run, [], none)
  glyphs = cells_in(frame, [palette.success]).map(((_, _, glyph)) => glyph)
  (glyphs.has("123456789".char_list()[run.gates_passed]), glyphs.any(glyph => arrows.has(glyph)))
}

// Eleven of these turns go right round.
fn keys_away(turns: Size) -> Text { "ddwwaass".repeat(turns) + "dw" + "aassddww".repeat(30) }

// These are the pools of windows of 80 by 24 and 120 by 40.
test "crawling off in any direction, on any course, every tick shows the next gate or its arrow" {
  size = each((61, 18), (101, 34))
  turns = each(0..11)
  var run = Race.new(each(race_courses))
  for move in moves_of(keys_away(turns)) {
    run.tick(move)
    if run.is_finished() { return }

    // The runs with fewer turns have drawn these very ticks.
    if run.ticks() <= 32 * (turns - 1) { continue }
    (has_number, has_arrow) = signs_of_gate(run, size)
    expect has_number or has_arrow
    if not has_number and has_arrow { return }
  }
}

// Reports take rows from the pool, so it can be small even in a window that isn't.
test "a pool of any size shows the next gate or its arrow, from anywhere on or off the route" (
  course_choice: u8,
  on_route: u8,
  turns: u8,
  away: u8,
  columns: u8,
  rows: u8,
) {
  course = race_courses[course_choice % race_courses.size]
  keys = route_keys(course).first_bytes(on_route)
  var run = raced(course, keys)
  for move in moves_of(keys_away(turns % 11).first_bytes(away)) {
    if run.swimmer.shape.allows(move) { run.tick(move) }
  }

  if run.is_finished() { return }
  for size in [
    (1 + Int(columns), 1 + Int(rows) % 80),
    (1 + Int(columns) % 20, 1 + Int(rows) % 10),
  ] {
    (has_number, has_arrow) = signs_of_gate(run, size)
    expect has_number or has_arrow
  }
}

test "an empty pool can be drawn" {
  var frame = Frame.new(each((0, 0), (0, 18), (61, 0)))
  draw(edit frame, Race.new(each(courses)), [], none)
  expect frame.text().is_blank()
}

test "in a low pool, a later gate's posts don't cover the next one's" {
  expect signs_of_gate(Race.new(sidestep), (61, each(4..=18))) == (true, false)
}

test "the camera keeps the swimmer in view, wherever it goes" (x: i32, y: i32, wide: u8, tall: u8) {
  size = vec2(F64(wide) + 1.0, F64(tall) + 1.0)
  swimmer = vec2(F64(x), F64(y)) / 100.0
  dot = Camera.new(size, vec2(1.0, 0.0), vec2(8.0, 5.5), swimmer).on_screen(swimmer)
  expect 0.0 < dot.x < size.x and 0.0 < dot.y < size.y
}

test "the camera holds still while the swimmer is well inside" {
  camera = Camera.new(vec2(160.0, 110.0), vec2(1.0, 0.0), vec2(8.0, 5.5), vec2(2.0, 0.5))
  expect camera.on_screen(vec2(1.0, 0.0)) == vec2(80.0, 55.0)
  expect camera.on_screen(vec2(2.0, 1.0)) == vec2(100.0, 35.0)
}

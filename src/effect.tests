import ./loops
import ./notation { notches_of, shape_after, ways_to_bend }

fn from_straight(keys: Str) -> Effect { Effect.of(Shape {}, notches_of(keys)) }

test "each skill has a loop, and flapping is none of them" {
  expect Effect.of(Shape { head: 4, tail: 4 }, notches_of("aassddww")).skill() == :crawl
  expect from_straight("ddwwaass").skill() == :turn
  expect from_straight("ssddwwaaaawwddss").skill() == :slide
  expect from_straight("ddwwssaa").skill() is none
}

test "an effect is described in the swimmer's own terms" {
  expect from_straight("ddwwaass").describe() == "0.44 ahead, 0.14 to the left, turns 34° left"
  expect from_straight("wwddssaaaassddww").describe().contains("turns 68° right")
  expect from_straight("ssddwwaa").describe() == "0.12 back, 0.09 to the left"
  expect from_straight("dwsa").describe() == "gets nowhere"
  expect Effect.of(Shape { head: -4, tail: -4 }, notches_of("ddwwaass")).describe() == "0.65 ahead"
}

test "a loop's name goes by the measures of the skills, and Back by the crawl's" {
  (ahead, left, turn, name) = each(
    (0.2, 0.1, 14.4, "Crawl"),
    (-0.2, -0.1, -14.4, "Back"),
    (0.2, 0.1, 14.9, "Turn L"),
    (-0.2, -0.1, -14.9, "Turn R"),
    (0.196, 0.104, 0.0, "Crawl"),
    (0.016, 0.034, 0.0, "Other"),
    (0.5, 0.0, 15.0, "Turn L"),
    (-0.5, 0.0, -15.0, "Turn R"),
    (-0.015, 0.03, 0.0, "Slide L"),
    (0.015, -0.03, 0.0, "Slide R"),
    (-0.19, 0.0, 0.0, "Other"),
    (-0.2, 0.11, 0.0, "Other"),
    (0.0, 0.0, 0.0, "Other"),
  )
  expect Effect.rounded(ahead, left, turn).name() == name
}

test "each figure is the nearest one, even beside a tie, and is left out if that's 0" {
  ahead = F64(each(-250..=250) * 5) / 1000.0
  words = "{ahead.abs().to_fixed(2)} {if ahead > 0.0 { "ahead" } else { "back" }}"
  expect Effect.rounded(ahead, -0.0049, 0.49).describe()
    == if ahead == 0.0 { "gets nowhere" } else { words }
}

// Reads the figures off a description as a player would, in hundredths of a length and in degrees.
fn figures_in(line: Str) -> (Int, Int, Int) {
  var ahead = 0, left = 0, turn = 0
  for part in line.split_text(", ") {
    digits = part.bytes.filter(byte => byte.is_digit()).parse_digits(10) else continue
    figure = if part.ends_with("back") or part.ends_with("right") { -digits } else { digits }
    if part.starts_with("turns") {
      turn = figure
    } else if part.contains("to the") {
      left = figure
    } else {
      ahead = figure
    }
  }

  (ahead, left, turn)
}

// The name and the skill that NOTES.md gives to those figures.
fn verdict_on(line: Str) -> (Str, Skill?) {
  (ahead, left, turn) = figures_in(line)
  if turn >= 15 { return ("Turn L", :turn) }
  if turn <= -15 { return ("Turn R", :turn) }
  if ahead >= 20 and ahead >= 2 * left.abs() { return ("Crawl", :crawl) }
  if -ahead >= 20 and -ahead >= 2 * left.abs() { return ("Back", none) }
  if left >= 3 and left >= 2 * ahead.abs() { return ("Slide L", :slide) }
  if -left >= 3 and -left >= 2 * ahead.abs() { return ("Slide R", :slide) }
  ("Other", none)
}

fn expect_agreement(start: Shape, lap: [Move]) {
  effect = Effect.of(start, lap)
  expect (effect.name(), effect.skill()) == verdict_on(effect.describe())
}

// Tries every way to go on from `pen` to `start` that doesn't turn straight back.
fn try_loops(start: Shape, pen: Shape, so_far: [Move], notches_left: Int) {
  if pen == start and not so_far.is_empty() { expect_agreement(start, so_far) }
  for notch in notches_of("wasd") {
    if not pen.allows(notch) or so_far.last() == hinges.opposite(notch) { continue }
    next = hinges.after_notch(pen, notch)
    if loops.lead_in(next, start).size < notches_left {
      try_loops(start, next, so_far + [notch], notches_left - 1)
    }
  }
}

test "every loop of up to 10 notches has the name and the skill that its description gives it" {
  start = shape_after((ways_to_bend() + [""])[each(0..25)])
  try_loops(start, start, [], 10)
}

test "so does a longer loop" (way_in: u8, wander: [u8; 16]) {
  start = shape_after((ways_to_bend() + [""])[way_in % 25])
  var pen = start, lap = List<Move>()
  for choice in wander {
    notch = notches_of("wasd")[choice % 4]
    if not pen.allows(notch) { continue }
    pen = hinges.after_notch(pen, notch)
    lap.push(notch)
    expect_agreement(start, lap + loops.lead_in(pen, start))
  }
}

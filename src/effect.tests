import ./notation { notches_of }

fn from_straight(keys: Str) -> Effect { Effect.of(Shape {}, notches_of(keys)) }

test "each skill has a loop, and flapping is none of them" {
  expect Effect.of(Shape { head: 4, tail: 4 }, notches_of("aassddww")).skill() == :crawl
  expect from_straight("ddwwaass").skill() == :turn
  expect from_straight("ssddwwaaaawwddss").skill() == :slide
  expect from_straight("ddwwssaa").skill() is none
}

test "an effect is described in the swimmer's own terms" {
  expect from_straight("ddwwaass").describe() == "0.44 ahead, 0.14 to the left, turns 34° left"
  expect from_straight("wwddssaaaassddww").describe().contains("turns 68° right")
  expect from_straight("ssddwwaa").describe() == "0.12 back, 0.09 to the left"
  expect from_straight("dwsa").describe() == "gets nowhere"
  expect Effect.of(Shape { head: -4, tail: -4 }, notches_of("ddwwaass")).describe() == "0.65 ahead"
}

test "a loop's name goes by the measures of the skills, and Back by the crawl's" {
  (ahead, left, turn, name) = each(
    (0.2, 0.1, 14.9, "Crawl"),
    (-0.2, -0.1, -14.9, "Back"),
    (0.5, 0.0, 15.0, "Turn L"),
    (-0.5, 0.0, -15.0, "Turn R"),
    (-0.015, 0.03, 0.0, "Slide L"),
    (0.015, -0.03, 0.0, "Slide R"),
    (-0.19, 0.0, 0.0, "Other"),
    (-0.2, 0.11, 0.0, "Other"),
    (0.0, 0.0, 0.0, "Other"),
  )
  expect Effect { ahead, left, turn }.name() == name
}

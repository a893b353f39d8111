import ./notation { raced, route_keys }

test "every course can be finished within its par" {
  course = courses[each(1..courses.size)]
  run = raced(course, route_keys(course))
  expect run.is_finished() and run.ticks() <= course.par
}

test "no course is finished by ten minutes of drifting straight, or of two simple flaps" {
  course = courses[each(0..courses.size)]
  keys = each("da" + ".".repeat(3750), "ddaa".repeat(940), "dwsa".repeat(940))
  expect not raced(course, keys).is_finished()
}

test "no course but Stirred Pot is finished by ten minutes of flapping either hinge" {
  course = courses[each(1..6)]
  flap = each("aadd", "ddaa", "ssww", "wwss")
  other_hinge = if flap.contains("a") {
    ["", "s", "ss", "w", "ww"]
  } else {
    ["", "a", "aa", "d", "dd"]
  }

  for held in other_hinge {
    expect not raced(course, held + flap.repeat(940)).is_finished()
  }
}

test "only the first course is for practice, and no two have the same title" {
  expect courses[0].is_practice() and courses.count(course => course.is_practice()) == 1
  expect Set.of(courses.map(course => course.title)).size == courses.size
}

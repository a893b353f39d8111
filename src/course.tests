import ./notation { raced }

// A way round each course, made of a few plain loops, as a player might find it.
table route(title: Str) -> Str {
  "First Crawl"   => "in C C C C C C C C C C"
  "Hairpin"       => "A A L A A L L L L A A A A L"
  "Sidestep"      => "S S S S S S"
  "Slalom"        => "L R A A R L R L L R L R A A R A A"
  "Crosscurrents" => "A A A L A A R A A R A A L A"
  "Stirred Pot"   => "L A L A L A A A L L L L L L L L"
  else            => ""
}

// A, L, R and S go ahead, left, right and sideways, and begin and end with the swimmer straight.
// C is a faster crawl, which never straightens, and "in" leads into it.
table keys_of(word: Str) -> Str {
  "A"  => "dwaassddwa"
  "L"  => "ddwwaass"
  "R"  => "aassddww"
  "S"  => "ssddwwaaaawwddss"
  "in" => "dw"
  "C"  => "aassddww"
  else => ""
}

test "every course can be finished within its par" {
  course = courses[each(1..courses.size)]
  run = raced(course, route(course.title).words().map(word => keys_of(word)).join(""))
  expect run.is_finished() and run.ticks() <= course.par
}

test "no course is finished by ten minutes of drifting or flapping" {
  course = courses[each(0..courses.size)]
  keys = each("da" + ".".repeat(3750), "ddaa".repeat(940), "dwsa".repeat(940))
  expect not raced(course, keys).is_finished()
}

test "only the first course is for practice, and no two have the same title" {
  expect courses[0].is_practice() and courses.count(course => course.is_practice()) == 1
  expect Set.of(courses.map(course => course.title)).size == courses.size
}

// Lets tests name a course, and write a stroke as the keys that make it. A dot is a pause as long
// as a notch.
import ./course { Course, courses }
import ./hinges { Move, Shape, steps_per_notch }
import ./loops { Loop }
import ./race { Race }

pub const practice_pool = titled("Practice Pool")
pub const first_crawl = titled("First Crawl")
pub const hairpin = titled("Hairpin")
pub const sidestep = titled("Sidestep")
pub const slalom = titled("Slalom")
pub const crosscurrents = titled("Crosscurrents")
pub const stirred_jar = titled("Stirred Jar")

pub const race_courses = courses.filter(course => not course.is_practice())

fn titled(title: Str) -> Course {
  courses.first_where(course => course.title == title) else panic("no course has that title")
}

pub fn place_in_menu(course: Course) -> Size {
  courses.find(course) else panic("that course isn't in the menu")
}

pub fn notches_of(keys: Str) -> List<Move> {
  keys.char_list().map(key => match key {
    'a' => Move.left
    'd' => Move.right
    's' => Move.down
    'w' => Move.up
    '.' => Move.rest
    else => panic("that isn't a hinge key")
  })
}

pub fn moves_of(keys: Str) -> List<Move> {
  notches_of(keys).flat_map(notch => List.filled(steps_per_notch, notch))
}

pub fn raced(course: Course, keys: Str) -> Race {
  var run = Race.new(course)
  for move in moves_of(keys) { run.tick(move) }
  run
}

pub fn shape_after(keys: Str) -> Shape { raced(practice_pool, keys).swimmer.shape }

// The loop that `lap` draws, once `way_in` has been typed from straight.
pub fn loop_at(way_in: Str, lap: Str) -> Loop {
  Loop.of(shape_after(way_in), notches_of(lap)) else panic("that isn't a loop")
}

// Every way to bend the hinges without bending either of them back. These reach every shape that
// the hinges can rest in, apart from the straight one.
pub fn ways_to_bend(keys: Str = "") -> List<Text> {
  var ways = List<Text>()
  for (key, back) in [("a", "d"), ("d", "a"), ("s", "w"), ("w", "s")] {
    if keys.contains(back) or keys.count(key) == 2 { continue }
    ways.push(keys + key)
    ways.append(ways_to_bend(keys + key))
  }

  ways
}

expect Set.of(ways_to_bend().map(keys => raced(practice_pool, keys).swimmer.shape)).size == 24

// Finishes First Crawl in 300 ticks, and 4 more for each pause.
pub fn first_crawl_keys(pauses: Size = 0) -> Text {
  "dw" + ".".repeat(pauses) + "aassddww".repeat(10)
}

// Keeps a crawl, three turns and a crawl that crosses itself on 1 to 5, and retries after each.
pub const five_loops_kept =
  "dwaassddwk1r" + "ddwwaassk2r" + "aassddwwk3r" + "ssaawwddk4r" + "asdwdwasak5r"

// With those loops, these numbers finish Hairpin in 470 ticks, and so do the notches that they
// plan.
pub const hairpin_numbers = "112112222113211"

pub const hairpin_numbers_typed =
  "dwaassddwwaassddwdwwaassdwaassddwwaassddwdwwaassddwwaassddwwaassddwwaassd"
    + "waassddwwaassddwaaassddwwddwwaassdwaassddwwaassddw"

pub fn route_keys(course: Course) -> Text { loop_keys(route(course.title)) }

// The keys for a row of the loops that `keys_of` names.
pub fn loop_keys(loops: Str) -> Text { loops.words().map(word => keys_of(word)).join("") }

// This finished Stirred Pot, whose last gate was in the swirl's eye, in 532 ticks.
pub const old_way_round = "L A L A L A A A L L L L L L L L"

// A way round each course, made of a few plain loops, as a player might find it.
table route(title: Str) -> Str {
  "First Crawl"   => "in C C C C C C C C C C"
  "Hairpin"       => "A A L A A L L L L A A A A L"
  "Sidestep"      => "S S S S S S"
  "Slalom"        => "L R A A R L R L L R L R A A R A A"
  "Crosscurrents" => "A A A L A A R A A R A A L A"
  "Stirred Jar"   => "L A L A L A A A L L L L L R A A A A A L A A A A A"
  else            => ""
}

// A, L, R and S go ahead, left, right and sideways, and begin and end with the swimmer straight.
// C is a faster crawl, which never straightens, and "in" leads into it.
table keys_of(word: Str) -> Str {
  "A"  => "dwaassddwa"
  "L"  => "ddwwaass"
  "R"  => "aassddww"
  "S"  => "ssddwwaaaawwddss"
  "in" => "dw"
  "C"  => "aassddww"
  else => ""
}

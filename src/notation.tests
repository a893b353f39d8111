// Lets tests write a stroke as the keys that make it. A dot is a pause as long as a notch.
import ./course { Course }
import ./hinges { Move, steps_per_notch }
import ./race { Race }

pub fn notches_of(keys: Str) -> List<Move> {
  keys.char_list().map(key => match key {
    'a' => Move.left
    'd' => Move.right
    's' => Move.down
    'w' => Move.up
    '.' => Move.rest
    else => panic("that isn't a hinge key")
  })
}

pub fn moves_of(keys: Str) -> List<Move> {
  notches_of(keys).flat_map(notch => List.filled(steps_per_notch, notch))
}

pub fn raced(course: Course, keys: Str) -> Race {
  var run = Race.new(course)
  for move in moves_of(keys) { run.tick(move) }
  run
}

// Finishes First Crawl in 300 ticks, and 4 more for each pause.
pub fn first_crawl(pauses: Size = 0) -> Text { "dw" + ".".repeat(pauses) + "aassddww".repeat(10) }

// Keeps each course's best run in a file of its own, and the kept loops in one more.
//
// A run's file holds only the moves. The time comes from swimming them again, so the two can't
// disagree.
import io
import json { Json }
import settings
import ./course { Course }
import ./hinges { Bend, Move, Shape }
import ./kept { Number }
import ./loops { Loop }
import ./race { Race }

data SavedRun { moves: List<Move> }
SavedRun is Json { is_saved = true }

// `head` and `tail` say where the loop starts.
data SavedLoop { head: Bend, tail: Bend, notches: List<Move> }
data SavedLoops { by_key: Map<Number, SavedLoop> }
SavedLoops is Json { is_saved = true }

const loops_file = "loops.json"

pub type Damaged { file: Text }

pub Damaged is Shown {
  fn text(self) -> LogLine { "{@file} is damaged, so move it away" }
}

pub fn folder() -> Path? {
  settings.path("XDG_DATA_HOME/racing-through-honey")
    else settings.path("LOCALAPPDATA/racing-through-honey")
    else settings.path("HOME/.local/share/racing-through-honey")
}

pub fn load_best(saves: Path, course: Course) -> Race? {
  contents = io.read("{saves}/{best_file(course)}") catch io.Error { reason: :missing, .. } {
    return none
  }

  decode_best(contents, course)
}

// Another game may have saved a faster run since this one started, and then that one stays. A file
// that can't be understood is left alone too, and this fails.
pub fn save_best(saves: Path, run: Race) {
  require run.is_finished()

  io.make_folders(saves)
  io.update("{saves}/{best_file(run.course)}", contents => with_best(contents, run))
}

// Returns what a course's file should hold once this run has been offered to it.
fn with_best(contents: [u8]?, run: Race) -> List<u8> {
  // Only a faster run replaces a saved one, and a damaged file is never replaced.
  claim if contents is some(saved) and succeeds and result != saved {
    decode_best(saved, run.course).moves.size > run.moves.size
  }

  // A first run or a faster one is always written, move for move.
  claim if contents is none {
    succeeds and json.spells(result, SavedRun { moves: run.moves })
  }

  claim if contents is some(saved) and decode_best(saved, run.course) returns best {
    succeeds
      and (best.moves.size <= run.moves.size or json.spells(result, SavedRun { moves: run.moves }))
  }

  if contents is some(saved) and decode_best(saved, run.course).ticks() <= run.ticks() {
    return copy saved
  }

  json.encode(SavedRun { moves: run.moves }).into_bytes()
}

fn best_file(course: Course) -> Text { "{course.title.lower_ascii().replace(" ", "-")}.json" }

fn decode_best(contents: [u8], course: Course) -> Race {
  // What was written comes back as the same run.
  claim every run: Race {
    if run.is_finished()
        and identical(run.course, course)
        and json.spells(contents, SavedRun { moves: run.moves }) {
      succeeds and identical(result, run)
    }
  }

  saved = json.decode_saved<SavedRun>(contents) catch _ { fail Damaged { file: best_file(course) } }
  Race.replayed(course, saved.moves) else fail Damaged { file: best_file(course) }
}

pub fn load_loops(saves: Path) -> Map<Number, Loop> {
  contents = io.read("{saves}/{loops_file}") catch io.Error { reason: :missing, .. } {
    return Map()
  }

  var by_key = Map<Number, Loop>()
  for key, saved in decode_loops(contents).by_key {
    by_key[key] = saved.as_loop() else panic("every loop has been checked")
  }

  by_key
}

// The other keys stay as they are in the file, where another game may have saved them. A file that
// can't be understood is left alone, and this fails.
pub fn save_loop(saves: Path, key: Number, lap: Loop) {
  io.make_folders(saves)
  io.update("{saves}/{loops_file}", contents => with_loop(contents, key, lap))
}

// Returns what the loops' file should hold once this loop is on this key.
fn with_loop(contents: [u8]?, key: Number, lap: Loop) -> List<u8> {
  // A damaged file is never replaced, and nothing else stops a save.
  claim fails == (contents is some(had) and decode_loops(had) fails)

  // What's written has this loop on this key, and the other keys just as they were.
  claim if succeeds {
    any written: SavedLoops {
      json.spells(result, written)
        and written.by_key.get(key)
          == SavedLoop { head: lap.points[0].head, tail: lap.points[0].tail, notches: lap.notches }
        and every other: Number {
          other == key
            or written.by_key.get(other)
              == if contents is some(had) { decode_loops(had).by_key.get(other) } else { none }
        }
    }
  }

  var saved = if contents is some(had) { decode_loops(had) } else { SavedLoops { by_key: Map() } }
  saved.by_key[key] = SavedLoop.of(lap)
  json.encode(saved).into_bytes()
}

fn decode_loops(contents: [u8]) -> SavedLoops {
  saved = json.decode_saved<SavedLoops>(contents) catch _ { fail Damaged { file: loops_file } }
  if saved.by_key.any((_, lap) => lap.as_loop() is none) { fail Damaged { file: loops_file } }
  saved
}

fn SavedLoop.of(lap: Loop) -> SavedLoop {
  SavedLoop { head: lap.start().head, tail: lap.start().tail, notches: lap.notches }
}

fn SavedLoop.as_loop(self) -> Loop? { Loop.of(Shape { head: @head, tail: @tail }, @notches) }

import sim
import system { FakeDisk }
import tasks
import ./course { courses }
import ./notation { first_crawl, raced }

with Fs, Disk, FileInfo, FileControl = FakeDisk.new()

const file = "saves/first-crawl.json"

fn run_with(pauses: Size) -> Race { raced(courses[1], first_crawl(pauses)) }

fn saved_ticks() -> Size? { load("saves", courses[1])?.ticks() }

test "a run comes back exactly as it was saved" {
  expect saved_ticks() is none
  save("saves", run_with(1))
  expect load("saves", courses[1]) == run_with(1) and Fs.files.has(file)
  expect load("saves", courses[2]) is none
}

test "of several games that save at the same time, the fastest stays" {
  order = each([0, 1, 2], [2, 1, 0], [1, 0, 2])
  _ = tasks.map(order, pauses => save("saves", run_with(pauses)))
  expect saved_ticks() == 300
}

test "a crash or a failing disk leaves the old run or the new one" {
  save("saves", run_with(1))
  faster = run_with(0)
  simulate(() => sim.with_crashes(() => {
    save("saves", faster) catch _ {}
  }))

  Disk.restart(Sim.below(9))
  expect saved_ticks() == 300 or saved_ticks() == 304
}

test "a file that isn't a finished run is refused, and left alone" {
  moves = run_with(0).moves
  contents = each(
    "",
    "shopping list",
    `{"moves":["sideways"]}`,
    json.encode(SavedRun { moves: [] }),
    json.encode(SavedRun { moves: moves[..moves.size - 1] }),
    json.encode(SavedRun { moves: moves + [Move.rest] }),
    json.encode(SavedRun { moves: [Move.rest] + moves }),
    json.encode(SavedRun { moves: List.filled(9, Move.up) }),
  )
  io.make_folders("saves")
  io.save(file, contents)
  expect load("saves", courses[1]) fails NotARun { file: "first-crawl.json" }
  expect save("saves", run_with(0)) fails NotARun { .. }
  expect io.read_text(file) == contents
}

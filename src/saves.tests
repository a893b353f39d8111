import sim
import system { FakeDisk }
import tasks
import ./course { courses }
import ./notation { first_crawl, moves_of, raced, route_keys }
import ./swimmer { Place }

with Fs, Disk, FileInfo, FileControl = FakeDisk.new()

const file = "saves/first-crawl.json"

fn run_with(pauses: Size) -> Race { raced(courses[1], first_crawl(pauses)) }

fn saved_ticks() -> Size? { load("saves", courses[1])?.ticks() }

test "a run comes back exactly as it was saved" {
  expect saved_ticks() is none
  save("saves", run_with(1))
  expect load("saves", courses[1]) == run_with(1) and Fs.files.has(file)
  expect load("saves", courses[2]) is none
}

// These figures were recorded from each course's first version. If one changes, then so has the
// physics, a course or a file's name, and players' saved runs may no longer load.
test "a run that an earlier version saved still loads, and ends in the same place" {
  (place, name, ticks, x, y) = each(
    (1, "first-crawl.json", 300, 6_011_825, 266_821),
    (2, "hairpin.json", 507, -508_062, 2_698_972),
    (3, "sidestep.json", 349, -92_047, 1_003_772),
    (4, "slalom.json", 588, 8_605_063, -456_049),
    (5, "crosscurrents.json", 517, 8_214_411, 164_536),
    (6, "stirred-jar.json", 897, 6_022_398, 253_247),
  )
  moves = moves_of(route_keys(courses[place]))[..ticks].map(move => "\"{move.name}\"")
  io.make_folders("saves")
  io.save("saves/{name}", `{"moves":[` + moves.join(",") + "]}")
  expect load("saves", courses[place])?.swimmer.place == Place { x, y }
}

test "in a tie, the run that was saved first stays" {
  first = run_with(2)
  second = raced(courses[1], "ad" + first_crawl())
  expect second.ticks() == first.ticks()
  save("saves", first)
  save("saves", second)
  expect load("saves", courses[1]) == first
}

test "of several games that save at the same time, the fastest stays" {
  order = each([0, 1, 2], [2, 1, 0], [1, 0, 2])
  _ = tasks.map(order, pauses => save("saves", run_with(pauses)))
  expect saved_ticks() == 300
}

test "a crash or a failing disk leaves the old run or the new one" {
  save("saves", run_with(1))
  faster = run_with(0)
  simulate(() => sim.with_crashes(() => {
    save("saves", faster) catch _ {}
  }))

  Disk.restart(Sim.below(9))
  expect saved_ticks() == 300 or saved_ticks() == 304
}

test "a file that isn't a finished run is refused, and left alone" {
  moves = run_with(0).moves
  contents = each(
    "",
    "shopping list",
    `{"moves":["sideways"]}`,
    json.encode(SavedRun { moves: [] }),
    json.encode(SavedRun { moves: moves[..moves.size - 1] }),
    json.encode(SavedRun { moves: moves + [Move.rest] }),
    json.encode(SavedRun { moves: [Move.rest] + moves }),
    json.encode(SavedRun { moves: List.filled(9, Move.up) }),
  )
  io.make_folders("saves")
  io.save(file, contents)
  expect load("saves", courses[1]) fails NotARun { file: "first-crawl.json" }
  expect save("saves", run_with(0)) fails NotARun { .. }
  expect io.read_text(file) == contents
}

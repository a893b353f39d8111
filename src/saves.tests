import sim
import system { FakeDisk }
import tasks
import ./notation {
  crosscurrents, first_crawl, first_crawl_keys, hairpin, loop_at, moves_of, raced, route_keys,
  sidestep, slalom, stirred_jar,
}
import ./swimmer { Place }

with Fs, Disk, FileInfo, FileControl = FakeDisk.new()

const file = "saves/first-crawl.json"

fn run_with(pauses: Size) -> Race { raced(first_crawl, first_crawl_keys(pauses)) }

fn saved_ticks() -> Size? { load_best("saves", first_crawl)?.ticks() }

test "a run comes back exactly as it was saved" {
  expect saved_ticks() is none
  save_best("saves", run_with(1))
  expect load_best("saves", first_crawl) == run_with(1) and Fs.files.has(file)
  expect load_best("saves", hairpin) is none
}

// These figures were recorded from each course's first version. If one changes, then so has the
// physics, a course or a file's name, and players' saved runs may no longer load.
test "a run that an earlier version saved still loads, and ends in the same place" {
  (course, name, ticks, x, y) = each(
    (first_crawl, "first-crawl.json", 300, 6_011_825, 266_821),
    (hairpin, "hairpin.json", 507, -508_062, 2_698_972),
    (sidestep, "sidestep.json", 349, -92_047, 1_003_772),
    (slalom, "slalom.json", 588, 8_605_063, -456_049),
    (crosscurrents, "crosscurrents.json", 517, 8_214_411, 164_536),
    (stirred_jar, "stirred-jar.json", 897, 6_022_398, 253_247),
  )
  moves = moves_of(route_keys(course))[..ticks].map(move => "\"{move.name}\"")
  io.make_folders("saves")
  io.save("saves/{name}", `{"moves":[` + moves.join(",") + "]}")
  expect load_best("saves", course)?.swimmer.place == Place { x, y }
}

test "in a tie, the run that was saved first stays" {
  first = run_with(2)
  second = raced(first_crawl, "ad" + first_crawl_keys())
  expect second.ticks() == first.ticks()
  save_best("saves", first)
  save_best("saves", second)
  expect load_best("saves", first_crawl) == first
}

test "of several games that save at the same time, the fastest stays" {
  order = each([0, 1, 2], [2, 1, 0], [1, 0, 2])
  _ = tasks.map(order, pauses => save_best("saves", run_with(pauses)))
  expect saved_ticks() == 300
}

test "a crash or a failing disk leaves the old run or the new one" {
  save_best("saves", run_with(1))
  faster = run_with(0)
  simulate(() => sim.with_crashes(() => {
    save_best("saves", faster) catch _ {}
  }))

  Disk.restart(Sim.below(9))
  expect saved_ticks() == 300 or saved_ticks() == 304
}

test "a file that isn't a finished run is refused, and left alone" {
  moves = run_with(0).moves
  contents = each(
    "",
    "shopping list",
    `{"moves":["sideways"]}`,
    json.encode(SavedRun { moves: [] }),
    json.encode(SavedRun { moves: moves[..moves.size - 1] }),
    json.encode(SavedRun { moves: moves + [Move.rest] }),
    json.encode(SavedRun { moves: [Move.rest] + moves }),
    json.encode(SavedRun { moves: List.filled(9, Move.up) }),
  )
  io.make_folders("saves")
  io.save(file, contents)
  expect load_best("saves", first_crawl) fails Damaged { file: "first-crawl.json" }
  expect save_best("saves", run_with(0)) fails Damaged { .. }
  expect io.read_text(file) == contents
}

const loops_path = "saves/loops.json"

fn crawl() -> Loop { loop_at("d", "waassddw") }
fn turn() -> Loop { loop_at("", "ddwwaass") }

// A file with a good loop on key 1, and this one on `key`.
fn loops_text(key: Int, start: Str, notches: [Str]) -> Text {
  good = `[1,{"head":4,"tail":-8,"notches":["up","down"]}]`
  "\{\"by_key\":[{good},[{key},\{{start},\"notches\":{json.encode(copy notches)}}]]}"
}

const straight = `"head":0,"tail":0`

test "each key's loop comes back exactly as it was last saved" {
  expect load_loops("saves").is_empty()
  longest = loop_at("aaw", "dwas".repeat(6))
  for (key, lap) in [(6, crawl()), (1, turn()), (6, longest)] { save_loop("saves", key, lap) }
  expect load_loops("saves") == Map.of_pairs([(1, turn()), (6, longest)])
}

test "loops that an earlier version saved still load" {
  io.make_folders("saves")
  io.save(loops_path, loops_text(6, straight, ["right", "left"]))
  expect load_loops("saves") == Map.of_pairs([(1, loop_at("dss", "ws")), (6, loop_at("", "da"))])
}

test "several games that save their keys at the same time lose none" {
  simulate(() => {
    is_saved = tasks.map([1, 2, 3], key => {
      save_loop("saves", key, turn()) catch _ { return false }
      true
    })

    found = load_loops("saves") catch io.Error(_) { return }
    for at, is_there in is_saved {
      if is_there { expect found.get(at + 1) == turn() }
    }
  })
}

test "a crash or a failing disk leaves a key's old loop or its new one, and the other keys" {
  for key in [1, 2] { save_loop("saves", key, crawl()) }
  simulate(() => sim.with_crashes(() => {
    save_loop("saves", 1, turn()) catch _ {}
  }))

  Disk.restart(Sim.below(9))
  found = load_loops("saves")
  expect (found[1] == crawl() or found[1] == turn()) and found[2] == crawl()
}

test "a file with any bad loop in it is refused whole, and left alone" {
  flap: [Str] = ["right", "left"]
  contents = each(
    "",
    "shopping list",
    "\{}",
    loops_text(2, straight, []),
    loops_text(2, straight, ["rest"]),
    loops_text(2, straight, ["sideways"]),
    loops_text(2, straight, ["right", "up", "left"]),
    loops_text(2, straight, List.filled_by(26, at => flap[at % 2])),
    loops_text(2, `"head":8,"tail":0`, flap),
    loops_text(2, `"head":0,"tail":12`, flap),
    loops_text(2, `"head":7,"tail":0`, flap),
    loops_text(2, `"head":0`, flap),
    loops_text(0, straight, flap),
    loops_text(1, straight, flap),
    loops_text(7, straight, flap),
  )
  io.make_folders("saves")
  io.save(loops_path, contents)
  expect load_loops("saves") fails Damaged { file: "loops.json" }
  expect save_loop("saves", 2, turn()) fails Damaged { .. }
  expect io.read_text(loops_path) == contents
}

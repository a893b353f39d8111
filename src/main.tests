// These tests run the real main on a fake terminal. Time is simulated, so waiting takes no time.
import sockets { FakeSignals }
import system { FakeDisk, FakeEnv, FakeLog, FakeStdin, FakeStdout }
import tasks
import unix { FakeTerminal }
import ./course { Course, courses }
import ./notation {
  first_crawl, first_crawl_keys, five_loops_kept, hairpin, hairpin_numbers, hairpin_numbers_typed,
  loop_at, loop_keys, moves_of, old_way_round, place_in_menu, race_courses, raced, route_keys,
  sidestep, slalom, stirred_jar,
}
import ./player { Player }

with Env = FakeEnv { vars: Map.of_pairs([("HOME", "/home/bee")]), arguments: [] },
  Fs, Disk, FileInfo, FileControl = FakeDisk.new(),
  Log = FakeLog.new(),
  Signals = FakeSignals.new(),
  Stdin = FakeStdin { input: [], stays_open: true },
  Stdout, Console = FakeStdout.new(),
  Terminal = FakeTerminal.new()

const saves_folder: Path = "/home/bee/.local/share/racing-through-honey"

const loops_path: Path = "/home/bee/.local/share/racing-through-honey/loops.json"

fn saved_ticks() -> Size? { saves.load_best(saves_folder, first_crawl)?.ticks() }

fn file_of(course: Course) -> Text { "{course.title.lower_ascii().replace(" ", "-")}.json" }

fn damage(file: Str) {
  io.make_folders(saves_folder)
  io.save("{saves_folder}/{file}", "shopping list")
}

// A player in the menu of a game that has just loaded its files.
fn opened_game() -> Player {
  var player = Player {}
  storage.load_all(saves_folder, edit player.game)
  player
}

// Gives the game a new best on this course, which is waiting to be saved.
fn finish(edit game: App, course: Course) {
  game.restore_best(raced(course, route_keys(course)))
  game.unsaved.bests.add(course.title)
}

fn keep_five_loops() {
  Stdin.after(1s, "\r" + five_loops_kept)
  Stdin.after(2s, "q")
  expect main() == 0
}

test "q quits, and the terminal is put back" {
  // If the q were lost, the program would rightly keep running.
  run_as_written()
  Stdin.after(1s, "\r")
  Stdin.after(2s, "q")
  expect main() == 0 and Terminal.mode is :normal
  expect Stdout.out.contains("Practice Pool")
}

test "Ctrl-C isn't a success" {
  run_as_written()
  Stdin.after(1s, "\x03")
  expect main() == 130
}

test "the terminal is put back after SIGTERM" {
  run_as_written()  // If the signal were lost, the program would rightly keep running.
  Signals.after(1s, :term)
  _ = main()
  expect Terminal.mode is :normal and Signals.exit_signal == :term
}

test "it says so if there's no terminal" {
  Terminal.attached = false
  expect main() == 1 and Log.lines.any(line => line.contains("can't use the terminal"))
}

test "a best run is saved, and is the ghost the next time" {
  run_as_written()
  Stdin.after(1s, "s\r" + first_crawl_keys())
  Stdin.after(15s, "q")
  expect main() == 0 and saved_ticks() == 300 and not Stdout.out.contains("Ghost")
  Stdin.after(1s, "s\r")
  Stdin.after(2s, "q")
  expect main() == 0 and Stdout.out.contains("Ghost") and Stdout.out.contains("Best 300")
}

test "every course's best is saved and loaded again" {
  var played = App.new()
  for course in race_courses { finish(edit played, course) }
  storage.save_all(saves_folder, edit played)
  restarted = opened_game().game
  expect played.unsaved.is_empty() and restarted.bests.by_title.size == 6
  expect restarted.bests == played.bests
}

test "an old Stirred Pot file is left alone, and has no bearing on Stirred Jar" {
  run_as_written()
  old_moves = moves_of(loop_keys(old_way_round))[..532].map(move => "\"{move.name}\"")
  old_contents = each(`{"moves":[` + old_moves.join(",") + "]}", "shopping list")
  saves.save_best(saves_folder, raced(hairpin, route_keys(hairpin)))
  io.save("{saves_folder}/stirred-pot.json", old_contents)

  var started = opened_game()
  expect started.game.bests.by_title.keys() == ["Hairpin"] and started.game.warnings.is_empty()
  expect started.words().contains("Hairpin 650 507")

  Stdin.after(1s, "w\r" + route_keys(stirred_jar))
  Stdin.after(40s, "q")
  expect main() == 0 and Log.lines.is_empty()
  expect not ["Ghost", "Can't", "Pot"].any(word => Stdout.out.contains(word))
  expect io.list_names(saves_folder) == ["hairpin.json", "stirred-jar.json", "stirred-pot.json"]
  expect saves.load_best(saves_folder, stirred_jar) == raced(stirred_jar, route_keys(stirred_jar))
  expect io.read_text("{saves_folder}/stirred-pot.json") == old_contents

  var restarted = opened_game()
  expect restarted.words().contains("Stirred Jar 1100 897")
  expect restarted.game.warnings.is_empty()
}

test "a save that fails is tried again, and doesn't hold up another course's" {
  var game = App.new()
  for course in [first_crawl, hairpin] { finish(edit game, course) }
  damage("first-crawl.json")
  storage.save_all(saves_folder, edit game)
  expect game.unsaved.bests.keys() == ["First Crawl"]
    and game.warnings.keys() == [:best("First Crawl")]
  expect game.warnings[:best("First Crawl")].contains("Can't save")
  expect saves.load_best(saves_folder, hairpin) is not none
  io.remove("{saves_folder}/first-crawl.json")
  storage.save_all(saves_folder, edit game)
  expect game.unsaved.is_empty() and game.warnings.is_empty() and saved_ticks() == 300
}

test "a run that ends just before a quit or a signal is saved" {
  run_as_written()
  Stdin.after(1s, "s\r" + first_crawl_keys())
  if each(true, false) { Stdin.after(13100ms, "q") } else { Signals.after(13100ms, :term) }
  _ = main()
  expect saved_ticks() == 300
}

test "it says so if a run can't be saved" {
  run_as_written()
  Fs.free_bytes = 0
  Stdin.after(1s, "s\r" + first_crawl_keys())
  Stdin.after(15s, "q")
  expect main() == 1 and Stdout.out.contains("Can't save your best run")
  expect Log.lines.any(line => line.contains("Can't save your best run"))
}

test "a damaged file is reported, and the other courses still work" {
  run_as_written()
  damage("hairpin.json")
  Stdin.after(1s, "s\r" + first_crawl_keys())
  Stdin.after(15s, "q")
  expect main() == 0 and Stdout.out.contains(`"hairpin.json" is damaged`)
  expect saved_ticks() == 300
}

test "a damaged file is still reported beside a second one, or after another course is saved" {
  damage("hairpin.json")
  has_second = each(true, false)
  if has_second { damage("slalom.json") }
  var player = opened_game()
  if not has_second {
    finish(edit player.game, first_crawl)
    storage.save_all(saves_folder, edit player.game)
  }

  expect player.words().contains(`"hairpin.json" is damaged`)
}

type FileState = missing | good | damaged | unreadable

test "the menu reports just the courses whose files are in trouble, whatever happens to others" (
  cases: [(FileState, Bool); 6],
) {
  for at, (state, _) in cases {
    course = race_courses[at]
    match state {
      :missing => {}
      :good => saves.save_best(saves_folder, raced(course, route_keys(course)))
      :damaged => damage(file_of(course))
      :unreadable => io.make_folders("{saves_folder}/{file_of(course)}")
    }
  }

  var player = opened_game()
  for at, (_, is_raced) in cases {
    if not is_raced { continue }
    finish(edit player.game, race_courses[at])
    storage.save_all(saves_folder, edit player.game)
  }

  for at, (state, _) in cases {
    player.game.selected = place_in_menu(race_courses[at])
    words = player.words()
    expect words.contains(file_of(race_courses[at])) == (state is :damaged | :unreadable)

    // The others are named too, so every such title is on the screen twice.
    for other, (other_state, _) in cases {
      expect (words.count(race_courses[other].title) == 2)
        == (other_state is :damaged | :unreadable)
    }

    // The reports leave room for the list of courses.
    expect race_courses.all(course => words.contains("{course.title} {course.par}"))
  }
}

test "at the end, it names every best run that's being lost" {
  run_as_written()
  damage("first-crawl.json")
  damage("sidestep.json")
  Stdin.after(1s, "s\r" + first_crawl_keys())
  Stdin.after(15s, "n" + route_keys(hairpin))
  Stdin.after(40s, "n" + route_keys(sidestep))
  Stdin.after(60s, "q")
  expect main() == 1
  for course in courses {
    is_lost = course.title == "First Crawl" or course.title == "Sidestep"
    expect Log.lines.any(line => line.contains(file_of(course))) == is_lost
  }
}

test "files go under XDG_DATA_HOME, or else LOCALAPPDATA, before HOME" {
  run_as_written()
  Env.vars["LOCALAPPDATA"] = "/local"
  has_xdg = each(true, false)
  if has_xdg { Env.vars["XDG_DATA_HOME"] = "/xdg" }
  Stdin.after(1s, "\rdak1")
  Stdin.after(2s, "q")
  expect main() == 0
  file = "{if has_xdg { "/xdg" } else { "/local" }}/racing-through-honey/loops.json"
  expect Fs.files.keys() == [file]
  expect Fs.files[file].utf8() == `{"by_key":[[1,{"head":0,"tail":0,"notches":["right","left"]}]]}`
}

test "it says so if there's nowhere to keep the best runs" {
  Env.vars = Map()
  expect main() == 2 and Log.lines.any(line => line.contains("set HOME"))
}

test "the loops are there after a restart, and a race on them is saved as if it were typed" {
  run_as_written()
  keep_five_loops()
  expect io.list_names(saves_folder) == ["loops.json"]
  var restarted = opened_game()
  for keys in ["", "ss\r"] {
    restarted.press(keys)
    expect restarted.words().contains("1 Crawl 2 Turn L 3 Turn R 4 Turn L 5 Crawl")
  }

  // Each key after the first comes during the last notch that's planned.
  Stdin.after(1s, "ss\r1")
  var planned = 0
  for at, notches in [9, 8, 8, 8, 8, 8, 8, 8, 8, 8, 8, 9, 8, 9] {
    planned += notches
    Stdin.after(1s + attempt.tick_length * (4 * planned - 2), hairpin_numbers[at + 1..=at + 1])
  }

  Stdin.after(25s, "q")
  expect main() == 0
  expect saves.load_best(saves_folder, hairpin) == raced(hairpin, hairpin_numbers_typed)
}

test "a race that's finished after g is saved as if swum straight, and is the ghost after a restart" {
  run_as_written()
  keep_five_loops()
  Stdin.after(1s, "s\r" + first_crawl_keys())
  Stdin.after(1s + attempt.tick_length * 210, " 22")
  Stdin.after(13s, "g")
  Stdin.after(18s, "1\r")
  Stdin.after(20s, "11")
  Stdin.after(25s, "q")
  expect main() == 0
  straight = raced(first_crawl, first_crawl_keys())
  expect saves.load_best(saves_folder, first_crawl) == straight
  var restarted = opened_game()
  restarted.choose(first_crawl)
  expect restarted.words().contains("Best 300")
  expect restarted.attempt().ghost?.run == straight
}

test "a race outlasts Alt and a letter, and arrow keys whose bytes come 0.1 s apart" {
  run_as_written()
  Stdin.after(1s, "s\r" + first_crawl_keys())
  Stdin.after(7s, "\x1bd")
  for at, bytes in ["\x1b", "[D", "\x1b", "[D"] { Stdin.after(8s + 100ms * at, bytes) }
  Stdin.after(10s, "p")
  Stdin.after(20s, "q")
  expect main() == 0
  expect saves.load_best(saves_folder, first_crawl) == raced(first_crawl, first_crawl_keys())
}

test "a loop is saved as soon as it's kept" {
  run_as_written()
  Stdin.after(1s, "\rdak6")
  Stdin.after(2s, "q")
  _ = tasks.map([true, false], is_playing => if is_playing {
    expect main() == 0
  } else {
    _ = tasks.sleep(1020ms)
    expect saves.load_loops(saves_folder).get(6) == loop_at("", "da")
  })
}

test "two open games save only the keys that were kept in them" {
  run_as_written()
  keep_five_loops()
  var first = opened_game(), second = opened_game()
  first.press("\rdak6")
  storage.save_all(saves_folder, edit first.game)
  second.press("\raassddwwk1")
  expect not second.words().contains("6 Other")
  storage.save_all(saves_folder, edit second.game)
  var third = opened_game()
  expect third.words().contains("1 Turn R 2 Turn L 3 Turn R 4 Turn L 5 Crawl 6 Other")

  // A key that's been saved isn't written again, unless it's kept again.
  second.press("k6")
  first.press("k2")
  storage.save_all(saves_folder, edit second.game)
  storage.save_all(saves_folder, edit first.game)
  expect opened_game().game.kept.by_key[6] == loop_at("", "aassddww")
  first.press("k6")
  storage.save_all(saves_folder, edit first.game)
  expect opened_game().game.kept.by_key[6] == loop_at("", "da")
}

test "damaged loops are reported and left alone, and everything else still works" {
  run_as_written()
  keep_five_loops()
  saves.save_best(saves_folder, raced(hairpin, route_keys(hairpin)))
  damaged = io.read_text(loops_path).replace(`"up","up"`, `"up"`)
  io.save(loops_path, damaged)
  var player = opened_game()
  words = player.words()
  expect words.contains(`Can't load your loops: "loops.json" is damaged`)
  expect words.contains("Hairpin 650 507") and player.game.kept.by_key.is_empty()
  player.press("\rddwwaassk22")
  expect player.words().contains("2 Turn L")
  expect player.plan() == moves_of("ddwwaass".repeat(2))

  // Nothing is lost if nothing was kept.
  Stdin.after(1s, "q")
  expect main() == 0 and Log.lines.is_empty()

  Stdin.after(1s, "s\rddwwaassk22r" + first_crawl_keys())
  Stdin.after(15s, "q")
  expect main() == 1 and saved_ticks() == 300 and io.read_text(loops_path) == damaged
  expect Log.lines.size == 1 and Log.lines[0].contains("Can't save your loops")
}

test "a loop that can't be saved is reported in Practice, and is tried again until the very end" {
  run_as_written()
  io.make_folders(saves_folder)
  Stdin.after(1s, "\rdak6k5")
  quit_at = each(3010ms, 4s)
  if each(true, false) { Stdin.after(quit_at, "q") } else { Signals.after(quit_at, :term) }
  _ = tasks.map([true, false], is_playing => if is_playing {
    _ = main()
  } else {
    _ = tasks.sleep(500ms)
    damage("loops.json")
    _ = tasks.sleep(2505ms)
    io.remove(loops_path)
    _ = tasks.sleep(500ms)
    expect saves.load_loops(saves_folder).size == 2
  })

  expect Stdout.out.contains("Can't save your loops") and Log.lines.is_empty()
}

test "with a full disk, it names both the loops and the best run that are being lost" {
  run_as_written()
  Fs.free_bytes = 0
  Stdin.after(1s, "s\r" + first_crawl_keys() + "k1")
  Stdin.after(15s, "q")
  expect main() == 1
  for lost in ["Can't save your loops", "Can't save your best run"] {
    expect Log.lines.any(line => line.contains(lost))
  }
}

const three_files = ["hairpin.json", "sidestep.json", "loops.json"]
const quick_sidestep = "ssaawwddddwwaassddwwaassaassddwwddwwaass"

test "the menu spells out the chosen course's report, or else the loops', and names the others" {
  for file in three_files { damage(file) }
  var player = opened_game()
  expect player.sees([
    `Can't load your loops: "loops.json" is damaged, so move it away`,
    "Also in trouble: Hairpin, Sidestep",
  ])
  player.press("ss")
  expect player.sees([
    `Can't load your best run of Hairpin: "hairpin.json" is damaged, so move it away`,
    "Also in trouble: Sidestep, Your loops",
  ])
}

test "a loop's failed save is reported while swimming, and a best's takes its place at the finish" {
  for file in three_files { damage(file) }
  var player = opened_game()
  player.choose(sidestep)
  player.press(quick_sidestep + "k1")
  storage.save_all(saves_folder, edit player.game)
  player.wait(119)
  expect player.sees(["Can't save your loops"]) and not player.sees(["Also in trouble"])
  player.wait(1)
  storage.save_all(saves_folder, edit player.game)
  expect player.sees([
    "120 ticks",
    "Can't save your best run of Sidestep",
    "Also in trouble: Hairpin, Your loops",
  ])
}

test "at the end, it prints the bests that are being lost before the loops" {
  run_as_written()
  for file in three_files { damage(file) }
  Stdin.after(1s, "sss\r{quick_sidestep}k1")
  Stdin.after(8s, "q")
  expect main() == 1
  expect Log.lines == [
    `honey: Can't save your best run of Sidestep: "sidestep.json" is damaged, so move it away`,
    `honey: Can't save your loops: "loops.json" is damaged, so move it away`,
  ]
}

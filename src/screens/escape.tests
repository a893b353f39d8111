// Leaving a race with Esc.
import ../course { courses }
import ../notation { first_crawl, first_crawl_keys, practice_pool, raced, route_keys, stirred_jar }
import ../player { Player, esc, esc_question, five_names, gate_help, how_to_keep }

test "Alt and a letter, or a broken arrow key, only pauses the race" {
  var player = Player.with_loops(first_crawl)
  player.crawl_until(150)
  planned = player.plan()
  for keys in ["{esc}d", esc, "[D", esc, "[D"] {
    player.press(keys)
    player.wait(3)
    expect player.sees(["Paused", "Gates 1/3   150 ticks"]) and player.plan() == planned
    expect player.sees([esc_question]) == (keys == esc)
  }

  player.press("p")
  player.crawl_until(300)
  expect player.game.bests.on("First Crawl") == raced(first_crawl, first_crawl_keys())
  player.press(esc)
  expect player.is_in_menu()
}

test "it takes two Escs to leave a race, and the first one asks" {
  var player = Player.with_loops(first_crawl)
  player.crawl_until(150)
  player.press(each("", "p", "k", "g") + esc)
  ticks = player.race().ticks()
  player.wait(125)
  expect player.sees([esc_question, "{ticks} ticks", gate_help, five_names, how_to_keep])
  expect not player.sees(["which key?"]) and not player.sees(["…"])
  player.press(esc)
  expect player.is_in_menu()
}

test "a paste, or a key that a pause ignores, ends the question and leaves the race paused" {
  var player = Player.on_course(first_crawl)
  player.press("dwaassddwk2")
  player.wait(5)
  player.press(esc)
  expect player.sees([esc_question])
  key: Str? = each(none, "\r", "\t", "\x1b[D")
  if key is some(typed) { player.press(typed) } else { player.paste("p") }
  expect player.sees(["Paused. Press p to carry on."]) and not player.sees([esc_question])
  player.press(esc)
  expect player.sees([esc_question])
}

test "after Esc at a gate, p goes on waiting, g goes back another, and r starts afresh" {
  var player = Player.with_loops(first_crawl)
  player.crawl_until(250)
  for (keys, parts) in [
    ("g{esc}p", ["200 ticks", "Back at gate 2"]),
    ("{esc}g", ["101 ticks", "Back at gate 1"]),
    ("{esc}r", ["Gates 0/3", " 0 ticks"]),
  ] {
    player.press(keys)
    player.wait(10)
    expect player.sees(parts) and not player.sees(["Paused"]) and not player.sees(["Esc again"])
  }

  player.press(esc)
  expect player.is_in_menu()
}

test "one Esc leaves the Practice Pool, or a race whose clock hasn't started" {
  (course, keys) =
    each((practice_pool, "dwaassddw"), (first_crawl, ""), (first_crawl, "p"), (stirred_jar, "k"))
  var player = Player.on_course(course)
  player.press(keys)
  player.wait(40)
  player.press(esc)
  expect player.is_in_menu()
}

// The steady player presses no Esc, but makes sure that the race is paused where the other does.
test "in any mix of keys, Esc is a pause with p, unless it follows an Esc or no race is under way" (
  course_choice: u8,
  head_start: u16,
  steps: [(u8, u8); 10],
) {
  others = [
    "p", "p", "g", "r", "k", "1", "6", "b", "d", "\r", " ", "x", "\t", "\x1b[D", "\x1b[1;5C",
  ]
  course = courses[course_choice % courses.size]
  var player = Player.on_course(course), steady = Player.on_course(course), last_key = ""
  for opening in ["dwaassddwk1r", route_keys(course)] {
    player.press(opening)
    steady.press(opening)
  }

  player.fast_forward(head_start % 400)
  steady.fast_forward(head_start % 400)
  for (choice, wait) in steps {
    key = if choice % 3 == 0 { esc } else { others[choice / 3 % others.size] }
    player.press(key)
    is_under_way =
      course != practice_pool and steady.race().ticks() > 0 and not steady.race().is_finished()
    if key == esc and (last_key == esc or not is_under_way) {
      expect player.is_in_menu()
      return
    }

    // x has no job, but like any key it ends what k asks.
    steady.press(if key != esc { key } else if steady.game.is_swimming() { "p" } else { "x" })
    last_key = key
    player.wait(wait % 8)
    steady.wait(wait % 8)
    expect player.sees([esc_question]) == (key == esc)
    expect player.race() == steady.race() and player.plan() == steady.plan()
    if key != esc { expect player.game == steady.game }
  }
}

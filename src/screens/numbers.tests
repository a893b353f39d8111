// Keeping a loop with k, and swimming it with a number.
import ../course { courses }
import ../notation {
  first_crawl, first_crawl_keys, hairpin, hairpin_numbers, hairpin_numbers_typed, moves_of, raced,
}
import ../player { Player, esc, five_names, how_to_keep }

test "the keys start empty, and then the menu and every course name those in use" {
  course = each(courses)
  var fresh = Player.on_course(course), player = Player.with_loops(course)
  expect fresh.sees([how_to_keep]) and fresh.game.kept.by_key.is_empty()
  expect player.sees([five_names, how_to_keep]) and not player.sees(["Crawl   6"])
  player.press(esc)
  expect player.sees(["RACING THROUGH HONEY", five_names])
}

test "k asks which key, and a number replaces what that key had, and says so" {
  var player = Player.with_loops()
  for (keys, name) in [("dwaassddwb", "Back"), ("da", "Other"), ("wwaassddddssaaww", "Slide R")] {
    player.press("r{keys}k")
    expect player.sees(["which key?"])
    player.press("6")
    expect player.sees(["{five_names}   6 {name}", "Kept the loop on key 6."])
    expect not player.sees([how_to_keep])
  }
}

test "with no loop or an empty key it says so, and k works in a pause" {
  var player = Player.with_loops(first_crawl)
  before = (player.game.kept, player.game.unsaved)
  player.press("k1")
  expect player.sees(["There's no loop to keep.", how_to_keep])
  player.press("6")
  player.wait(5)
  expect player.sees(["Key 6 is empty.", " 0 ticks"]) and player.plan().is_empty()
  player.press("kd1")
  expect (player.game.kept, player.game.unsaved) == before and not player.sees(["is empty"])
  player.press("p2")
  expect player.plan() == moves_of("d" + "waassddw")
  player.press("k6")
  expect player.sees(["6 Crawl", "Paused", " 0 ticks"])
}

test "any other key cancels the question, even one that has no job" {
  var player = Player.with_loops()
  player.press("dak")
  keys = each("7", "0", "x", "\t", "\x1b1", "\x1b[C", "p", "r", "g", " ")
  player.session.send_keys(keys, uses_alt: true)
  expect not player.sees(["which key?"])
  player.press("6")
  expect player.sees(["Key 6 is empty."])
}

test "a paste neither answers the question nor cancels it" {
  var player = Player.on_course(first_crawl)
  player.press("dwaassddwk")
  player.paste("1")
  expect player.sees(["Keep it on which key?"])
  player.press("2")
  expect player.sees(["2 Crawl"]) and player.game.kept.by_key.keys() == [2]
}

test "the question waits while the clock runs, and a loop can be kept after the finish" {
  var player = Player.on_course(first_crawl)
  player.press(first_crawl_keys() + "k")
  player.wait(300)
  expect player.sees(["Finished", "300 ticks", "which key?"])
  player.press("1k2")
  planned = player.plan()
  player.press("1")
  expect player.sees(["1 Crawl   2 Crawl", "300 ticks"]) and player.plan() == planned
}

test "at 80 by 24, six of the longest names fit, and both charts are whole" {
  var player = Player {}
  player.game.restore_best(raced(first_crawl, first_crawl_keys()))
  player.press("s\rwwaassddddssaawwk1k2k3k4k5k6r")
  expect player.sees(["1 Slide R 2 Slide R 3 Slide R 4 Slide R 5 Slide R 6 Slide R", "Esc menu"])
  expect player.has_two_whole_charts()
}

test "a number plans a lead-in and a lap, from where the plan ends" {
  (typed, key, planned) = each(
    ("", "1", "d" + "waassddw"),
    ("a", "1", "sddwwaas"),
    ("aaww", "1", "ds" + "ssddwwaa"),
    ("aaww", "2", "dd" + "ssddwwaa"),
    ("dw", "2", "s" + "dwwaassd"),
  )
  var player = Player.with_loops()
  player.press(typed + key)
  expect player.plan() == moves_of(typed + planned)
}

test "holding 1 finishes First Crawl in 300 ticks" {
  var player = Player.with_loops(first_crawl)
  for _ in 0..300 {
    player.press("1")
    player.wait(1)
  }

  expect player.sees(["Finished", "300 ticks"])
}

test "a race on the number keys has the very run that typing its notches has" {
  var player = Player.with_loops(hairpin)
  ticks_left = each(1..4)
  for key in hairpin_numbers.chars {
    player.press("{key}")
    while player.plan().size > ticks_left and player.game.is_swimming() { player.game.tick() }
  }

  typed = raced(hairpin, hairpin_numbers_typed)
  expect typed.ticks() == 470 and player.game.bests.on("Hairpin") == typed
}

test "a number's lap doesn't make a figure of eight with the lap before, though typing it does" {
  var player = Player.with_loops()
  player.press("2")
  _ = player.finish_stroke()
  after_first = player.race().swimmer
  player.press("4")
  expect player.sees(["This loop: 0.44 back, 0.14 to the right, turns 34° left"])
  for (key, planned) in [("\r", "ssaawwdd"), ("b", "aassddww"), ("b", "aassddww")] {
    _ = player.finish_stroke()
    player.press(key)
    expect player.plan() == moves_of(planned)
  }

  _ = player.finish_stroke()
  expect player.race().swimmer == after_first
  player.press("rddwwaassssaawwdd")
  expect player.sees(["turns 68° left"])
}

test "a number's lap is one loop though it crosses itself, for Enter, b and k" {
  var player = Player.with_loops()
  player.press("5")
  expect player.plan() == moves_of("dwasasdw")
  expect player.sees(["This loop: 0.44 ahead, 0.02 to the left"])
  for (key, planned) in [("\r", "dwasasdw"), ("b", "sawdwdsa"), ("k6r6", "sawdwdsa")] {
    _ = player.finish_stroke()
    player.press(key)
    expect player.plan() == moves_of(planned)
  }
}

test "the first two presses of a number in a row plan a lap each, and further ones wait" {
  (keys, planned, ticks) = each(
    ("1".repeat(30), "d waassddw waassddw", 68),
    ("2113", "ddwwaass d waassddw waassddw a aassddww", 136),
    ("21113", "ddwwaass d waassddw waassddw a aassddww", 136),
    ("11k6p2p1", "d waassddw waassddw", 68),
    ("1161", "d waassddw waassddw waassddw", 100),
    ("11\r1", "d waassddw waassddw waassddw", 100),
  )
  var player = Player.with_loops()
  player.press(keys)
  expect player.plan() == moves_of(planned.replace(" ", "")) and player.finish_stroke() == ticks
}

test "a number makes the next b a first one even if it's empty, and keeping a loop doesn't" {
  (between, planned) = each(("6", "ddwwaass"), ("k6", "wwddssaa"))
  var player = Player.with_loops()
  player.press("2b")
  _ = player.finish_stroke()
  player.press(between + "b")
  expect player.plan() == moves_of(planned)
}

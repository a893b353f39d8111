// A race's clock, its pause, the way to its next gate and its finish.
import ../hinges
import ../notation { crosscurrents, first_crawl, practice_pool, route_keys, stirred_jar }
import ../player { Player, esc }
import ../race { Race }

test "the first race in README.md goes as it says" {
  var player = Player {}
  player.press("\rdwaassddw")
  _ = player.finish_stroke()
  expect player.sees(["This loop: 0.65 ahead, 0.02 to the right", "✓ Crawl"])
  player.press("k")
  expect player.sees(["Keep it on which key?"])
  player.press("1")
  expect player.sees(["Kept the loop on key 1.", "1 Crawl"])
  player.press(esc + "s\r")
  expect player.sees(["First Crawl   Gates 0/3   0 ticks"])
  player.crawl_until(300)
  expect player.sees([
    "Finished",
    "300 ticks (12.00 s)",
    "50 faster than par",
    "New best! It returns as the ghost.",
  ])
}

test "a pause stops the clock and the current, and takes no strokes" {
  var player = Player.on_course(stirred_jar)
  player.press("dw")
  player.wait(5)
  player.press("p")
  paused = player.race()
  player.press("aa")
  player.wait(50)
  expect player.sees(["Paused", "5 ticks"]) and player.race() == paused
  player.press("p")
  player.wait(50)
  expect player.race().ticks() == 55
    and player.race().swimmer.shape == hinges.Shape { head: 4, tail: 4 }
}

test "after a quarter of an hour's rest in currents, the clock still runs and the keys still work" {
  (course, gates) = each((crosscurrents, "Gates 0/3"), (stirred_jar, "Gates 3/4"))
  var player = Player.on_course(course)
  player.press("w")
  player.fast_forward(22_500)
  expect player.sees([gates, "22,500 ticks"])
  player.press("d")
  player.wait(10)
  expect player.sees([gates, "22,510 ticks"])
  expect player.race().swimmer.shape == hinges.Shape { head: 4, tail: 4 }
}

test "as gate 1 goes out of sight, the arrow to it takes its place" {
  (last_keys, has_arrow) = each(("", false), ("d", true), ("dd", true))
  var player = Player.on_course(first_crawl)
  player.press("dw" + "ssaawwdd".repeat(7) + "ssaaww" + last_keys)
  _ = player.finish_stroke()
  pool_rows = player.screen().lines()[2..20].join("\n")
  expect pool_rows.contains("→ gate") == has_arrow
  expect pool_rows.count("1") == if has_arrow { 0 } else { 2 }
}

test "the arrow waits until the gate's middle is out of sight, though a post may still be in it" {
  (laps, posts, has_arrow) = each((3, 1, false), (4, 1, true), (6, 0, true))
  var player = Player.on_course(first_crawl)
  player.press("aassddww".repeat(3) + "dw" + "aassddww".repeat(laps))
  _ = player.finish_stroke()
  pool_rows = player.screen().lines()[2..20].join("\n")
  expect pool_rows.count("1") == posts and pool_rows.contains(" gate") == has_arrow
}

test "a race ends with its time, and r or n starts another" {
  var player = Player.on_course(first_crawl)
  player.wait(20)
  player.press("dw" + "aassddww".repeat(10))
  player.wait(340)
  player.press("\r")
  expect player.sees(["Gates 3/3", "Finished", "300 ticks (12.00 s)", "50 faster than par"])
  (key, title) = each(("r", "First Crawl"), ("n", "Hairpin"))
  player.press(key)
  expect player.sees([title, "Gates 0/", " 0 ticks"])
}

test "Stirred Jar is finished by riding the swirl and then breaking away" {
  var player = Player.on_course(stirred_jar)
  expect player.sees(["Ride the swirl once round, and then break away into still honey."])
  player.press(route_keys(stirred_jar))
  player.fast_forward(1000)
  expect player.sees(["Gates 4/4", "Par 1100", "897 ticks (35.88 s)", "203 faster than par"])
}

test "n waits for the finish and goes round to the Practice Pool, and p does nothing after it" {
  var player = Player.on_course(stirred_jar)
  player.press(route_keys(stirred_jar))
  player.fast_forward(100)
  player.press("n")
  player.wait(5)
  expect player.sees(["Stirred Jar", "105 ticks"])
  player.fast_forward(800)
  finished = player.screen()
  player.press("p")
  expect finished.contains("Finished") and player.screen() == finished
  player.press("n")
  expect player.race() == Race.new(practice_pool)
  player.press(esc)
  expect player.sees(["▶ Practice Pool"])
}

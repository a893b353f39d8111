// The best run's return as a ghost.
import ../course { courses }
import ../notation { first_crawl, first_crawl_keys, race_courses, raced, route_keys }
import ../player { Player, esc }

test "the best run returns as a ghost with its own chart, and waits for the first stroke" {
  var player = Player.on_course(first_crawl)
  player.press(first_crawl_keys())
  player.wait(300)
  expect player.sees(["New best!"]) and not player.sees(["Ghost"])
  player.press("r")
  player.wait(30)
  expect player.sees(["Ghost", "Best 300"]) and not player.sees(["────╯"])

  // The ghost went right and then up, while the player goes only left.
  player.press("a")
  player.wait(8)
  expect player.sees(["●────", "────╯"])
  player.press("d" + first_crawl_keys())
  player.wait(400)
  expect player.sees(["12 slower than your ghost"]) and not player.sees(["New best!"])
  player.press(esc)
  expect player.sees(["First Crawl    350   300"])
}

test "the results give the race's own time, and compare it with the ghost's whole run" {
  (flaps, time, verdict) = each(
    (0, "300 ticks (12.00 s)", "8 faster than your ghost"),
    (1, "308 ticks (12.32 s)", "Level with your ghost"),
    (100, "1100 ticks (44.00 s)", "792 slower than your ghost"),
  )
  var player = Player {}
  player.game.restore_best(raced(first_crawl, first_crawl_keys(pauses: 2)))
  player.press("s\r" + "ad".repeat(flaps) + first_crawl_keys())
  player.fast_forward(1200)
  expect player.sees([time, verdict]) and player.sees(["New best!"]) == (flaps == 0)
}

test "on every course, the pool and the chart show the best run as it was at the clock's tick" {
  course = each(race_courses)
  var player = Player {}
  for other in courses { player.game.restore_best(raced(other, route_keys(other))) }
  player.choose(course)
  player.wait(3)
  player.press("sw")
  keys = route_keys(course)
  for notches in [5, 10, 15] {
    player.wait(20)
    past = raced(course, keys[..notches])
    player.expect_ghost(past)
    player.press("p")
    player.wait(3)
    player.expect_ghost(past)
    player.press("p")
  }
}

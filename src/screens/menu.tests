// The menu, and its list of courses.
import ../course { Course }
import ../hinges { Move }
import ../notation {
  crosscurrents, first_crawl, first_crawl_keys, place_in_menu, race_courses, raced, route_keys,
  sidestep,
}
import ../player { Player, esc }
import ../race { Race }

test "the menu goes round the courses, and Esc comes back to it" {
  var player = Player {}
  expect player.sees(["▶ Practice Pool", "First Crawl    350"])
  player.press("w\r")
  expect player.sees(["Stirred Jar", "Gates 0/4", "0 ticks"])
  player.press(esc)
  expect player.sees(["RACING THROUGH HONEY", "▶ Stirred Jar"])
}

test "the keys of a race change nothing in the menu" {
  var player = Player.with_loops()
  player.press(esc)
  game = copy player.game
  screen = player.screen()
  for key in "1k2grnpb ".chars {
    player.press("{key}")
    expect player.game == game and player.screen() == screen
  }
}

// Finishes a course with no currents in this many ticks, by resting after the first notch.
fn finished_in(course: Course, keys: Str, ticks: Size) -> Race {
  moves = raced(course, keys).moves
  rest = List.filled(ticks - moves.size, Move.rest)
  Race.replayed(course, moves[..4] + rest + moves[4..]) else panic("those keys finish it")
}

test "the menu shows a very long best whole, and apart from the par" {
  best = each(100_120, 1_000_120)
  var player = Player {}
  player.game.restore_best(raced(first_crawl, first_crawl_keys()))
  player.game.restore_best(finished_in(sidestep, route_keys(sidestep), best))
  words = player.words()
  expect words.contains("First Crawl 350 300") and words.contains("Sidestep 380 {best}")
}

// The menu goes by a run's title, so First Crawl's gates can stand in for any course's.
test "on any row, a best of up to eight digits is whole, apart, and ends under the end of Best" {
  ticks = each(999, 1000, 99_999, 100_000, 9_999_999, 10_000_000)
  slow = if ticks < 1_000_000 { each(race_courses) } else { crosscurrents }
  var player = Player {}
  for course in race_courses {
    stand_in = Course { ..first_crawl, title: course.title }
    player.game.restore_best(
      finished_in(stand_in, first_crawl_keys(), if course == slow { ticks } else { 300 })
    )
  }

  lines = player.screen().replace("▶", ">").lines()
  heading = lines.find_where(line => line.contains("Best")) else panic("there's no heading")
  par_end = lines[heading].cut_text("Par").0.size + "Par".size
  best_end = lines[heading].cut_text("Best").0.size + "Best".size
  for course in race_courses {
    row = lines[heading + 1 + place_in_menu(course)].pad_end(80)
    expect row.first_bytes(par_end).ends_with(" {course.par}")
    expect row.first_bytes(best_end + 1).ends_with(" {if course == slow { ticks } else { 300 }} ")
  }
}

import ./notation {
  first_crawl, first_crawl_keys, notches_of, place_in_menu, race_courses, raced, route_keys,
}

fn App.current(self) -> read Attempt { @attempt else panic("the player is in the menu") }

fn App.start_on(edit self, course: Course, keys: Str) {
  @selected = place_in_menu(course)
  @start()
  edit current = @attempt else panic("it has just started")
  for notch in notches_of(keys) { current.stroke.plan(notch) }
}

// Returns the race as it stood after each tick, from none to the last.
fn App.swim_to_finish(edit self) -> List<Race> {
  var history: List<Race> = [@current().race]
  while @is_swimming() {
    expect history.size < 1000
    @tick()
    history.push(@current().race)
  }

  history
}

test "in a race on any course, the ghost is where that course's best run was at the same tick" {
  var game = App.new(), histories = List<List<Race>>()
  for course in race_courses {
    game.start_on(course, route_keys(course))
    expect game.current().ghost is none
    histories.push(game.swim_to_finish())
  }

  for at, history in histories {
    // The player only flaps, and goes on after the ghost has finished.
    game.start_on(race_courses[at], "sw".repeat(20))
    for tick in 0..history.size + 10 {
      expect game.current().race.ticks() == tick
      expect game.current().ghost?.race == history[min(tick, history.size - 1)]
      game.tick()
    }
  }
}

test "a faster run is the next ghost and has to be saved, and a level or slower one isn't" {
  (flaps, is_faster) = each((0, true), (1, false), (2, false))
  earlier = raced(first_crawl, first_crawl_keys(pauses: 2))
  var game = App.new()
  game.restore_best(earlier)
  game.start_on(first_crawl, "ad".repeat(flaps) + first_crawl_keys())
  _ = game.swim_to_finish()
  game.tick()
  later = game.current().race
  expect later.ticks() == earlier.ticks() + 8 * (flaps - 1)
  expect game.current().ghost?.run == earlier
  expect game.current().is_new_best == is_faster
    and game.unsaved.bests.has("First Crawl") == is_faster
  game.start()
  expect game.current().ghost?.run == if is_faster { later } else { earlier }
}

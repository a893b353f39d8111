import ./notation { first_crawl, notches_of, raced, route_keys }

fn App.current(self) -> read Attempt { @attempt else panic("the player is in the menu") }

fn App.start_on(edit self, place: Size, keys: Str) {
  @selected = place
  @start()
  edit current = @attempt else panic("it has just started")
  for notch in notches_of(keys) { current.stroke.plan(notch) }
}

// Returns the race as it stood after each tick, from none to the last.
fn App.swim_to_finish(edit self) -> List<Race> {
  var history: List<Race> = [@current().race]
  while @is_swimming() {
    expect history.size < 1000
    @tick()
    history.push(@current().race)
  }

  history
}

test "in a race on any course, the ghost is where that course's best run was at the same tick" {
  var game = App.new(), histories = List<List<Race>>()
  for place in 1..courses.size {
    game.start_on(place, route_keys(courses[place]))
    expect game.current().ghost is none
    histories.push(game.swim_to_finish())
  }

  for at, history in histories {
    // The player only flaps, and goes on after the ghost has finished.
    game.start_on(at + 1, "sw".repeat(20))
    for tick in 0..history.size + 10 {
      expect game.current().race.ticks() == tick
      expect game.current().ghost?.race == history[min(tick, history.size - 1)]
      game.tick()
    }
  }
}

test "a faster run is the next ghost and has to be saved, and a level or slower one isn't" {
  (flaps, is_faster) = each((0, true), (1, false), (2, false))
  earlier = raced(courses[1], first_crawl(pauses: 2))
  var game = App.new()
  game.restore_best(earlier)
  game.start_on(1, "ad".repeat(flaps) + first_crawl())
  _ = game.swim_to_finish()
  game.tick()
  later = game.current().race
  expect later.ticks() == earlier.ticks() + 8 * (flaps - 1)
  expect game.current().ghost?.run == earlier
  expect game.current().is_new_best == is_faster and game.unsaved.has("First Crawl") == is_faster
  game.start()
  expect game.current().ghost?.run == if is_faster { later } else { earlier }
}

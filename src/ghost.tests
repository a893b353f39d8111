import ./course { courses }
import ./hinges { Move }

test "at every tick, the ghost is where the run was" (tries: List<(Move, u8)>) {
  var run = Race.new(each(courses)), history = List<Race>()
  for (move, count) in tries.first_items(20) {
    for _ in 0..count % 9 {
      run.tick(if run.swimmer.shape.allows(move) { move } else { :rest })
      history.push(run)
    }
  }

  var ghost = Ghost.of(run)
  for then in history {
    ghost.catch_up(then.ticks())
    expect ghost.race == then
  }

  ghost.catch_up(run.ticks() + 10)
  expect ghost.race == run
}

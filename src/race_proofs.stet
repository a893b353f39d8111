// What a list of moves makes of a course, for the claims about races.
part of race

spec fn swimmer_after(course: Course, moves: [Move]) -> Swimmer {
  last = moves.last() else return Swimmer {}
  before = swimmer_after(course, moves[..moves.size - 1])
  stepped(before, last, course.currents) else before
}

// A gate is passed by a tick that crosses it, once all those before it have been passed.
spec fn gates_after(course: Course, moves: [Move]) -> Int {
  if moves.size == 0 { return 0 }
  earlier = moves[..moves.size - 1]
  passed = gates_after(course, earlier)
  gate = course.gates.get(passed) else return passed
  from = swimmer_after(course, earlier).place
  if gate.is_crossed(from, swimmer_after(course, moves).place) { passed + 1 } else { passed }
}

spec fn finishes(course: Course, moves: [Move]) -> Bool {
  0 < gates_after(course, moves) and gates_after(course, moves) == course.gates.size
}

// The moves begin with a stroke, the hinges can make them all, and none comes after the finish.
spec fn is_run(course: Course, moves: [Move]) -> Bool {
  last = moves.last() else return true
  earlier = moves[..moves.size - 1]
  is_run(course, earlier)
    and (earlier.size > 0 or last is not :rest)
    and swimmer_after(course, earlier).shape.allows(last)
    and not finishes(course, earlier)
}

// The gates that had been passed a tick ago.
pub spec fn gates_before(run: Race) -> Int {
  if run.moves.size == 0 { 0 } else { gates_after(run.course, run.moves[..run.moves.size - 1]) }
}

// `then` is `run` as it stood at the end of the very tick that passed this gate, counting from 1.
pub spec fn is_at_gate(then: Race, run: Race, gate: Int) -> Bool {
  identical(then.course, run.course)
    and then.moves.is_prefix_of(run.moves)
    and then.gates_passed == gate
    and gates_before(then) == gate - 1
}

// So the gates that were passed before this tick are just those with an earlier time.
pub proof fn gates_are_in_order(then: Race, run: Race, gate: Int) {
  require is_at_gate(then, run, gate)

  claim (then.moves.size < run.moves.size) == (gate <= gates_before(run))

  if then.moves.size < run.moves.size {
    no_gate_is_lost(run.course, run.moves[..run.moves.size - 1], then.moves.size)
  }
}

proof fn no_gate_is_lost(course: Course, moves: [Move], ticks: Int) {
  require 0 <= ticks <= moves.size

  claim gates_after(course, moves[..ticks]) <= gates_after(course, moves)
}

// So a replay of a race is in the same place as the race was, with the same gates passed.
pub proof fn same_moves_same_race(one: Race, other: Race) {
  require identical(one.course, other.course), one.moves == other.moves

  claim identical(one, other)
}

// So a run that's been saved is never refused for its moves, and comes back as it was.
pub proof fn finished_run_replays(run: Race) {
  require run.is_finished()

  claim if Race.replayed(run.course, run.moves) returns replay {
    replay is some(again) and identical(again, run)
  }
}

// A replay that's partway through a run is still on the clock, and can make the run's next move.
pub proof fn can_follow(replay: Race, run: Race) {
  require identical(replay.course, run.course)
  require replay.moves.is_prefix_of(run.moves), replay.moves.size < run.moves.size

  spec next = run.moves[replay.moves.size]
  claim not replay.is_finished() and replay.swimmer.shape.allows(next)
  claim replay.moves.size > 0 or next is not :rest

  every_start_is_a_run(run.course, run.moves, replay.moves.size + 1)
}

proof fn every_start_is_a_run(course: Course, moves: [Move], ticks: Int) {
  require is_run(course, moves), 0 <= ticks <= moves.size

  claim is_run(course, moves[..ticks])
}

proof fn one_more(course: Course, moves: [Move], move: Move, from: Swimmer, to: Swimmer) {
  require from == swimmer_after(course, moves), stepped(from, move, course.currents) == to

  claim swimmer_after(course, moves + [move]) == to
  claim (moves + [move])[..moves.size] == moves
}

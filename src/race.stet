// One run of a course: the swimmer, the gates that it has passed, and the clock.
part race_proofs

import ./course { Course }
import ./current { Current }
import ./gate { Gate }
import ./hinges { Move }
import ./swimmer { Swimmer }

pub type Race {
  pub readonly course: Course,
  pub readonly swimmer: Swimmer = Swimmer {},
  pub readonly gates_passed: Size = 0,
  // One for each tick on the clock.
  pub readonly moves: List<Move> = [],
}
  claim @gates_passed <= @course.gates.size

  // A race is just what its moves make of its course, so they're all that a replay needs.
  claim is_run(@course, @moves)
  claim @swimmer == swimmer_after(@course, @moves)
  claim @gates_passed == gates_after(@course, @moves)

pub fn Race.new(take course: Course) -> Race {
  claim result.gates_passed == 0 and result.ticks() == 0
  claim identical(result.course, course) and result.swimmer == Swimmer {}

  Race { course }
}

// Returns none unless the hinges can make these moves, and they finish the course with the last
// one.
pub fn Race.replayed(take course: Course, moves: [Move]) -> Race? {
  claim (result is not none) == (is_run(course, moves) and finishes(course, moves))
  claim if result is some(run) {
    identical(run.course, course) and run.moves == moves and run.is_finished()
  }

  var run = Race.new(course)
  for at, move in moves {
    invariant identical(run.course, old course) and run.moves.size <= at
    invariant (run.moves.size == at) == is_run(old course, moves[..at])
    invariant if run.moves.size == at { run.moves == moves[..at] }

    if not run.swimmer.shape.allows(move) { return none }
    run.tick(move)
  }

  if run.is_finished() and run.ticks() == moves.size { run } else { none }
}

pub fn Race.ticks(self) -> Size { @moves.size }

pub fn Race.next_gate(self) -> Gate? { @course.gates.get(@gates_passed) }

// A course with no gates is never finished.
pub fn Race.is_finished(self) -> Bool { @gates_passed > 0 and @next_gate() is none }

// The clock has started, and there's a gate to go. So the Practice Pool is never under way.
pub fn Race.is_under_way(self) -> Bool { @ticks() > 0 and @next_gate() is not none }

pub fn Race.tick(edit self, move: Move) {
  require @swimmer.shape.allows(move)

  spec before = old self
  spec is_still = before.course.currents.is_empty()
  spec is_over = 0 < before.gates_passed and before.gates_passed == before.course.gates.size
  spec is_on_the_clock = not is_over and (before.moves.size > 0 or move is not :rest)

  // The clock counts every tick from the first stroke to the last gate, and no others.
  claim if is_on_the_clock { @moves == before.moves + [move] } else { identical(self, before) }
  claim identical(@course, before.course)

  // The next gate counts when it's crossed, and no other gate does.
  claim if is_on_the_clock {
    @gates_passed
      == before.gates_passed
        + if before.course.gates.get(before.gates_passed) is some(gate)
            and gate.is_crossed(before.swimmer.place, @swimmer.place) {
              1
            } else {
              0
            }
  }

  // In still honey, only the hinges move the swimmer.
  claim if is_still and is_on_the_clock { @swimmer == before.swimmer.flexed(move) }
  claim if is_still and move is :rest {
    @swimmer == before.swimmer and @gates_passed == before.gates_passed
  }

  if @is_finished() or (@moves.is_empty() and move is :rest) { return }
  from = @swimmer.place
  ahead = @next_gate()
  @swimmer = stepped(@swimmer, move, @course.currents) else panic("the hinges allow it")
  @moves.push(move)

  // This is the step that `swimmer_after` takes for the new move.
  proof one_more(before.course, before.moves, move, before.swimmer, @swimmer)
  if ahead is some(gate) and gate.is_crossed(from, @swimmer.place) { @gates_passed += 1 }
}

// Returns none if the hinges can't make the move. The result is optional so that a proof can call
// this on any moves.
fn stepped(swimmer: Swimmer, move: Move, currents: [Current]) -> Swimmer? {
  claim (result is not none) == swimmer.shape.allows(move)
  claim if result is some(next) { next == swimmer.flexed(move).drifted(currents) }

  if swimmer.shape.allows(move) { swimmer.flexed(move).drifted(currents) } else { none }
}

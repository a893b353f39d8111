import vectors { vec2 }
import ./course { courses }
import ./current { Current }
import ./hinges { opposite }
import ./notation { crosscurrents, moves_of }

const crawl = "aassddww"
const crawl_back = "ssaawwdd"

fn gate_at(x: F64) -> Gate { Gate.between((x, -1.0), (x, 1.0)) }

fn race_through(take gates: List<Gate>) -> Race { Race.new(Course { title: "Test", gates }) }

fn Race.swim(edit self, keys: Str) {
  for move in moves_of(keys) { @tick(move) }
}

test "the clock starts at the first stroke, and runs through pauses" {
  var race = race_through([gate_at(1.0)])
  race.swim("...")
  expect race.ticks() == 0
  race.swim("d..a.")
  expect race.ticks() == 20
}

test "the clock stops in the tick that crosses the last gate" {
  var race = race_through([gate_at(1.0), gate_at(2.0)])
  race.swim("dw" + crawl.repeat(10))
  expect race.is_finished() and race.gates_passed == 2
  expect race.swimmer.place.x > 2_000_000
  expect Swimmer {}.swum(race.moves[..race.ticks() - 1]).place.x <= 2_000_000
}

test "a gate that's crossed out of turn has to be crossed again" {
  var race = race_through([gate_at(2.0), gate_at(1.0)])
  race.swim("dw" + crawl.repeat(2))
  expect race.swimmer.place.x > 1_000_000 and race.gates_passed == 0
  race.swim(crawl.repeat(3))
  expect race.gates_passed == 1
  race.swim(crawl_back.repeat(5))
  expect race.is_finished()
}

test "after a missed gate, the later ones don't count" {
  var race = race_through([Gate.between((1.0, 1.0), (1.0, 2.0)), gate_at(2.0)])
  race.swim("dw" + crawl.repeat(10))
  expect race.swimmer.place.x > 2_000_000 and race.gates_passed == 0
}

test "crossing one gate back and forth counts once" {
  var race = race_through([gate_at(0.5), gate_at(5.0)])
  race.swim("dw" + (crawl.repeat(2) + crawl_back.repeat(2)).repeat(3))
  expect race.gates_passed == 1
}

test "a pool with no gates never ends" {
  var race = race_through([])
  race.swim("dw" + crawl)
  expect not race.is_finished() and race.ticks() == 40
}

test "a current waits for the first stroke, and can then carry the swimmer through a gate" {
  stream = Current.stream(vec2(0.0, 0.0), vec2(0.01, 0.0), 5.0)
  var race = Race.new(Course { title: "Test", gates: [gate_at(1.0)], currents: [stream] })
  race.swim(".".repeat(50))
  expect race.swimmer == Swimmer {}
  race.swim("da" + ".".repeat(50))
  expect race.is_finished() and 99 <= race.ticks() <= 102
}

test "a reversed stroke undoes itself, with other pauses on the way back" (
  tries: List<(Move, Bool)>,
) {
  var race = race_through([]), way_back = List<Move>()
  for (move, pauses_on_the_way_back) in tries {
    if not race.swimmer.shape.allows(move) { continue }
    race.tick(move)
    if move is not :rest { way_back.push(opposite(move)) }
    if pauses_on_the_way_back { way_back.push(:rest) }
  }

  for move in reverse way_back { race.tick(move) }
  expect race.swimmer == Swimmer {}
}

test "away from a course's currents, the swimmer stops with its hinges and can retrace its way" {
  var race = Race.new(crosscurrents)
  race.swim("dw" + crawl_back.repeat(3))
  stopped = race.swimmer
  race.swim(".".repeat(100))
  expect race.swimmer == stopped and stopped.place.x < -1_000_000
  race.swim(crawl.repeat(3) + "sa")
  expect race.swimmer == Swimmer {}
}

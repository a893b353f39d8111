import ./attempt { Attempt, press, wait }
import ./current { flow_at }
import ./hinges { Move, opposite }
import ./notation {
  crosscurrents, first_crawl, hairpin, loop_keys, moves_of, old_way_round, practice_pool,
  race_courses, raced, route_keys, sidestep, slalom, stirred_jar, ways_to_bend,
}
import ./swimmer { Swimmer }

test "the courses are in the order that the menu shows" {
  expect courses
    == [practice_pool, first_crawl, hairpin, sidestep, slalom, crosscurrents, stirred_jar]
}

test "only the first course is for practice, and no two have the same title" {
  expect courses[0].is_practice() and courses.count(course => course.is_practice()) == 1
  expect Set.of(courses.map(course => course.title)).size == courses.size
}

// The rest of this file is rule 7 in NOTES.md. Every course can be finished within its par, and
// none by drifting, even with one hinge flapping or steering.

const quarter_hour = 15 * 60 * 25

test "every course can be finished within its par" {
  course = each(race_courses)
  run = raced(course, route_keys(course))
  expect run.is_finished() and run.ticks() <= course.par
}

test "Stirred Jar ends at First Crawl's last gate, and not in the swirl's eye" {
  expect stirred_jar.gates.last() == first_crawl.gates.last()
  run = raced(stirred_jar, loop_keys(old_way_round) + ".".repeat(10))
  expect run.gates_passed == 3 and not run.is_finished() and run.ticks() == 592
}

test "no course is finished by ten minutes of drifting straight, or of two simple flaps" {
  course = each(courses)
  keys = each("da" + ".".repeat(3750), "ddaa".repeat(940), "dwsa".repeat(940))
  expect not raced(course, keys).is_finished()
}

test "no course is finished by ten minutes of flapping either hinge" {
  course = each(race_courses)
  flap = each("aadd", "ddaa", "ssww", "wwss")
  other_hinge = if flap.contains("a") {
    ["", "s", "ss", "w", "ww"]
  } else {
    ["", "a", "aa", "d", "dd"]
  }

  for held in other_hinge {
    expect not raced(course, held + flap.repeat(940)).is_finished()
  }
}

test "no course is finished by taking any shape and drifting for a quarter of an hour" {
  course = each(courses)
  for keys in ways_to_bend() + ["da", "ad", "ws", "sw"] {
    var attempt = Attempt.new(course, none)
    press(edit attempt, keys)
    wait(edit attempt, 4 * keys.size)

    // With no currents, it's proved that a rest of any length changes nothing.
    if not course.currents.is_empty() { wait(edit attempt, quarter_hour) }
    expect not attempt.race.is_finished()
  }
}

test "one key and a quarter of an hour doesn't finish Stirred Jar" {
  var attempt = Attempt.new(stirred_jar, none)
  press(edit attempt, "w")
  wait(edit attempt, 25_000)
  expect attempt.race.gates_passed == 3 and attempt.is_live() and attempt.race.ticks() == 25_000
}

test "the swirl doesn't carry home a swimmer that's only steered" {
  var steered = Attempt.new(stirred_jar, none)
  for (key, seconds) in [("a", 25), ("a", 90), ("d", 15 * 60)] {
    press(edit steered, key)
    wait(edit steered, 25 * seconds)
  }

  expect steered.race.gates_passed == 3 and not steered.race.is_finished()
}

test "the swirl doesn't carry home a swimmer that only flaps" {
  var flapping = Attempt.new(stirred_jar, none)
  press(edit flapping, "w" + "aadd".repeat(940))
  wait(edit flapping, 15_044)
  expect flapping.race.gates_passed == 3 and not flapping.race.is_finished()
}

// One hinge is set at the start. Each step works the other either way, and waits some seconds, and
// the steps are repeated for a quarter of an hour.
test "no course is finished by steering a drift with one hinge" (
  works_head: Bool,
  setting: u8,
  steps: [(Bool, u8); 4],
) {
  settings = if works_head { ["", "s", "ss", "w", "ww"] } else { ["", "a", "aa", "d", "dd"] }
  (one_way, other_way) = if works_head { ("a", "d") } else { ("s", "w") }
  for course in courses {
    var attempt = Attempt.new(course, none)
    press(edit attempt, settings[setting % settings.size])
    var waited = 0
    while waited < quarter_hour {
      for (goes_one_way, seconds) in steps {
        ticks = 4 + 25 * Int(seconds)
        press(edit attempt, if goes_one_way { one_way } else { other_way })
        wait(edit attempt, ticks)
        waited += ticks
      }
    }

    expect not attempt.race.is_finished()
  }
}

// The swimmer at each tick in still honey, as it bends in some way and then takes one hinge from
// end to end. A step back undoes a step forward, so more work on that hinge gets it nowhere new.
fn one_hinge_swings() -> List<List<Swimmer>> {
  var swings = List<List<Swimmer>>()
  for keys in ways_to_bend() + [""] {
    for one_way in [Move.left, :down] {
      var swimmer = Swimmer {}, swing: List<Swimmer> = [swimmer]
      for move in moves_of(keys) {
        swimmer = swimmer.flexed(move)
        swing.push(swimmer)
      }

      for move in [one_way, opposite(one_way)] {
        while swimmer.shape.allows(move) {
          swimmer = swimmer.flexed(move)
          swing.push(swimmer)
        }
      }

      swings.push(swing)
    }
  }

  swings
}

// In a swing, no part of the swimmer gets this far from anywhere that its center has been.
const swing_reach = 2.0

expect one_hinge_swings().all(swing => {
  points = swing.flat_map(swimmer => copy swimmer.spine()[..])
  swing.all(swimmer => points.all(point => (point - swimmer.place.point()).length() < swing_reach))
})

// Tries the honey every twentieth of a length, in a box that has `swing_reach` all round the gate.
fn is_out_of_reach(gate: Gate, currents: [Current]) -> Bool {
  low = gate.post.point().min(gate.other_post.point()) - swing_reach
  high = gate.post.point().max(gate.other_post.point()) + swing_reach
  var point = low
  while point.y <= high.y {
    if flow_at(currents, point).length() > 0.0 { return false }
    point = if point.x < high.x { point + vec2(0.05, 0.0) } else { vec2(low.x, point.y + 0.05) }
  }

  true
}

// Only a current can take such a swimmer beyond its swing. So this covers any steering, for any
// length of time.
test "one hinge can't reach a course's last gate, either from the start or from a current" {
  course = each(race_courses)
  last_gate = course.gates[course.gates.size - 1]
  swings = one_hinge_swings()
  for swing in swings {
    for at in 1..swing.size {
      expect not last_gate.is_crossed(swing[at - 1].place, swing[at].place)
    }
  }

  can_drift = swings.any(swing => swing.any(swimmer => swimmer.drifted(course.currents) != swimmer))
  expect not can_drift or is_out_of_reach(last_gate, course.currents)
}

import ./course { courses }
import ./notation { notches_of, practice_pool, raced, route_keys, stirred_jar, ways_to_bend }

const quarter_hour = 15 * 60 * 25

fn Attempt.press(edit self, keys: Str) {
  for notch in notches_of(keys) { @stroke.plan(notch) }
}

fn Attempt.wait(edit self, ticks: Int) {
  for _ in 0..ticks { @tick() }
}

test "no course is finished by taking any shape and drifting for a quarter of an hour" {
  course = each(courses)
  for keys in ways_to_bend() + ["da", "ad", "ws", "sw"] {
    var attempt = Attempt.new(course, none)
    attempt.press(keys)
    attempt.wait(4 * keys.size)

    // With no currents, it's proved that a rest of any length changes nothing.
    if not course.currents.is_empty() { attempt.wait(quarter_hour) }
    expect not attempt.race.is_finished()
  }
}

test "one key and a quarter of an hour doesn't finish Stirred Jar" {
  var attempt = Attempt.new(stirred_jar, none)
  attempt.press("w")
  attempt.wait(25_000)
  expect attempt.race.gates_passed == 3 and attempt.is_live() and attempt.race.ticks() == 25_000
}

test "the swirl doesn't carry home a swimmer that's only steered" {
  var steered = Attempt.new(stirred_jar, none)
  for (key, seconds) in [("a", 25), ("a", 90), ("d", 15 * 60)] {
    steered.press(key)
    steered.wait(25 * seconds)
  }

  expect steered.race.gates_passed == 3 and not steered.race.is_finished()
}

test "the swirl doesn't carry home a swimmer that only flaps" {
  var flapping = Attempt.new(stirred_jar, none)
  flapping.press("w" + "aadd".repeat(940))
  flapping.wait(15_044)
  expect flapping.race.gates_passed == 3 and not flapping.race.is_finished()
}

// One hinge is set at the start. Each step works the other either way, and waits some seconds, and
// the steps are repeated for a quarter of an hour.
test "no course is finished by steering a drift with one hinge" (
  works_head: Bool,
  setting: u8,
  steps: [(Bool, u8); 4],
) {
  settings = if works_head { ["", "s", "ss", "w", "ww"] } else { ["", "a", "aa", "d", "dd"] }
  (one_way, other_way) = if works_head { ("a", "d") } else { ("s", "w") }
  for course in courses {
    var attempt = Attempt.new(course, none)
    attempt.press(settings[setting % settings.size])
    var waited = 0
    while waited < quarter_hour {
      for (goes_one_way, seconds) in steps {
        ticks = 4 + 25 * Int(seconds)
        attempt.press(if goes_one_way { one_way } else { other_way })
        attempt.wait(ticks)
        waited += ticks
      }
    }

    expect not attempt.race.is_finished()
  }
}

test "a run with a quarter of an hour's rest in it still loads" {
  keys = route_keys(stirred_jar)
  away = keys.size - 20
  run = raced(stirred_jar, keys[..away] + ".".repeat(6000) + keys[away..])
  expect run.ticks() == 24_897 and Race.replayed(run.course, run.moves) == run
}

test "there's no limit on a rest, on any course, before or after the first stroke or in a pause" {
  course = each(courses)
  (keys, is_paused) = each(("", false), ("w", true), ("w", false))
  var attempt = Attempt.new(course, none)
  attempt.press(keys)
  attempt.wait(10)
  attempt.is_paused = is_paused
  attempt.wait(5000)
  attempt.is_paused = false
  expect attempt.is_live()
}

test "a loop that's typed ahead and then dropped isn't ticked off" {
  var attempt = Attempt.new(practice_pool, none)
  attempt.press("dwaassddw")
  attempt.wait(8)
  attempt.stroke.stop()
  attempt.wait(100)
  expect attempt.skills_found.is_empty()
}

test "a loop that's been swum is ticked off, though the next key was already typed" {
  var attempt = Attempt.new(practice_pool, none)
  attempt.press("ddwwaass" + "a")
  attempt.wait(32)
  expect attempt.skills_found.keys() == [:turn]
}

// Keys at random seldom make a skill, so these are typed whole.
table Phrase | keys: Str {
  crawl      | "dwaassddwa"
  turn       | "ddwwaass"
  slide      | "awdssdwa"
}

type Action = phrase(Phrase) | key(Move) | repeat | undo | stop | wait(u8)

// The patient player makes the same moves, but types each notch only as it begins.
test "the skills that are found depend on what's been swum, and not on what's been typed" (
  actions: List<Action>,
) {
  var hasty = Attempt.new(practice_pool, none), patient = Attempt.new(practice_pool, none)
  for action in actions.first_items(20) {
    match action {
      :phrase(phrase) => hasty.press(phrase.keys)
      :key(notch) => hasty.stroke.plan(notch)
      :repeat => hasty.stroke.repeat_loop()
      :undo => hasty.stroke.reverse_loop()
      :stop => hasty.stroke.stop()
      :wait(ticks) => for _ in 0..ticks {
        if patient.stroke.peek() is :rest { patient.stroke.plan(hasty.stroke.peek()) }
        hasty.tick()
        patient.tick()
        expect hasty.race.swimmer == patient.race.swimmer
        expect hasty.skills_found == patient.skills_found
      }
    }
  }
}

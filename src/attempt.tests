import ./course { courses }
import ./hinges { Move }
import ./notation { notches_of, practice_pool, raced, route_keys, stirred_jar }

pub fn press(edit attempt: Attempt, keys: Str) {
  for notch in notches_of(keys) { attempt.stroke.plan(notch) }
}

pub fn wait(edit attempt: Attempt, ticks: Int) {
  for _ in 0..ticks { attempt.tick() }
}

test "a run with a quarter of an hour's rest in it still loads" {
  keys = route_keys(stirred_jar)
  away = keys.size - 20
  run = raced(stirred_jar, keys[..away] + ".".repeat(6000) + keys[away..])
  expect run.ticks() == 24_897 and Race.replayed(run.course, run.moves) == run
}

test "there's no limit on a rest, on any course, before or after the first stroke or in a pause" {
  course = each(courses)
  (keys, is_paused) = each(("", false), ("w", true), ("w", false))
  var attempt = Attempt.new(course, none)
  press(edit attempt, keys)
  wait(edit attempt, 10)
  attempt.is_paused = is_paused
  wait(edit attempt, 5000)
  attempt.is_paused = false
  expect attempt.is_live()
}

test "a loop that's typed ahead and then dropped isn't ticked off" {
  var attempt = Attempt.new(practice_pool, none)
  press(edit attempt, "dwaassddw")
  wait(edit attempt, 8)
  attempt.stroke.stop()
  wait(edit attempt, 100)
  expect attempt.skills_found.is_empty()
}

test "a loop that's been swum is ticked off, though the next key was already typed" {
  var attempt = Attempt.new(practice_pool, none)
  press(edit attempt, "ddwwaass" + "a")
  wait(edit attempt, 32)
  expect attempt.skills_found.keys() == [:turn]
}

// Keys at random seldom make a skill, so these are typed whole.
table Phrase | keys: Str {
  crawl      | "dwaassddwa"
  turn       | "ddwwaass"
  slide      | "awdssdwa"
}

type Action = phrase(Phrase) | key(Move) | repeat | undo | stop | wait(u8)

// The patient player makes the same moves, but types each notch only as it begins.
test "the skills that are found depend on what's been swum, and not on what's been typed" (
  actions: List<Action>,
) {
  var hasty = Attempt.new(practice_pool, none), patient = Attempt.new(practice_pool, none)
  for action in actions.first_items(20) {
    match action {
      :phrase(phrase) => press(edit hasty, phrase.keys)
      :key(notch) => hasty.stroke.plan(notch)
      :repeat => hasty.stroke.repeat_loop()
      :undo => hasty.stroke.reverse_loop()
      :stop => hasty.stroke.stop()
      :wait(ticks) => for _ in 0..ticks {
        if patient.stroke.peek() is :rest { patient.stroke.plan(hasty.stroke.peek()) }
        hasty.tick()
        patient.tick()
        expect hasty.race.swimmer == patient.race.swimmer
        expect hasty.skills_found == patient.skills_found
      }
    }
  }
}

import ./course { Course }
import ./hinges { Move }
import ./notation {
  crosscurrents, first_crawl, first_crawl_keys, hairpin, hairpin_numbers, hairpin_numbers_typed,
  moves_of, notches_of, place_in_menu, practice_pool, race_courses, raced, route_keys, shape_after,
  sidestep, stirred_jar,
}
import ./player { Player, esc, esc_question, five_names, gate_help, how_to_keep }
import ./stroke { Stroke }
import ./swimmer { Swimmer }

test "the chart draws the stroke as it's made, and marks what's planned" {
  var player = Player.on_course(practice_pool)
  player.press("ddwwaa")
  player.wait(14)
  expect player.sees(["·   ·   ○   ○   ○", "·   ·   ·   ·   ·", "▲", "·   ·   ────────╯"])
  player.wait(100)
  expect player.sees(["·   ·   ●───────╮", "·   ·   ────────╯"])
}

test "the arrows do what the letters do" {
  var player = Player.on_course(practice_pool)
  player.press("\x1b[C\x1b[A\x1b[D\x1b[B")
  player.wait(16)
  expect player.race().moves.chunks(4).map(notch => notch[0]) == [:right, :up, :left, :down]
}

test "Space stops the stroke" {
  var player = Player.on_course(practice_pool)
  player.press("ddww")
  player.wait(1)
  player.press(" ")
  player.wait(20)
  expect player.race().swimmer.shape == hinges.Shape { head: 4 }
}

test "a loop moves the swimmer on the screen, and then it stays put" {
  var player = Player.on_course(practice_pool)
  start = player.pool()
  player.press("dwaassddwa")
  player.wait(40)
  end = player.pool()
  expect end != start
  player.wait(50)
  expect player.pool() == end
}

test "flapping is said to get nowhere, and the hint's loop is a crawl" {
  var player = Player.on_course(practice_pool)
  player.press("ddaa")
  player.wait(16)
  expect player.sees(["This loop: gets nowhere", "· Crawl", "try → ↑ ← ← ↓ ↓ → → ↑"])
  player.press("dwaassddw")
  expect player.sees(["· Crawl"])
  player.wait(36)
  expect player.sees(["This loop: 0.6", "✓ Crawl", "Now turn"])
}

test "Enter swims the loop again, and b undoes a lap" {
  var player = Player.on_course(practice_pool)
  player.press("ddwwaass")
  player.wait(32)
  after_one_lap = player.race().swimmer
  player.press("\r")
  player.wait(32)
  expect player.race().swimmer.heading == 2 * after_one_lap.heading
  player.press("b")
  player.wait(32)
  expect player.race().swimmer == after_one_lap
}

const lead_in = "d"
const crawl_lap = "waassddw"

// The swimmer after the lead-in and some laps of the crawl, which are backward if below zero.
fn after_laps(laps: Int) -> Swimmer {
  lap = if laps < 0 { "saawwdds" } else { crawl_lap }
  raced(practice_pool, lead_in + lap.repeat(laps.abs())).swimmer
}

test "each b undoes one more lap, with or without a pause between them" {
  var player = Player.on_course(practice_pool)
  for keys in [lead_in + crawl_lap, "\r", "\r"] {
    player.press(keys)
    _ = player.finish_stroke()
  }

  for laps, keys in ["b", each("b", "ppb"), each("b", "ppb")] {
    player.press(keys)
    expect player.sees(["This loop: 0.65 back, 0.02 to the left"])
    expect player.finish_stroke() == 32 and player.race().swimmer == after_laps(2 - laps)
  }
}

test "holding b plans two laps backward, and no more" {
  var player = Player.on_course(practice_pool)
  player.press(lead_in + crawl_lap)
  _ = player.finish_stroke()
  player.press("b".repeat(30))
  expect player.finish_stroke() == 64 and player.race().swimmer == after_laps(-1)
}

test "Enter between two b's makes the second a first one, which turns round again" {
  var player = Player.on_course(practice_pool)
  for (keys, laps) in [(lead_in + crawl_lap, 1), ("b", 0), ("\r", -1), ("b", 0)] {
    player.press(keys)
    _ = player.finish_stroke()
    expect player.race().swimmer == after_laps(laps)
  }
}

test "a first b is planned however much is waiting" {
  var player = Player.on_course(practice_pool)
  player.press(lead_in + crawl_lap + "b")
  expect player.finish_stroke() == 68 and player.race().swimmer == after_laps(0)
}

// A player who never presses b. In place of a first one it types the loop backward, and in place of
// any other it presses Enter.
type Typist { stroke: Stroke = Stroke.new(), last_live_key: Char? = none, is_paused: Bool = false }

fn Typist.press(edit self, keys: Str) {
  for key in keys.chars { @press_key(key) }
}

fn Typist.press_key(edit self, key: Char) {
  if key == 'p' { @is_paused = not @is_paused }
  if key == 'p' or @is_paused { return }
  match key {
    'b' if @last_live_key != 'b' => {
      for notch in hinges.retraced(@stroke.latest_loop() else []) { @stroke.plan(notch) }
    }
    'b' | '\r' => @stroke.repeat_loop()
    ' ' => @stroke.stop()
    else => @stroke.plan(notches_of("{key}")[0])
  }

  @last_live_key = key
}

fn Typist.wait(edit self, ticks: Int) {
  if @is_paused { return }
  for _ in 0..ticks { _ = @stroke.next_move() }
}

// The first loop ends in a corner of the chart, where d and w do nothing.
test "in any mix of keys, a first b reverses the loop, and one that follows it is like Enter" (
  steps: List<(u8, u8)>,
) {
  phrases = ["b", "bb", "db", "wb", "\rb", " b", "ppb", "pd\r pb", "pbp", "a", "s", "\r", " ", "p"]
  var player = Player.on_course(practice_pool), typist = Typist {}
  player.press("ddwwaassddww")
  typist.press("ddwwaassddww")
  for (choice, wait) in steps.first_items(8) {
    player.press(phrases[choice % phrases.size])
    typist.press(phrases[choice % phrases.size])
    expect player.plan() == typist.stroke.upcoming()
    player.fast_forward(wait)
    typist.wait(wait)
  }
}

test "the keys start empty, and then the menu and every course name those in use" {
  course = each(courses)
  var fresh = Player.on_course(course), player = Player.with_loops(course)
  expect fresh.sees([how_to_keep]) and fresh.game.kept.by_key.is_empty()
  expect player.sees([five_names, how_to_keep]) and not player.sees(["Crawl   6"])
  player.press(esc)
  expect player.sees(["RACING THROUGH HONEY", five_names])
}

test "k asks which key, and a number replaces what that key had, and says so" {
  var player = Player.with_loops()
  for (keys, name) in [("dwaassddwb", "Back"), ("da", "Other"), ("wwaassddddssaaww", "Slide R")] {
    player.press("r{keys}k")
    expect player.sees(["which key?"])
    player.press("6")
    expect player.sees(["{five_names}   6 {name}", "Kept the loop on key 6."])
    expect not player.sees([how_to_keep])
  }
}

test "with no loop or an empty key it says so, and k works in a pause" {
  var player = Player.with_loops(first_crawl)
  before = copy player.game.kept
  player.press("k1")
  expect player.sees(["There's no loop to keep.", how_to_keep])
  player.press("6")
  player.wait(5)
  expect player.sees(["Key 6 is empty.", " 0 ticks"]) and player.plan().is_empty()
  player.press("kd1")
  expect player.game.kept == before and not player.sees(["is empty"])
  player.press("p2")
  expect player.plan() == moves_of("d" + "waassddw")
  player.press("k6")
  expect player.sees(["6 Crawl", "Paused", " 0 ticks"])
}

test "any other key cancels the question, even one that has no job" {
  var player = Player.with_loops()
  player.press("dak")
  keys = each("7", "0", "x", "\t", "\x1b1", "\x1b[C", "p", "r", "g", " ")
  player.session.send_keys(keys, uses_alt: true)
  expect not player.sees(["which key?"])
  player.press("6")
  expect player.sees(["Key 6 is empty."])
}

test "the question waits while the clock runs, and a loop can be kept after the finish" {
  var player = Player.on_course(first_crawl)
  player.press(first_crawl_keys() + "k")
  player.wait(300)
  expect player.sees(["Finished", "300 ticks", "which key?"])
  player.press("1k2")
  planned = player.plan()
  player.press("1")
  expect player.sees(["1 Crawl   2 Crawl", "300 ticks"]) and player.plan() == planned
}

test "at 80 by 24, six of the longest names fit, and both charts are whole" {
  var player = Player {}
  player.game.restore_best(raced(first_crawl, first_crawl_keys()))
  player.press("s\rwwaassddddssaawwk1k2k3k4k5k6r")
  expect player.sees(["1 Slide R 2 Slide R 3 Slide R 4 Slide R 5 Slide R 6 Slide R", "Esc menu"])
  expect player.has_two_whole_charts()
}

test "reports leave both charts whole, and wait for a pause unless a kept loop can't be saved" {
  var player = Player {}
  player.game.restore_best(raced(first_crawl, first_crawl_keys()))
  others = race_courses.filter(course => course != first_crawl)
  for title in others.map(course => course.title) + [loops_title] {
    player.game.warnings[title] = "Trouble with {title}, {"and more ".repeat(12)}to the end"
  }

  player.press("s\r")
  expect not player.sees(["rouble"])
  player.press("p")
  expect player.sees(["Trouble with Your loops", "to the end", "Also in trouble: Hairpin"])
  expect player.has_two_whole_charts()
  player.press("pdak1r")
  expect player.sees(["Trouble with Your loops", "1 Other"]) and not player.sees(["Also"])
  expect player.has_two_whole_charts()
}

test "a number plans a lead-in and a lap, from where the plan ends" {
  (typed, key, planned) = each(
    ("", "1", "d" + "waassddw"),
    ("a", "1", "sddwwaas"),
    ("aaww", "1", "ds" + "ssddwwaa"),
    ("aaww", "2", "dd" + "ssddwwaa"),
    ("dw", "2", "s" + "dwwaassd"),
  )
  var player = Player.with_loops()
  player.press(typed + key)
  expect player.plan() == moves_of(typed + planned)
}

test "holding 1 finishes First Crawl in 300 ticks" {
  var player = Player.with_loops(first_crawl)
  for _ in 0..300 {
    player.press("1")
    player.wait(1)
  }

  expect player.sees(["Finished", "300 ticks"])
}

test "a race on the number keys has the very run that typing its notches has" {
  var player = Player.with_loops(hairpin)
  ticks_left = each(1..4)
  for key in hairpin_numbers.chars {
    player.press("{key}")
    while player.plan().size > ticks_left and player.game.is_swimming() { player.game.tick() }
  }

  typed = raced(hairpin, hairpin_numbers_typed)
  expect typed.ticks() == 470 and player.game.bests.on("Hairpin") == typed
}

test "a number's lap doesn't make a figure of eight with the lap before, though typing it does" {
  var player = Player.with_loops()
  player.press("2")
  _ = player.finish_stroke()
  after_first = player.race().swimmer
  player.press("4")
  expect player.sees(["This loop: 0.44 back, 0.14 to the right, turns 34° left"])
  for (key, planned) in [("\r", "ssaawwdd"), ("b", "aassddww"), ("b", "aassddww")] {
    _ = player.finish_stroke()
    player.press(key)
    expect player.plan() == moves_of(planned)
  }

  _ = player.finish_stroke()
  expect player.race().swimmer == after_first
  player.press("rddwwaassssaawwdd")
  expect player.sees(["turns 68° left"])
}

test "a number's lap is one loop though it crosses itself, for Enter, b and k" {
  var player = Player.with_loops()
  player.press("5")
  expect player.plan() == moves_of("dwasasdw")
  expect player.sees(["This loop: 0.44 ahead, 0.02 to the left"])
  for (key, planned) in [("\r", "dwasasdw"), ("b", "sawdwdsa"), ("k6r6", "sawdwdsa")] {
    _ = player.finish_stroke()
    player.press(key)
    expect player.plan() == moves_of(planned)
  }
}

test "the first two presses of a number in a row plan a lap each, and further ones wait" {
  (keys, planned, ticks) = each(
    ("1".repeat(30), "d waassddw waassddw", 68),
    ("2113", "ddwwaass d waassddw waassddw a aassddww", 136),
    ("21113", "ddwwaass d waassddw waassddw a aassddww", 136),
    ("11k6p2p1", "d waassddw waassddw", 68),
    ("1161", "d waassddw waassddw waassddw", 100),
    ("11\r1", "d waassddw waassddw waassddw", 100),
  )
  var player = Player.with_loops()
  player.press(keys)
  expect player.plan() == moves_of(planned.replace(" ", "")) and player.finish_stroke() == ticks
}

test "a number makes the next b a first one even if it's empty, and keeping a loop doesn't" {
  (between, planned) = each(("6", "ddwwaass"), ("k6", "wwddssaa"))
  var player = Player.with_loops()
  player.press("2b")
  _ = player.finish_stroke()
  player.press(between + "b")
  expect player.plan() == moves_of(planned)
}

test "Practice ticks off a number's lap as if it were typed, and Space drops it" {
  var player = Player.with_loops()
  player.press("21")
  player.wait(33)
  player.press(" ")
  player.wait(50)
  expect player.sees(["✓ Turn", "· Crawl"]) and player.race().swimmer.shape == shape_after("d")
}

// A slow model of the keys, which works a plan out afresh by typing all of its notches, and goes
// back to a gate by swimming the race again.
type Model {
  race: Race = Race.new(practice_pool),
  notches: List<Move> = [],
  steps_done: Int = 0,
  kept: Map<Char, (hinges.Shape, List<Move>)> = Map(),
  whole_lap: List<Move>? = none,
  live_keys: List<Char> = [],
  is_asking: Bool = false,
  is_paused: Bool = false,
  // While the race waits at a gate, this is how many notches it had got to.
  notches_at_gate: Size? = none,
}

fn Model.typed(self) -> Stroke {
  var stroke = Stroke.new()
  for notch in @notches { stroke.plan(notch) }
  stroke
}

fn Model.plan(self) -> List<Move> { copy @typed().upcoming()[@steps_done..] }

fn Model.latest_loop(self) -> List<Move>? { @whole_lap else @typed().latest_loop() }

fn Model.press(edit self, keys: Str) {
  for key in keys.chars { @press_key(key) }
}

fn Model.press_key(edit self, key: Char) {
  if replace(edit @is_asking, key == 'k') and key is '1'..='6' {
    if @latest_loop() is some(lap) { @kept[key] = (@typed().planned_shape, lap) }
    return
  }

  if key == 'g' { return @go_back() }
  if @race.is_finished() { return }
  if key == 'p' { @is_paused = not @is_paused }
  if key is 'p' | 'k' or @is_paused { return }
  match key {
    '1'..='6' => @press_number(key)
    'b' if @live_keys.last() != 'b' => if @latest_loop() is some(lap) {
      @notches.extend(hinges.retraced(lap))
      if @whole_lap is not none { @whole_lap = hinges.retraced(lap) }
    }
    'b' | '\r' => if @latest_loop() is some(lap) and @plan().size <= 4 * lap.size {
      @notches.extend(lap)
    }
    ' ' => while 4 * (@notches.size - 1) >= @steps_done {
      _ = @notches.pop()
      @whole_lap = none
    }
    else => if @typed().planned_shape.allows(notches_of("{key}")[0]) {
      @notches.extend(notches_of("{key}"))
      @whole_lap = none
    }
  }

  @live_keys.push(key)
  if @notches_at_gate != @notches.size { @notches_at_gate = none }
}

fn Model.tick(edit self) {
  if @is_paused or @race.is_finished() or @notches_at_gate is not none { return }
  move = @notches.get(@steps_done / 4) else :rest
  if move is not :rest { @steps_done += 1 }
  @race.tick(move)
}

fn Model.wait(edit self, ticks: Int) {
  for _ in 0..ticks { @tick() }
}

fn Model.go_back(edit self) {
  var again = Race.new(@race.course), at_gate = Race.new(@race.course)
  for move in @race.moves {
    if again.gates_passed > at_gate.gates_passed { at_gate = again }
    again.tick(move)
  }

  steps = at_gate.moves.filter(move => move is not :rest)
  notches = steps.chunks(4).map(notch => notch[0])
  self = Model {
    race: at_gate,
    notches,
    steps_done: steps.size,
    kept: @kept,
    notches_at_gate: if at_gate.gates_passed > 0 { notches.size } else { none },
  }
}

// Walks to each point of the loop in turn, and takes the first of the shortest ways.
fn Model.press_number(edit self, key: Char) {
  (start, notches) = @kept.get(key) else return
  if @live_keys.last_items(2) == [key, key] and @plan().size > 4 * notches.size { return }
  pen = @typed().planned_shape
  var point = start, best: (List<Move>, List<Move>)? = none
  for at, notch in notches {
    var way_in = List<Move>(), shape = pen
    while shape != point {
      step: Move = if shape.head < point.head {
        :right
      } else if shape.head > point.head {
        :left
      } else if shape.tail < point.tail {
        :up
      } else {
        :down
      }

      way_in.push(step)
      shape = hinges.after_notch(shape, step)
    }

    if best is none or (best is some((shortest, _)) and way_in.size < shortest.size) {
      best = (way_in, notches[at..] + notches[..at])
    }

    point = hinges.after_notch(point, notch)
  }

  (way_in, lap) = best else panic("a loop has points")
  @notches.extend(way_in + lap)
  @whole_lap = lap
}

test "any mix of keys plans what the model does, and has the same latest loop" (
  steps: [(u8, u8); 12],
) {
  phrases = ["1", "2", "3", "6", "11", "222", "k1", "k2", "k3", "k", "b", "bb", "\r", " ", "p"]
  strokes = ["d", "ww", "a", "ss", "p1p", "ssaawwdd"]
  var player = Player.on_course(practice_pool), model = Model {}
  opening = "asdwdwasak1dddwwaassk2"
  player.press(opening)
  model.press(opening)
  for (choice, wait) in steps {
    keys = (phrases[..] + strokes)[choice % (phrases.size + strokes.size)]
    player.press(keys)
    model.press(keys)
    expect player.plan() == model.plan()
    expect player.attempt().stroke.latest_loop() == model.latest_loop()
    player.fast_forward(wait)
    model.wait(wait)
  }
}

// The race begins along a known route, since keys at random seldom pass a gate.
test "any mix of keys with g has the model's race and plan, on courses with and without currents" (
  course_choice: u8,
  head_start: u16,
  steps: [(u8, u8); 10],
) {
  phrases = ["g", "g", "gg", "kg", "pg", "g ", "g6", "gd ", "g1", "g111", "gb", "g\r", "gk2", "gw"]
  others = ["1", "22", "b", "\r", " ", "p", "d", "ss", "1111", "ssaawwdd"]
  course = [first_crawl, hairpin, crosscurrents, stirred_jar][course_choice % 4]
  var player = Player.on_course(course), model = Model { race: Race.new(course) }
  opening = "dwaassddwk1gddwwaassk2g" + route_keys(course)
  player.press(opening)
  model.press(opening)
  player.fast_forward(100 + head_start % 500)
  model.wait(100 + head_start % 500)
  for (choice, wait) in steps {
    keys = (phrases[..] + others)[choice % (phrases.size + others.size)]
    player.press(keys)
    model.press(keys)
    expect player.plan() == model.plan()
    expect player.attempt().stroke.latest_loop() == model.latest_loop()
    expect player.sees(["Back at gate"]) == (model.notches_at_gate is not none)
    player.fast_forward(wait)
    model.wait(wait)
    expect player.race() == model.race
  }
}

test "the menu goes round the courses, and Esc comes back to it" {
  var player = Player {}
  expect player.sees(["▶ Practice Pool", "First Crawl    350"])
  player.press("w\r")
  expect player.sees(["Stirred Jar", "Gates 0/4", "0 ticks"])
  player.press(esc)
  expect player.sees(["RACING THROUGH HONEY", "▶ Stirred Jar"])
}

test "a pause stops the clock and the current, and takes no strokes" {
  var player = Player.on_course(stirred_jar)
  player.press("dw")
  player.wait(5)
  player.press("p")
  paused = player.race()
  player.press("aa")
  player.wait(50)
  expect player.sees(["Paused", "5 ticks"]) and player.race() == paused
  player.press("p")
  player.wait(50)
  expect player.race().ticks() == 55
    and player.race().swimmer.shape == hinges.Shape { head: 4, tail: 4 }
}

test "after a quarter of an hour's rest in currents, the clock still runs and the keys still work" {
  (course, gates) = each((crosscurrents, "Gates 0/3"), (stirred_jar, "Gates 3/4"))
  var player = Player.on_course(course)
  player.press("w")
  player.fast_forward(22_500)
  expect player.sees([gates, "22,500 ticks"])
  player.press("d")
  player.wait(10)
  expect player.sees([gates, "22,510 ticks"])
  expect player.race().swimmer.shape == hinges.Shape { head: 4, tail: 4 }
}

test "a race ends with its time, and r or n starts another" {
  var player = Player.on_course(first_crawl)
  player.wait(20)
  player.press("dw" + "aassddww".repeat(10))
  player.wait(340)
  player.press("\r")
  expect player.sees(["Gates 3/3", "Finished", "300 ticks (12.00 s)", "50 faster than par"])
  (key, title) = each(("r", "First Crawl"), ("n", "Hairpin"))
  player.press(key)
  expect player.sees([title, "Gates 0/", " 0 ticks"])
}

test "Stirred Jar is finished by riding the swirl and then breaking away" {
  var player = Player.on_course(stirred_jar)
  expect player.sees(["Ride the swirl once round, and then break away into still honey."])
  player.press(route_keys(stirred_jar))
  player.fast_forward(1000)
  expect player.sees(["Gates 4/4", "Par 1100", "897 ticks (35.88 s)", "203 faster than par"])
}

test "the best run returns as a ghost with its own chart, and waits for the first stroke" {
  var player = Player.on_course(first_crawl)
  player.press(first_crawl_keys())
  player.wait(300)
  expect player.sees(["New best!"]) and not player.sees(["Ghost"])
  player.press("r")
  player.wait(30)
  expect player.sees(["Ghost", "Best 300"]) and not player.sees(["────╯"])

  // The ghost went right and then up, while the player goes only left.
  player.press("a")
  player.wait(8)
  expect player.sees(["●────", "────╯"])
  player.press("d" + first_crawl_keys())
  player.wait(400)
  expect player.sees(["12 slower than your ghost"]) and not player.sees(["New best!"])
  player.press(esc)
  expect player.sees(["First Crawl    350   300"])
}

test "the results give the race's own time, and compare it with the ghost's whole run" {
  (flaps, time, verdict) = each(
    (0, "300 ticks (12.00 s)", "8 faster than your ghost"),
    (1, "308 ticks (12.32 s)", "Level with your ghost"),
    (100, "1100 ticks (44.00 s)", "792 slower than your ghost"),
  )
  var player = Player {}
  player.game.restore_best(raced(first_crawl, first_crawl_keys(pauses: 2)))
  player.press("s\r" + "ad".repeat(flaps) + first_crawl_keys())
  player.fast_forward(1200)
  expect player.sees([time, verdict]) and player.sees(["New best!"]) == (flaps == 0)
}

test "on every course, the pool and the chart show the best run as it was at the clock's tick" {
  course = each(race_courses)
  var player = Player {}
  for other in courses { player.game.restore_best(raced(other, route_keys(other))) }
  player.choose(course)
  player.wait(3)
  player.press("sw")
  keys = route_keys(course)
  for notches in [5, 10, 15] {
    player.wait(20)
    past = raced(course, keys[..notches])
    player.expect_ghost(past)
    player.press("p")
    player.wait(3)
    player.expect_ghost(past)
    player.press("p")
  }
}

test "g drops what came after the latest gate, and the race counts as if it were swum straight" {
  var player = Player.with_loops(first_crawl), straight = Player.with_loops(first_crawl)
  straight.crawl_until(200)
  straight.press(" ")
  player.crawl_until(210)
  player.press(" 22")
  _ = player.finish_stroke()
  player.press("g")
  expect player.sees(["Gates 2/3", "200 ticks", "Back at gate 2"]) and player.plan().is_empty()
  expect player.race() == straight.race() and player.picture() == straight.picture()

  player.press("1")
  expect player.plan() == moves_of("aassddww")
  player.crawl_until(300)
  straight.crawl_until(300)
  expect player.sees(["Finished", "300 ticks", "New best!"])
  expect player.game.bests.on("First Crawl") == straight.race()
}

test "after g, the clock waits through keys that plan nothing" {
  var player = Player.with_loops(first_crawl)
  player.crawl_until(250)
  before = copy player.game.kept
  player.press("g")
  expect player.game.kept == before
  for keys in ["", " ", "6", "p", "1p", "k3"] {
    player.press(keys)
    player.wait(125)
    expect player.sees(["200 ticks", "Back at gate 2"])
  }

  expect player.sees(["3 Crawl"])
  player.press("\r")
  expect player.plan() == moves_of("aassddww") and not player.sees(["Back at"])
  player.wait(5)
  expect player.sees(["205 ticks"])
}

test "g ends a pause, and the b after it is a first one" {
  var player = Player.with_loops(first_crawl)
  player.crawl_until(210)
  player.press("bpg")
  player.wait(10)
  expect player.sees(["200 ticks"]) and not player.sees(["Paused"])
  player.press("b")
  expect player.plan() == moves_of("ssaawwdd")
  player.wait(32)
  expect player.sees(["Gates 2/3", "232 ticks"])
}

test "each g goes back another gate, and then to a fresh start" {
  var player = Player.with_loops(first_crawl)
  player.crawl_until(250)
  for (gates, ticks) in [(2, 200), (1, 101), (0, 0)] {
    player.press("g")
    player.wait(10)
    expect player.sees(["Gates {gates}/3   {ticks} ticks"])
  }

  var fresh = Player.with_loops(first_crawl)
  fresh.wait(10)
  expect player.game == fresh.game
}

test "with no gate before this tick, g does just what r does" {
  (course, tick) =
    each((first_crawl, 0), (first_crawl, 100), (first_crawl, 101), (practice_pool, 250))
  var player = Player.with_loops(course), other = Player.with_loops(course)
  player.crawl_until(tick)
  other.crawl_until(tick)
  player.press("g")
  other.press("r")
  expect player.game == other.game and player.screen() == other.screen()
}

test "a notch that was under way at the gate waits too, and is finished before the next" {
  var player = Player.with_loops(first_crawl)
  player.crawl_until(150)
  player.press("g ")
  player.wait(10)
  expect player.race().ticks() == 101 and player.plan() == moves_of("w")[1..]
  player.crawl_until(300)
  expect player.game.bests.on("First Crawl") == raced(first_crawl, first_crawl_keys())
}

test "after g, a current waits, and then carries the swimmer as if it had never stopped" {
  var player = Player.with_loops(crosscurrents), straight = Player.with_loops(crosscurrents)
  straight.press("ddwwaassasddwwaassddwwaassddwwaa")
  straight.wait(96)
  player.press("2a11")
  player.wait(200)
  player.press("g")
  player.wait(50)
  expect player.sees(["Gates 1/3", "96 ticks"]) and player.race() == straight.race()
  player.press("1")
  expect player.plan() == moves_of("ssddwwaa")
  for _ in 0..50 {
    player.wait(1)
    straight.wait(1)
    expect player.race() == straight.race() and player.picture() == straight.picture()
  }
}

test "the ghost goes back with the clock, and g works after a finish that isn't a best" {
  var player = Player.with_loops(first_crawl)
  player.crawl_until(300)
  best = player.race()
  var past = Race.new(first_crawl)
  for move in best.moves[..225] { past.tick(move) }
  player.press("r1")
  player.wait(36 + 25)
  player.crawl_until(280)
  for _ in 0..2 {
    player.press("g")
    player.wait(10)
    expect player.sees(["Gates 2/3", "225 ticks"]) and not player.sees(["Finished"])
    expect player.attempt().ghost?.race == past
    player.expect_ghost(past)
    player.crawl_until(325)
    expect player.sees(["Finished", "325 ticks", "25 slower than your ghost"])
    expect player.game.bests.on("First Crawl") == best and not player.sees(["New best!"])
  }
}

test "g after a new best keeps it, and races against it" {
  (rest, verdict) = each((0, "Level with your ghost"), (4, "4 slower than your ghost"))
  var player = Player.with_loops(first_crawl)
  if each(true, false) {
    player.game.restore_best(raced(first_crawl, first_crawl_keys(pauses: 9)))
  }

  player.press("r")
  player.crawl_until(300)
  best = player.race()
  player.press("g1")
  expect player.sees(["200 ticks", "Best 300"]) and player.game.unsaved.has("First Crawl")
  player.wait(32 + rest)
  player.crawl_until(300 + rest)
  expect player.sees([verdict]) and not player.sees(["New best!"])
  expect player.game.bests.on("First Crawl") == best
}

test "the screen says what g does once a gate is passed, and so does the Finished box" {
  var player = Player.with_loops(first_crawl)
  player.crawl_until(100)
  expect not player.sees([gate_help])
  player.crawl_until(101)
  expect player.sees([gate_help]) and not player.sees(["Back at"])
  player.crawl_until(300)
  expect player.sees(["│  {gate_help}", "r retry  n next course  Esc menu"])
}

test "at 80 by 24, what's said about g takes nothing else off the screen" {
  (sixth, last_words) = each(("dwaassddwk6", "6 Crawl"), ("", how_to_keep))
  var player = Player.with_loops(hairpin)
  player.game.restore_best(raced(hairpin, route_keys(hairpin)))
  player.press(sixth + "r" + route_keys(hairpin))
  player.wait(150)
  keys = " ←→ head  ↑↓ tail  Enter repeat  b undo  Space stop  p pause  r retry  Esc menu"
  for (typed, news) in [("", "150 ticks"), ("k", "which key?"), ("g", "Back at gate 1")] {
    player.press(typed)
    expect player.sees([news, gate_help, five_names, last_words, keys, hairpin.advice])
    expect player.sees(["Hairpin   Gates 1/4", "Best 507   Par 650"]) and not player.sees(["…"])
    current = copy player.attempt()
    player.expect_chart(3, current.race, player.plan(), palette.player)
    player.expect_chart(
      13,
      current.ghost?.race else panic("it has a ghost"),
      [],
      palette.ghost_head,
    )
  }

  expect not player.sees(["which key?"])
}

test "there's room for g beside the longest title, an hour's times and a long description" {
  var player = Player {}
  slow = "da" + ".".repeat(25_000) + route_keys(crosscurrents)
  player.game.restore_best(raced(crosscurrents, slow))
  player.choose(crosscurrents)
  player.press("da")
  player.fast_forward(100_008)
  player.press(route_keys(crosscurrents))
  player.fast_forward(150)
  player.press("g")
  expect player.sees(["Crosscurrents   Gates 1/3   100,", "Back at gate 1", "Best 100", "Par 650"])
  expect not player.sees(["…"])
  player.press("sd" + "aassddww")
  expect player.sees(["0.44 ahead, 0.14 to the right, turns 34° right", gate_help])
}

test "Alt and a letter, or a broken arrow key, only pauses the race" {
  var player = Player.with_loops(first_crawl)
  player.crawl_until(150)
  planned = player.plan()
  for keys in ["{esc}d", esc, "[D", esc, "[D"] {
    player.press(keys)
    player.wait(3)
    expect player.sees(["Paused", "Gates 1/3   150 ticks"]) and player.plan() == planned
    expect player.sees([esc_question]) == (keys == esc)
  }

  player.press("p")
  player.crawl_until(300)
  expect player.game.bests.on("First Crawl") == raced(first_crawl, first_crawl_keys())
  player.press(esc)
  expect player.is_in_menu()
}

test "it takes two Escs to leave a race, and the first one asks" {
  var player = Player.with_loops(first_crawl)
  player.crawl_until(150)
  player.press(each("", "p", "k", "g") + esc)
  ticks = player.race().ticks()
  player.wait(125)
  expect player.sees([esc_question, "{ticks} ticks", gate_help, five_names, how_to_keep])
  expect not player.sees(["which key?"]) and not player.sees(["…"])
  player.press(esc)
  expect player.is_in_menu()
}

test "after Esc at a gate, p goes on waiting, g goes back another, and r starts afresh" {
  var player = Player.with_loops(first_crawl)
  player.crawl_until(250)
  for (keys, parts) in [
    ("g{esc}p", ["200 ticks", "Back at gate 2"]),
    ("{esc}g", ["101 ticks", "Back at gate 1"]),
    ("{esc}r", ["Gates 0/3", " 0 ticks"]),
  ] {
    player.press(keys)
    player.wait(10)
    expect player.sees(parts) and not player.sees(["Paused"]) and not player.sees(["Esc again"])
  }

  player.press(esc)
  expect player.is_in_menu()
}

test "one Esc leaves the Practice Pool, or a race whose clock hasn't started" {
  (course, keys) =
    each((practice_pool, "dwaassddw"), (first_crawl, ""), (first_crawl, "p"), (stirred_jar, "k"))
  var player = Player.on_course(course)
  player.press(keys)
  player.wait(40)
  player.press(esc)
  expect player.is_in_menu()
}

// The steady player presses no Esc, but makes sure that the race is paused where the other does.
test "in any mix of keys, Esc is a pause with p, unless it follows an Esc or no race is under way" (
  course_choice: u8,
  head_start: u16,
  steps: [(u8, u8); 10],
) {
  others = [
    "p", "p", "g", "r", "k", "1", "6", "b", "d", "\r", " ", "x", "\t", "\x1b[D", "\x1b[1;5C",
  ]
  course = courses[course_choice % courses.size]
  var player = Player.on_course(course), steady = Player.on_course(course), last_key = ""
  for opening in ["dwaassddwk1r", route_keys(course)] {
    player.press(opening)
    steady.press(opening)
  }

  player.fast_forward(head_start % 400)
  steady.fast_forward(head_start % 400)
  for (choice, wait) in steps {
    key = if choice % 3 == 0 { esc } else { others[choice / 3 % others.size] }
    player.press(key)
    is_under_way =
      course != practice_pool and steady.race().ticks() > 0 and not steady.race().is_finished()
    if key == esc and (last_key == esc or not is_under_way) {
      expect player.is_in_menu()
      return
    }

    // x has no job, but like any key it ends what k asks.
    steady.press(if key != esc { key } else if steady.game.is_swimming() { "p" } else { "x" })
    last_key = key
    player.wait(wait % 8)
    steady.wait(wait % 8)
    expect player.sees([esc_question]) == (key == esc)
    expect player.race() == steady.race() and player.plan() == steady.plan()
    if key != esc { expect player.game == steady.game }
  }
}

test "as gate 1 goes out of sight, the arrow to it takes its place" {
  (last_keys, has_arrow) = each(("", false), ("d", true), ("dd", true))
  var player = Player.on_course(first_crawl)
  player.press("dw" + "ssaawwdd".repeat(7) + "ssaaww" + last_keys)
  _ = player.finish_stroke()
  pool_rows = player.screen().lines()[2..20].join("\n")
  expect pool_rows.contains("→ gate") == has_arrow
  expect pool_rows.count("1") == if has_arrow { 0 } else { 2 }
}

test "with Caps Lock on, a race can be chosen, swum, paused, retried and left" {
  var player = Player {}
  player.press("S")
  expect player.sees(["▶ First Crawl"])
  player.press("\rDWAASSDDWK1")
  expect player.sees(["1 Crawl"]) and player.plan() == moves_of("dwaassddw")
  _ = player.finish_stroke()
  player.press("bB")
  expect player.plan() == moves_of("saawwdds".repeat(2))
  player.press("P")
  expect player.sees(["Paused"])
  player.press("R")
  player.crawl_until(300)
  player.press("G")
  expect player.sees(["Back at gate 2"])
  player.crawl_until(300)
  player.press("N")
  expect player.sees(["Hairpin   Gates 0/4"])
  player.press(esc + "W")
  expect player.sees(["▶ First Crawl"])
  player.press("Q")
  expect player.session.has_quit()
}

test "on every screen, every capital does just what its small letter does" {
  (opening, ticks, last_keys) = each(
    ("", 0, ""),
    ("\rdwaassddw", 10, ""),
    ("s\r", 0, ""),
    ("s\r{first_crawl_keys()}", 150, ""),
    ("s\r{first_crawl_keys()}", 150, "p"),
    ("s\r{first_crawl_keys()}", 150, "k"),
    ("s\r{first_crawl_keys()}", 150, "g"),
    ("s\r{first_crawl_keys()}", 150, "b"),
    ("s\r{first_crawl_keys()}", 150, esc),
    ("s\r{first_crawl_keys()}", 300, ""),
  )
  var before = Player {}
  before.press(opening)
  before.fast_forward(ticks)
  before.press(last_keys)
  for letter in "abcdefghijklmnopqrstuvwxyz".chars {
    var small = Player { game: before.game }, capital = Player { game: before.game }
    small.press("{letter}")
    capital.press("{letter.upper_ascii()}")
    expect capital.game == small.game and capital.session.has_quit() == small.session.has_quit()
  }
}

test "a loop at a threshold is named and ticked off by the figures on the screen" {
  (keys, figures, name, ticked) = each(
    ("assawddsdwaw", "0.07 ahead, 0.03 to the left, turns 15° left", "Turn L", "✓ Turn"),
    ("assdddwwaa", "0.20 ahead, 0.09 to the left, turns 10° right", "Crawl", "✓ Crawl"),
    ("saawwwddss", "0.20 back, 0.09 to the left, turns 10° left", "Back", ""),
    ("ddwaasssddwww", "0.20 ahead, 0.10 to the left, turns 10° left", "Crawl", "✓ Crawl"),
    ("awdssdwa", "to the left", "Slide L", "✓ Slide"),
    ("ddwwaass", "turns 34° left", "Turn L", "✓ Turn"),
    ("da", "gets nowhere", "Other", ""),
  )
  var player = Player.on_course(practice_pool)
  player.press(keys + "k1")
  _ = player.finish_stroke()
  expect player.sees([figures, "1 {name}", ticked])
  expect player.sees(["✓"]) == not ticked.is_empty()
}

// Finishes a course with no currents in this many ticks, by resting after the first notch.
fn finished_in(course: Course, keys: Str, ticks: Size) -> Race {
  moves = raced(course, keys).moves
  rest = List.filled(ticks - moves.size, Move.rest)
  Race.replayed(course, moves[..4] + rest + moves[4..]) else panic("those keys finish it")
}

test "the menu shows a very long best whole, and apart from the par" {
  best = each(100_120, 1_000_120)
  var player = Player {}
  player.game.restore_best(raced(first_crawl, first_crawl_keys()))
  player.game.restore_best(finished_in(sidestep, route_keys(sidestep), best))
  words = player.words()
  expect words.contains("First Crawl 350 300") and words.contains("Sidestep 380 {best}")
}

// The menu goes by a run's title, so First Crawl's gates can stand in for any course's.
test "on any row, a best of up to eight digits is whole, apart, and ends under the end of Best" {
  ticks = each(999, 1000, 99_999, 100_000, 9_999_999, 10_000_000)
  slow = if ticks < 1_000_000 { each(race_courses) } else { crosscurrents }
  var player = Player {}
  for course in race_courses {
    stand_in = Course { ..first_crawl, title: course.title }
    player.game.restore_best(
      finished_in(stand_in, first_crawl_keys(), if course == slow { ticks } else { 300 })
    )
  }

  lines = player.screen().replace("▶", ">").lines()
  heading = lines.find_where(line => line.contains("Best")) else panic("there's no heading")
  par_end = lines[heading].cut_text("Par").0.size + "Par".size
  best_end = lines[heading].cut_text("Best").0.size + "Best".size
  for course in race_courses {
    row = lines[heading + 1 + place_in_menu(course)].pad_end(80)
    expect row.first_bytes(par_end).ends_with(" {course.par}")
    expect row.first_bytes(best_end + 1).ends_with(" {if course == slow { ticks } else { 300 }} ")
  }
}

test "the loops that the hints describe find all three skills" {
  var player = Player.on_course(practice_pool)
  for keys in ["dwaassddwa", each("ddwwaass", "ssaawwdd"), each("aawwddssssddwwaa", "awdssdwa")] {
    player.press(keys)
    player.wait(4 * keys.size)
  }

  expect player.sees(["✓ Crawl", "✓ Turn", "✓ Slide", "You've found all three"])
}

test "no keys make the game forget a best that's waiting to be saved" (choices: List<u8>) {
  var player = Player.on_course(first_crawl)
  player.press(first_crawl_keys())
  player.fast_forward(300)
  _ = player.screen()
  for choice in choices.first_items(10) {
    events = player.session.active_events()
    player.session.send_event(events[choice % events.size])
    player.wait(1)
    expect player.game.unsaved.has("First Crawl")
  }
}

type Step = key(u8) | wait(u8) | resize(u8, u8)

test "any keys at any size leave the game running" (course_choice: u8, steps: List<Step>) {
  keys = "wasdwasd\r\rb prgn\x1bkk126"
  var player = Player.on_course(courses[course_choice % courses.size])
  for step in steps.first_items(30) {
    match step {
      :key(choice) => player.press("{Char(keys[choice % keys.size])}")
      :wait(ticks) => player.wait(ticks % 6)
      :resize(columns, rows) => player.session.resize((columns % 100, rows % 30))
    }
  }

  player.session.resize((80, 24))
  player.press(esc)
  if player.sees([esc_question]) { player.press(esc) }
  expect player.is_in_menu()
}

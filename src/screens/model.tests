// Any mix of keys, against a slow model.
import ../hinges { Move }
import ../notation {
  crosscurrents, first_crawl, hairpin, notches_of, practice_pool, route_keys, stirred_jar,
}
import ../player { Player }
import ../race { Race }
import ../stroke { Stroke }

// A slow model of the keys, which works a plan out afresh by typing all of its notches, and goes
// back to a gate by swimming the race again.
type Model {
  race: Race = Race.new(practice_pool),
  notches: List<Move> = [],
  steps_done: Int = 0,
  kept: Map<Char, (hinges.Shape, List<Move>)> = Map(),
  whole_lap: List<Move>? = none,
  live_keys: List<Char> = [],
  is_asking: Bool = false,
  is_paused: Bool = false,
  // While the race waits at a gate, this is how many notches it had got to.
  notches_at_gate: Size? = none,
}

fn Model.typed(self) -> Stroke {
  var stroke = Stroke.new()
  for notch in @notches { stroke.plan(notch) }
  stroke
}

fn Model.plan(self) -> List<Move> { copy @typed().upcoming()[@steps_done..] }

fn Model.latest_loop(self) -> List<Move>? { @whole_lap else @typed().latest_loop() }

fn Model.press(edit self, keys: Str) {
  for key in keys.chars { @press_key(key) }
}

fn Model.press_key(edit self, key: Char) {
  if replace(edit @is_asking, key == 'k') and key is '1'..='6' {
    if @latest_loop() is some(lap) { @kept[key] = (@typed().planned_shape, lap) }
    return
  }

  if key == 'g' { return @go_back() }
  if @race.is_finished() { return }
  if key == 'p' { @is_paused = not @is_paused }
  if key is 'p' | 'k' or @is_paused { return }
  match key {
    '1'..='6' => @press_number(key)
    'b' if @live_keys.last() != 'b' => if @latest_loop() is some(lap) {
      @notches.extend(hinges.retraced(lap))
      if @whole_lap is not none { @whole_lap = hinges.retraced(lap) }
    }
    'b' | '\r' => if @latest_loop() is some(lap) and @plan().size <= 4 * lap.size {
      @notches.extend(lap)
    }
    ' ' => while 4 * (@notches.size - 1) >= @steps_done {
      _ = @notches.pop()
      @whole_lap = none
    }
    else => if @typed().planned_shape.allows(notches_of("{key}")[0]) {
      @notches.extend(notches_of("{key}"))
      @whole_lap = none
    }
  }

  @live_keys.push(key)
  if @notches_at_gate != @notches.size { @notches_at_gate = none }
}

fn Model.tick(edit self) {
  if @is_paused or @race.is_finished() or @notches_at_gate is not none { return }
  move = @notches.get(@steps_done / 4) else :rest
  if move is not :rest { @steps_done += 1 }
  @race.tick(move)
}

fn Model.wait(edit self, ticks: Int) {
  for _ in 0..ticks { @tick() }
}

fn Model.go_back(edit self) {
  var again = Race.new(@race.course), at_gate = Race.new(@race.course)
  for move in @race.moves {
    if again.gates_passed > at_gate.gates_passed { at_gate = again }
    again.tick(move)
  }

  steps = at_gate.moves.filter(move => move is not :rest)
  notches = steps.chunks(4).map(notch => notch[0])
  self = Model {
    race: at_gate,
    notches,
    steps_done: steps.size,
    kept: @kept,
    notches_at_gate: if at_gate.gates_passed > 0 { notches.size } else { none },
  }
}

// Walks to each point of the loop in turn, and takes the first of the shortest ways.
fn Model.press_number(edit self, key: Char) {
  (start, notches) = @kept.get(key) else return
  if @live_keys.last_items(2) == [key, key] and @plan().size > 4 * notches.size { return }
  pen = @typed().planned_shape
  var point = start, best: (List<Move>, List<Move>)? = none
  for at, notch in notches {
    var way_in = List<Move>(), shape = pen
    while shape != point {
      step: Move = if shape.head < point.head {
        :right
      } else if shape.head > point.head {
        :left
      } else if shape.tail < point.tail {
        :up
      } else {
        :down
      }

      way_in.push(step)
      shape = hinges.after_notch(shape, step)
    }

    if best is none or (best is some((shortest, _)) and way_in.size < shortest.size) {
      best = (way_in, notches[at..] + notches[..at])
    }

    point = hinges.after_notch(point, notch)
  }

  (way_in, lap) = best else panic("a loop has points")
  @notches.extend(way_in + lap)
  @whole_lap = lap
}

test "any mix of keys plans what the model does, and has the same latest loop" (
  steps: [(u8, u8); 12],
) {
  phrases = ["1", "2", "3", "6", "11", "222", "k1", "k2", "k3", "k", "b", "bb", "\r", " ", "p"]
  strokes = ["d", "ww", "a", "ss", "p1p", "ssaawwdd"]
  var player = Player.on_course(practice_pool), model = Model {}
  opening = "asdwdwasak1dddwwaassk2"
  player.press(opening)
  model.press(opening)
  for (choice, wait) in steps {
    keys = (phrases[..] + strokes)[choice % (phrases.size + strokes.size)]
    player.press(keys)
    model.press(keys)
    expect player.plan() == model.plan()
    expect player.attempt().stroke.latest_loop() == model.latest_loop()
    player.fast_forward(wait)
    model.wait(wait)
  }
}

// The race begins along a known route, since keys at random seldom pass a gate.
test "any mix of keys with g has the model's race and plan, on courses with and without currents" (
  course_choice: u8,
  head_start: u16,
  steps: [(u8, u8); 10],
) {
  phrases = ["g", "g", "gg", "kg", "pg", "g ", "g6", "gd ", "g1", "g111", "gb", "g\r", "gk2", "gw"]
  others = ["1", "22", "b", "\r", " ", "p", "d", "ss", "1111", "ssaawwdd"]
  course = [first_crawl, hairpin, crosscurrents, stirred_jar][course_choice % 4]
  var player = Player.on_course(course), model = Model { race: Race.new(course) }
  opening = "dwaassddwk1gddwwaassk2g" + route_keys(course)
  player.press(opening)
  model.press(opening)
  player.fast_forward(100 + head_start % 500)
  model.wait(100 + head_start % 500)
  for (choice, wait) in steps {
    keys = (phrases[..] + others)[choice % (phrases.size + others.size)]
    player.press(keys)
    model.press(keys)
    expect player.plan() == model.plan()
    expect player.attempt().stroke.latest_loop() == model.latest_loop()
    expect player.sees(["Back at gate"]) == (model.notches_at_gate is not none)
    player.fast_forward(wait)
    model.wait(wait)
    expect player.race() == model.race
  }
}

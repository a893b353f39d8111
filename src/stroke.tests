import ./notation { loop_at, moves_of, notches_of, ways_to_bend }
import ./swimmer { Swimmer }

fn planned(notches: [Move]) -> Stroke {
  var stroke = Stroke.new()
  for notch in notches { stroke.plan(notch) }
  stroke
}

test "notches are swum in the order they were typed, and then the hinges rest" {
  var stroke = planned([:right, :up]), moves = List<Move>()
  for _ in 0..9 { moves.push(stroke.next_move()) }
  expect moves == [:right, :right, :right, :right, :up, :up, :up, :up, :rest]
}

test "a key that's held down goes as far as the hinge's limit" {
  expect planned(List.filled(30, Move.left)).upcoming() == List.filled(8, Move.left)
}

test "stopping finishes the notch that's under way, and drops the rest" {
  var stroke = planned([:right, :right, :up])
  _ = stroke.next_move()
  stroke.stop()
  expect stroke.upcoming() == [:right, :right, :right]
  expect stroke.planned_shape == Shape { head: 4 }
}

test "a loop is what's been drawn since the pen was last at the same point" {
  expect planned(notches_of("dwa")).latest_loop() is none
  expect planned(notches_of("dwaassddw")).latest_loop() == notches_of("waassddw")
  expect planned(notches_of("dwasdwas")).latest_loop() == notches_of("dwas")
  expect planned(notches_of("da")).latest_loop() == notches_of("da")
}

test "a figure of eight is one loop, even if it ends where it crosses itself" {
  expect planned(notches_of("sdwaawds")).latest_loop() == notches_of("sdwaawds")
  expect planned(notches_of("sdwaawdss")).latest_loop() == notches_of("dwaawdss")
}

test "two loops aren't an eight if they go the same way round, or overlap" {
  expect planned(notches_of("dwasasdw")).latest_loop() == notches_of("asdw")
  expect planned(notches_of("dwaswdsa")).latest_loop() == notches_of("wdsa")
}

test "a loop that has faded from the chart is forgotten" {
  expect planned(notches_of("d" + "da".repeat(11) + "a")).latest_loop()?.size == 24
  expect planned(notches_of("d" + "da".repeat(12) + "a")).latest_loop() is none
}

test "holding the repeat key plans only one lap ahead" {
  var stroke = planned(notches_of("dwas"))
  for _ in 0..30 { stroke.repeat_loop() }
  expect stroke.upcoming() == moves_of("dwasdwas")
}

test "a loop can be reversed" {
  var stroke = planned(notches_of("dwas"))
  stroke.reverse_loop()
  expect stroke.upcoming() == moves_of("dwaswdsa")
}

// Returns the moves that the hinges make before they stop.
fn Stroke.finish(edit self) -> List<Move> { List.filled_by(@steps_left(), _ => @next_move()) }

// Notches at random seldom make a figure of eight or a long loop, so one of these may follow them.
fn endings() -> Str {
  each("", "waassddw", "sdwaawds", "ssddwwaaaawwddss", "ddwwaaaassssddddwwaa")
}

type Laps = Int where 1 <= it <= 5

test "as many laps backward as forward end where the first lap began, whatever the loop" (
  notches: List<Move>,
  laps: Laps,
) {
  var stroke = planned(notches + notches_of(endings()))
  lap = stroke.latest_loop() else return
  var moves = stroke.finish()
  start = Swimmer {}.swum(moves[..moves.size - lap.size * steps_per_notch])
  for _ in 1..laps {
    stroke.repeat_loop()
    moves.append(stroke.finish())
  }

  for _ in 0..laps {
    stroke.reverse_loop()
    moves.append(stroke.finish())
  }

  expect Swimmer {}.swum(moves) == start
}

test "holding b from rest only ever goes backward, with at most two laps waiting" (
  notches: List<Move>,
  gaps: List<u8>,
) {
  var stroke = planned(notches + notches_of(endings()))
  lap = stroke.latest_loop() else return
  way_back = hinges.retraced(stroke.finish().last_items(lap.size * steps_per_notch))
  var swum = List<Move>()
  for ticks in gaps {
    stroke.reverse_loop()
    expect 0 < stroke.upcoming().size <= 2 * way_back.size
    for _ in 0..ticks % 40 { swum.push(stroke.next_move()) }
  }

  swum.retain(move => move is not :rest)
  swum.append(stroke.finish())
  expect swum.chunks(way_back.size).all(each_lap => each_lap == way_back)
}

// The loop that these notches end in, where they drew it.
fn drawn_loop(notches: [Move]) -> Loop? {
  stroke = planned(notches)
  Loop.of(stroke.planned_shape, try stroke.latest_loop()) else panic("any latest loop can be kept")
}

// Each notch, with the point that it starts from.
fn placed(start: Shape, notches: [Move]) -> List<(Shape, Move)> {
  var shape = start
  notches.map(notch => (replace(edit shape, after_notch(shape, notch)), notch))
}

test "from any shape, a number plans what could be typed, and ends in the whole loop, in its place" (
  notches: List<Move>,
) {
  kept = drawn_loop(notches + notches_of(endings())) else return
  drawn = placed(kept.start(), kept.notches)
  for keys in ways_to_bend() + [""] {
    var stroke = planned(notches_of(keys))
    stroke.swim_kept(1, kept)
    typed = planned(stroke.notches)
    expect stroke.upcoming() == typed.upcoming() and stroke.planned_shape == typed.planned_shape
    swum = placed(Shape {}, stroke.notches).last_items(drawn.size)
    expect List.filled_by(drawn.size, at => drawn[at..] + drawn[..at]).any(lap => lap == swum)
    expect stroke.latest_loop() == stroke.notches.last_items(drawn.size)
  }
}

test "holding a number from rest never leaves more than its lead-in and two laps waiting" (
  notches: List<Move>,
  bends: List<Move>,
  gaps: List<u8>,
) {
  kept = drawn_loop(notches + notches_of(endings())) else return
  var stroke = planned(bends)
  _ = stroke.finish()
  pen = stroke.planned_shape
  way_in = kept.points.map(point => (point.head - pen.head).abs() + (point.tail - pen.tail).abs())
  most = (way_in.min() else panic("a loop has points")) + 2 * kept.notches.size * steps_per_notch
  for ticks in gaps {
    stroke.swim_kept(1, kept)
    expect 0 < stroke.upcoming().size <= most
    for _ in 0..ticks % 40 { _ = stroke.next_move() }
  }
}

test "as many laps backward as a number swam forward end where the first lap began" (
  notches: List<Move>,
  bends: List<Move>,
  laps: Laps,
) {
  kept = drawn_loop(notches + notches_of(endings())) else return
  var stroke = planned(bends), moves = List<Move>()
  for _ in 0..laps {
    stroke.swim_kept(1, kept)
    moves.append(stroke.finish())
  }

  start = Swimmer {}.swum(moves[..moves.size - laps * kept.notches.size * steps_per_notch])
  for _ in 0..laps {
    stroke.reverse_loop()
    moves.append(stroke.finish())
  }

  expect Swimmer {}.swum(moves) == start
}

test "a number's lap is one loop until a hinge key or Space changes the plan" {
  var stroke = planned(notches_of("ddwwaass"))
  stroke.swim_kept(1, loop_at("", "ssaawwdd"))
  for _ in 0..each(61, 64) { _ = stroke.next_move() }
  stroke.stop()
  expect stroke.latest_loop() == notches_of("ssaawwdd")
  stroke.repeat_loop()
  stroke.stop()
  expect stroke.latest_loop() == notches_of("ddwwaassssaawwdd")

  // This loop starts at the head's limit, and passes its start halfway round.
  stroke.swim_kept(2, loop_at("dd", "wsws"))
  stroke.plan(:right)
  expect stroke.latest_loop() == notches_of("wsws")
  for notch in notches_of("ad") { stroke.plan(notch) }
  expect stroke.latest_loop() == notches_of("ad")
}

test "at a gate, a stroke keeps only the notch under way, and finishes it once another is planned" {
  var stroke = planned(notches_of("ddww"))
  for _ in 0..5 { _ = stroke.next_move() }
  stroke = stroke.waiting_at_gate()

  // None of these plans a notch, since there's no loop and the head will be at its limit.
  stroke.plan(:right)
  stroke.repeat_loop()
  stroke.reverse_loop()
  stroke.swim_kept(1, none)
  stroke.stop()
  expect stroke.is_waiting_at_gate and stroke.next_move() is :rest
  stroke.plan(:down)
  expect stroke.finish() == moves_of("ds")[1..]
}

test "at a gate, a stroke finds its loop from the line, and takes b or a number as a first press" {
  second_lobe = loop_at("", "ssaawwdd")
  var stroke = planned(notches_of("ddwwaass"))
  stroke.swim_kept(1, second_lobe)
  _ = stroke.finish()
  expect stroke.waiting_at_gate().latest_loop() == notches_of("ddwwaassssaawwdd")

  stroke.swim_kept(1, second_lobe)
  stroke = stroke.waiting_at_gate()
  for _ in 0..3 { stroke.swim_kept(1, second_lobe) }
  expect stroke.finish() == moves_of("ssaawwdd".repeat(2))

  stroke.reverse_loop()
  stroke = stroke.waiting_at_gate()
  stroke.reverse_loop()
  expect stroke.finish() == moves_of("aassddww")
}

type Action = plan(Move) | repeat | undo | stop | wait_at_gate | number(Bool) | tick

test "the hinges can always follow the plan, and end where it says" (actions: List<Action>) {
  var stroke = Stroke.new(), shape = Shape {}
  for action in actions {
    match action {
      :plan(notch) => stroke.plan(notch)
      :repeat => stroke.repeat_loop()
      :undo => stroke.reverse_loop()
      :stop => stroke.stop()
      :wait_at_gate => stroke = stroke.waiting_at_gate()
      :number(true) => stroke.swim_kept(1, loop_at("a", "sdwdwasa"))
      :number(false) => stroke.swim_kept(2, loop_at("", "ddwwaass"))
      :tick => shape = shape.after(stroke.next_move())
    }
  }

  for move in stroke.upcoming() { shape = shape.after(move) }
  expect shape == stroke.planned_shape
}

import ./notation { moves_of, notches_of }
import ./swimmer { Swimmer }

fn planned(notches: [Move]) -> Stroke {
  var stroke = Stroke.new()
  for notch in notches { stroke.plan(notch) }
  stroke
}

test "notches are swum in the order they were typed, and then the hinges rest" {
  var stroke = planned([:right, :up]), moves = List<Move>()
  for _ in 0..9 { moves.push(stroke.next_move()) }
  expect moves == [:right, :right, :right, :right, :up, :up, :up, :up, :rest]
}

test "a key that's held down goes as far as the hinge's limit" {
  expect planned(List.filled(30, Move.left)).upcoming() == List.filled(8, Move.left)
}

test "stopping finishes the notch that's under way, and drops the rest" {
  var stroke = planned([:right, :right, :up])
  _ = stroke.next_move()
  stroke.stop()
  expect stroke.upcoming() == [:right, :right, :right]
  expect stroke.planned_shape == Shape { head: 4 }
}

test "a loop is what's been drawn since the pen was last at the same point" {
  expect planned(notches_of("dwa")).latest_loop() is none
  expect planned(notches_of("dwaassddw")).latest_loop() == notches_of("waassddw")
  expect planned(notches_of("dwasdwas")).latest_loop() == notches_of("dwas")
  expect planned(notches_of("da")).latest_loop() == notches_of("da")
}

test "a figure of eight is one loop, even if it ends where it crosses itself" {
  expect planned(notches_of("sdwaawds")).latest_loop() == notches_of("sdwaawds")
  expect planned(notches_of("sdwaawdss")).latest_loop() == notches_of("dwaawdss")
}

test "two loops aren't an eight if they go the same way round, or overlap" {
  expect planned(notches_of("dwasasdw")).latest_loop() == notches_of("asdw")
  expect planned(notches_of("dwaswdsa")).latest_loop() == notches_of("wdsa")
}

test "a loop that has faded from the chart is forgotten" {
  expect planned(notches_of("d" + "da".repeat(11) + "a")).latest_loop()?.size == 24
  expect planned(notches_of("d" + "da".repeat(12) + "a")).latest_loop() is none
}

test "holding the repeat key plans only one lap ahead" {
  var stroke = planned(notches_of("dwas"))
  for _ in 0..30 { stroke.repeat_loop() }
  expect stroke.upcoming() == moves_of("dwasdwas")
}

test "a loop can be reversed" {
  var stroke = planned(notches_of("dwas"))
  stroke.reverse_loop()
  expect stroke.upcoming() == moves_of("dwaswdsa")
}

// Returns the moves that the hinges make before they stop.
fn Stroke.finish(edit self) -> List<Move> { List.filled_by(@steps_left(), _ => @next_move()) }

// Notches at random seldom make a figure of eight or a long loop, so one of these may follow them.
fn endings() -> Str {
  each("", "waassddw", "sdwaawds", "ssddwwaaaawwddss", "ddwwaaaassssddddwwaa")
}

type Laps = Int where 1 <= it <= 5

test "as many laps backward as forward end where the first lap began, whatever the loop" (
  notches: List<Move>,
  laps: Laps,
) {
  var stroke = planned(notches + notches_of(endings()))
  lap = stroke.latest_loop() else return
  var moves = stroke.finish()
  start = Swimmer {}.swum(moves[..moves.size - lap.size * steps_per_notch])
  for _ in 1..laps {
    stroke.repeat_loop()
    moves.append(stroke.finish())
  }

  for _ in 0..laps {
    stroke.reverse_loop()
    moves.append(stroke.finish())
  }

  expect Swimmer {}.swum(moves) == start
}

test "holding b from rest only ever goes backward, with at most two laps waiting" (
  notches: List<Move>,
  gaps: List<u8>,
) {
  var stroke = planned(notches + notches_of(endings()))
  lap = stroke.latest_loop() else return
  way_back = hinges.retraced(stroke.finish().last_items(lap.size * steps_per_notch))
  var swum = List<Move>()
  for ticks in gaps {
    stroke.reverse_loop()
    expect 0 < stroke.upcoming().size <= 2 * way_back.size
    for _ in 0..ticks % 40 { swum.push(stroke.next_move()) }
  }

  swum.retain(move => move is not :rest)
  swum.append(stroke.finish())
  expect swum.chunks(way_back.size).all(each_lap => each_lap == way_back)
}

type Action = plan(Move) | repeat | undo | stop | tick

test "the hinges can always follow the plan, and end where it says" (actions: List<Action>) {
  var stroke = Stroke.new(), shape = Shape {}
  for action in actions {
    match action {
      :plan(notch) => stroke.plan(notch)
      :repeat => stroke.repeat_loop()
      :undo => stroke.reverse_loop()
      :stop => stroke.stop()
      :tick => shape = shape.after(stroke.next_move())
    }
  }

  for move in stroke.upcoming() { shape = shape.after(move) }
  expect shape == stroke.planned_shape
}

fn planned(notches: [Move]) -> Stroke {
  var stroke = Stroke.new()
  for notch in notches { stroke.plan(notch) }
  stroke
}

test "notches are swum in the order they were typed, and then the hinges rest" {
  var stroke = planned([:right, :up]), moves = List<Move>()
  for _ in 0..9 { moves.push(stroke.next_move()) }
  expect moves == [:right, :right, :right, :right, :up, :up, :up, :up, :rest]
}

test "a key that's held down goes as far as the hinge's limit" {
  expect planned(List.filled(30, Move.left)).upcoming() == List.filled(8, Move.left)
}

test "stopping finishes the notch that's under way, and drops the rest" {
  var stroke = planned([:right, :right, :up])
  _ = stroke.next_move()
  stroke.stop()
  expect stroke.upcoming() == [:right, :right, :right]
  expect stroke.planned_shape == Shape { head: 4 }
}

type Action = plan(Move) | stop | tick

test "the hinges can always follow the plan, and end where it says" (actions: List<Action>) {
  var stroke = Stroke.new(), shape = Shape {}
  for action in actions {
    match action {
      :plan(notch) => stroke.plan(notch)
      :stop => stroke.stop()
      :tick => shape = shape.after(stroke.next_move())
    }
  }

  for move in stroke.upcoming() { shape = shape.after(move) }
  expect shape == stroke.planned_shape
}

// Turns keys into one move for each tick. A terminal doesn't say when a key is released, so each
// press plans one notch, and the hinges work through the plan at their own pace.
import ./hinges { Move, Shape, steps_per_notch }

pub type Stroke {
  // Every notch so far, both swum and planned.
  notches: List<Move> = [],
  steps_done: Size = 0,
  // Where the hinges will be at the end of the plan.
  planned_shape: Shape = Shape {},
}

pub fn Stroke.new() -> Stroke { Stroke {} }

// Does nothing if the hinge will already be at its limit, so a key can be held down.
pub fn Stroke.plan(edit self, notch: Move) {
  if notch is :rest or not @planned_shape.allows(notch) { return }
  @notches.push(notch)
  @planned_shape = after_notch(@planned_shape, notch)
}

// Drops the plan, apart from a notch that's under way, so the hinges always rest on a notch.
pub fn Stroke.stop(edit self) {
  begun = @steps_done.ceil_div(steps_per_notch)
  for notch in hinges.retraced(@notches.split_off(begun)) {
    @planned_shape = after_notch(@planned_shape, notch)
  }
}

pub fn Stroke.next_move(edit self) -> Move {
  if @steps_left() == 0 { return :rest }
  move = @notches[@steps_done / steps_per_notch]
  @steps_done += 1
  move
}

// The moves that `next_move` has yet to return.
pub fn Stroke.upcoming(self) -> List<Move> {
  List.filled_by(@steps_left(), ahead => @notches[(@steps_done + ahead) / steps_per_notch])
}

fn Stroke.steps_left(self) -> Size { @notches.size * steps_per_notch - @steps_done }

fn after_notch(shape: Shape, notch: Move) -> Shape {
  Shape {
    head: shape.head + notch.head * steps_per_notch,
    tail: shape.tail + notch.tail * steps_per_notch,
  }
}

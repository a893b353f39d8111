// Turns keys into one move for each tick. A terminal doesn't say when a key is released, so each
// press plans one notch, and the hinges work through the plan at their own pace.
import ./hinges { Move, Shape, after_notch, steps_per_notch }
import ./kept { Number }
import ./loops { Loop, closing_loop }

// `b` and the numbers do something else when they follow themselves.
type LastKey = undo | number(key: Number, presses: Size) | other

pub type Stroke {
  // Every notch so far, both swum and planned.
  notches: List<Move> = [],
  steps_done: Size = 0,
  // Where the hinges will be at the end of the plan.
  pub readonly planned_shape: Shape = Shape {},
  // Every key sets this, even if it plans nothing.
  last_key: LastKey = :other,
  // While the plan ends in a lap of a kept loop, this many notches are one loop, whatever they
  // draw.
  kept_lap_size: Size? = none,
  // While this is true, the hinges stay where they are, even partway through a notch.
  pub readonly is_waiting_at_gate: Bool = false,
}
  // No key starts the wait at a gate. It ends when a notch is planned, and at no other time.
  claim every method {
    @is_waiting_at_gate == (old @is_waiting_at_gate and @notches.size <= old @notches.size)
  }

pub fn Stroke.new() -> Stroke { Stroke {} }

// Does nothing if the hinge will already be at its limit, so a key can be held down.
pub fn Stroke.plan(edit self, notch: Move) {
  @last_key = :other
  if notch is :rest or not @planned_shape.allows(notch) { return }
  @extend([notch])
  @kept_lap_size = none
}

// The loop that ends where the plan does, which may not have been swum yet.
pub fn Stroke.latest_loop(self) -> List<Move>? {
  if @kept_lap_size is some(size) { copy @notches.last_items(size) } else { closing_loop(@notches) }
}

// The loop that the hinges have just got to the end of, whatever is planned after it.
pub fn Stroke.swum_loop(self) -> List<Move>? {
  if @steps_done % steps_per_notch != 0 { return none }
  closing_loop(@notches[..@steps_done / steps_per_notch])
}

// Plans another lap of the latest loop, unless more than a lap is waiting already. So holding the
// key down keeps the swimmer going, without piling up laps.
pub fn Stroke.repeat_loop(edit self) {
  @last_key = :other
  lap = @latest_loop() else return
  if not @is_more_waiting_than(lap) { @extend(lap) }
}

// Plans the latest loop the other way round, which undoes a lap of it. That backward lap is then
// the latest loop, so to undo another is to repeat it.
pub fn Stroke.reverse_loop(edit self) {
  if @last_key is :undo {
    @repeat_loop()
  } else if @latest_loop() is some(lap) {
    @extend(hinges.retraced(lap))
  }

  @last_key = :undo
}

// Plans a lap of the loop that's kept on a number key, with a lead-in if the pen will be off it.
// From the third press in a row, it holds back as `repeat_loop` does.
pub fn Stroke.swim_kept(edit self, key: Number, kept: read Loop?) {
  spec before = old self
  spec is_third = before.last_key is :number(last, earlier) and last == key and earlier >= 2

  // It plans nothing, or else a lead-in and then every notch of the loop, from its nearest point.
  claim if kept is some(lap)
      and not (is_third and before.steps_left() > lap.notches.size * steps_per_notch) {
    at = lap.nearest(before.planned_shape)
    whole = lap.notches[at..] + lap.notches[..at]
    @notches == before.notches + loops.lead_in(before.planned_shape, lap.points[at]) + whole
      and @latest_loop() == whole
  } else {
    identical(self, Stroke { ..before, last_key: @last_key })
  }

  presses = if @last_key is :number(last, earlier) and last == key { earlier + 1 } else { 1 }
  @last_key = :number(key, presses)
  lap = kept else return
  if presses > 2 and @is_more_waiting_than(lap.notches) { return }
  entry = lap.nearest(@planned_shape)
  @extend(loops.lead_in(@planned_shape, lap.points[entry]))
  @extend(lap.lap_from(entry))
  @kept_lap_size = lap.notches.size
}

// Drops the plan, apart from a notch that's under way, so the hinges always rest on a notch.
pub fn Stroke.stop(edit self) {
  @last_key = :other
  begun = @steps_done.ceil_div(steps_per_notch)
  if begun < @notches.size { @kept_lap_size = none }
  for notch in hinges.retraced(@notches.split_off(begun)) {
    @planned_shape = after_notch(@planned_shape, notch)
  }
}

// The stroke as if it had been typed by hand up to the notch that's under way, where it waits
// until a key plans another.
pub fn Stroke.waiting_at_gate(take self) -> Stroke {
  @stop()
  Stroke { ..self, kept_lap_size: none, is_waiting_at_gate: true }
}

// The move that `next_move` will return.
pub fn Stroke.peek(self) -> Move {
  if @is_waiting_at_gate or @steps_left() == 0 {
    :rest
  } else {
    @notches[@steps_done / steps_per_notch]
  }
}

pub fn Stroke.next_move(edit self) -> Move {
  claim result == (old self).peek()

  move = @peek()
  if not @is_waiting_at_gate and @steps_left() > 0 { @steps_done += 1 }
  move
}

// The moves that `next_move` has yet to return.
pub fn Stroke.upcoming(self) -> List<Move> {
  List.filled_by(@steps_left(), ahead => @notches[(@steps_done + ahead) / steps_per_notch])
}

fn Stroke.steps_left(self) -> Size { @notches.size * steps_per_notch - @steps_done }

fn Stroke.is_more_waiting_than(self, lap: [Move]) -> Bool {
  @steps_left() > lap.size * steps_per_notch
}

fn Stroke.extend(edit self, notches: [Move]) {
  if not notches.is_empty() { @is_waiting_at_gate = false }
  @notches.extend(notches)
  for notch in notches { @planned_shape = after_notch(@planned_shape, notch) }
}

// Turns keys into one move for each tick. A terminal doesn't say when a key is released, so each
// press plans one notch, and the hinges work through the plan at their own pace.
import ./hinges { Move, Shape, after_notch, steps_per_notch }

// The chart shows this many notches, and a loop is one that's still on the chart.
pub const remembered_notches = 24

pub type Stroke {
  // Every notch so far, both swum and planned.
  notches: List<Move> = [],
  steps_done: Size = 0,
  // Where the hinges will be at the end of the plan.
  pub readonly planned_shape: Shape = Shape {},
  // Whether the latest key was the one that reverses a loop. Any other clears this, even if it
  // plans nothing.
  is_undoing: Bool = false,
}

pub fn Stroke.new() -> Stroke { Stroke {} }

// Does nothing if the hinge will already be at its limit, so a key can be held down.
pub fn Stroke.plan(edit self, notch: Move) {
  @is_undoing = false
  if notch is :rest or not @planned_shape.allows(notch) { return }
  @notches.push(notch)
  @planned_shape = after_notch(@planned_shape, notch)
}

// The loop that ends where the plan does, which may not have been swum yet.
pub fn Stroke.latest_loop(self) -> List<Move>? { closing_loop(@notches) }

// The loop that the hinges have just got to the end of, whatever is planned after it.
pub fn Stroke.swum_loop(self) -> List<Move>? {
  if @steps_done % steps_per_notch != 0 { return none }
  closing_loop(@notches[..@steps_done / steps_per_notch])
}

// Plans another lap of the latest loop, unless more than a lap is waiting already. So holding the
// key down keeps the swimmer going, without piling up laps.
pub fn Stroke.repeat_loop(edit self) {
  @is_undoing = false
  lap = @latest_loop() else return
  if @steps_left() > lap.size * steps_per_notch { return }
  for notch in lap { @plan(notch) }
}

// Plans the latest loop the other way round, which undoes a lap of it. That backward lap is then
// the latest loop, so to undo another is to repeat it.
pub fn Stroke.reverse_loop(edit self) {
  if @is_undoing {
    @repeat_loop()
  } else if @latest_loop() is some(lap) {
    for notch in hinges.retraced(lap) { @plan(notch) }
  }

  @is_undoing = true
}

// Drops the plan, apart from a notch that's under way, so the hinges always rest on a notch.
pub fn Stroke.stop(edit self) {
  @is_undoing = false
  begun = @steps_done.ceil_div(steps_per_notch)
  for notch in hinges.retraced(@notches.split_off(begun)) {
    @planned_shape = after_notch(@planned_shape, notch)
  }
}

// The move that `next_move` will return.
pub fn Stroke.peek(self) -> Move {
  if @steps_left() == 0 { :rest } else { @notches[@steps_done / steps_per_notch] }
}

pub fn Stroke.next_move(edit self) -> Move {
  claim result == (old self).peek()

  move = @peek()
  if @steps_left() > 0 { @steps_done += 1 }
  move
}

// The moves that `next_move` has yet to return.
pub fn Stroke.upcoming(self) -> List<Move> {
  List.filled_by(@steps_left(), ahead => @notches[(@steps_done + ahead) / steps_per_notch])
}

fn Stroke.steps_left(self) -> Size { @notches.size * steps_per_notch - @steps_done }

// The notches since the pen was last at the point where these ones end. If those are the second
// lobe of a figure of eight that crosses itself there, it's both lobes.
fn closing_loop(notches: [Move]) -> List<Move>? {
  recent = notches.last_items(remembered_notches)
  start = try loop_start(recent)
  if loop_start(recent[..start]) is some(earlier)
      and make_an_eight(recent[earlier..start], recent[start..]) {
    return copy recent[earlier..]
  }

  copy recent[start..]
}

// Where the shortest closed loop at the end of these notches begins.
fn loop_start(notches: [Move]) -> Size? {
  var across = 0, up = 0
  for at, notch in reverse notches {
    across += notch.head
    up += notch.tail
    if across == 0 and up == 0 { return at }
  }

  none
}

// Two loops from one point make an eight if they go opposite ways round, and meet nowhere else.
fn make_an_eight(first: [Move], second: [Move]) -> Bool {
  area(first) * area(second) < 0
    and Set.of(points(first)).intersection(Set.of(points(second))).size == 1
}

// Above zero if the loop goes counterclockwise.
fn area(lap: [Move]) -> Int {
  var total = 0
  for at, (across, _) in points(lap) { total += across * lap[at].tail }
  total
}

// Where the pen is after each notch, counted from where it began.
fn points(lap: [Move]) -> List<(Int, Int)> {
  var across = 0, up = 0
  lap.map(notch => {
    across += notch.head
    up += notch.tail
    (across, up)
  })
}

// What one lap of a loop does in still honey, and which kind of stroke that makes it.
import ./hinges { Move, Shape, steps_per_notch }
import ./swimmer { Swimmer }

// `ahead` and `left` are in lengths, and `turn` is in degrees to the left.
pub data Effect { ahead: F64, left: F64, turn: F64 }

pub table Skill | title: Str | hint: Str {
  crawl         | "Crawl"    | "Draw a loop around the middle of the chart: try → ↑ ← ← ↓ ↓ → → ↑"
  turn          | "Turn"     | "Now turn: loop in the top right or bottom left, where the swimmer curls up."
  slide         | "Slide"    | "Now slide: draw a figure of eight from the top left to the bottom right."
}

// The swimmer begins the lap in this shape.
pub fn Effect.of(shape: Shape, notches: [Move]) -> Effect {
  start = Swimmer.lying_along_x(shape)
  end = start.swum(notches.flat_map(notch => List.filled(steps_per_notch, notch)))
  shift = end.place.point()
  Effect { ahead: shift.x, left: shift.y, turn: (end.angle() - start.angle()).to_degrees() }
}

// A loop counts as a skill if it does a fair amount of one thing. A turn always crawls a little
// too.
pub fn Effect.skill(self) -> Skill? {
  if @turn.abs() >= 15.0 { return :turn }
  if @ahead >= 0.2 and @left.abs() <= @ahead / 2.0 { return :crawl }
  if @left.abs() >= 0.03 and @ahead.abs() <= @left.abs() / 2.0 { return :slide }
  none
}

// What a kept loop is called on the screen.
pub fn Effect.name(self) -> Str {
  match @skill() {
    some(:crawl) => "Crawl"
    some(:turn) => if @turn > 0.0 { "Turn L" } else { "Turn R" }
    some(:slide) => if @left > 0.0 { "Slide L" } else { "Slide R" }
    none => if (Effect { ..self, ahead: -@ahead }).skill() == :crawl { "Back" } else { "Other" }
  }
}

// Leaves out whatever rounds to nothing.
pub fn Effect.describe(self) -> Text {
  var parts = List<Text>()
  if @ahead.abs() >= 0.005 {
    parts.push("{@ahead.abs().to_fixed(2)} {if @ahead > 0.0 { "ahead" } else { "back" }}")
  }

  if @left.abs() >= 0.005 { parts.push("{@left.abs().to_fixed(2)} to the {side(@left)}") }
  if @turn.abs() > 0.5 { parts.push("turns {@turn.abs().to_fixed(0)}° {side(@turn)}") }
  if parts.is_empty() { "gets nowhere" } else { parts.join(", ") }
}

fn side(leftward: F64) -> Str {
  if leftward > 0.0 { "left" } else { "right" }
}

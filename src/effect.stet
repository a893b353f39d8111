// What one lap of a loop does in still honey, and which kind of stroke that makes it.
import ./hinges { Move, Shape, steps_per_notch }
import ./swimmer { Swimmer }

// These are the figures that the player reads, so nothing finer can decide a name or a skill.
// `ahead` and `left` are in hundredths of a length, and `turn` is in degrees to the left.
pub data Effect { ahead: Int, left: Int, turn: Int }

pub table Skill | title: Str | hint: Str {
  crawl         | "Crawl"    | "Draw a loop around the middle of the chart: try → ↑ ← ← ↓ ↓ → → ↑"
  turn          | "Turn"     | "Now turn: loop in the top right or bottom left, where the swimmer curls up."
  slide         | "Slide"    | "Now slide: draw a figure of eight from the top left to the bottom right."
}

// The swimmer begins the lap in this shape.
pub fn Effect.of(shape: Shape, notches: [Move]) -> Effect {
  start = Swimmer.lying_along_x(shape)
  end = start.swum(notches.flat_map(notch => List.filled(steps_per_notch, notch)))
  shift = end.place.point()
  Effect.rounded(shift.x, shift.y, (end.angle() - start.angle()).to_degrees())
}

// `ahead` and `left` are in lengths here.
fn Effect.rounded(ahead: F64, left: F64, turn: F64) -> Effect {
  Effect { ahead: digits_of(ahead, 2), left: digits_of(left, 2), turn: digits_of(turn, 0) }
}

// 0.196 to two places gives 20. This goes by the text, since multiplying can tip a near tie.
fn digits_of(amount: F64, places: Int) -> Int {
  amount.to_fixed(places).replace(".", "").to_int() else panic("lengths and angles are finite")
}

// A loop counts as a skill if it does a fair amount of one thing. A turn always crawls a little
// too.
pub fn Effect.skill(self) -> Skill? {
  if @turn.abs() >= 15 { return :turn }
  if @ahead >= 20 and 2 * @left.abs() <= @ahead { return :crawl }
  if @left.abs() >= 3 and 2 * @ahead.abs() <= @left.abs() { return :slide }
  none
}

// What a kept loop is called on the screen.
pub fn Effect.name(self) -> Str {
  match @skill() {
    some(:crawl) => "Crawl"
    some(:turn) => if @turn > 0 { "Turn L" } else { "Turn R" }
    some(:slide) => if @left > 0 { "Slide L" } else { "Slide R" }
    none => if (Effect { ..self, ahead: -@ahead }).skill() == :crawl { "Back" } else { "Other" }
  }
}

// Leaves out whatever rounds to nothing.
pub fn Effect.describe(self) -> Text {
  var parts = List<Text>()
  if @ahead != 0 {
    parts.push("{in_lengths(@ahead)} {if @ahead > 0 { "ahead" } else { "back" }}")
  }

  if @left != 0 { parts.push("{in_lengths(@left)} to the {side(@left)}") }
  if @turn != 0 { parts.push("turns {@turn.abs()}° {side(@turn)}") }
  if parts.is_empty() { "gets nowhere" } else { parts.join(", ") }
}

fn in_lengths(hundredths: Int) -> Text {
  "{hundredths.abs() / 100}.{(hundredths.abs() % 100).zero_pad(2)}"
}

fn side(leftward: Int) -> Str {
  if leftward > 0 { "left" } else { "right" }
}

// The hinge keys, Space, Enter and b, and the chart that shows them.
import ../hinges
import ../notation { notches_of, practice_pool, raced }
import ../player { Player }
import ../stroke { Stroke }
import ../swimmer { Swimmer }

test "the chart draws the stroke as it's made, and marks what's planned" {
  var player = Player.on_course(practice_pool)
  player.press("ddwwaa")
  player.wait(14)
  expect player.sees(["·   ·   ○   ○   ○", "·   ·   ·   ·   ·", "▲", "·   ·   ────────╯"])
  player.wait(100)
  expect player.sees(["·   ·   ●───────╮", "·   ·   ────────╯"])
}

test "the arrows do what the letters do" {
  var player = Player.on_course(practice_pool)
  player.press("\x1b[C\x1b[A\x1b[D\x1b[B")
  player.wait(16)
  expect player.race().moves.chunks(4).map(notch => notch[0]) == [:right, :up, :left, :down]
}

test "Space stops the stroke" {
  var player = Player.on_course(practice_pool)
  player.press("ddww")
  player.wait(1)
  player.press(" ")
  player.wait(20)
  expect player.race().swimmer.shape == hinges.Shape { head: 4 }
}

test "a loop moves the swimmer on the screen, and then it stays put" {
  var player = Player.on_course(practice_pool)
  start = player.pool()
  player.press("dwaassddwa")
  player.wait(40)
  end = player.pool()
  expect end != start
  player.wait(50)
  expect player.pool() == end
}

test "Enter swims the loop again, and b undoes a lap" {
  var player = Player.on_course(practice_pool)
  player.press("ddwwaass")
  player.wait(32)
  after_one_lap = player.race().swimmer
  player.press("\r")
  player.wait(32)
  expect player.race().swimmer.heading == 2 * after_one_lap.heading
  player.press("b")
  player.wait(32)
  expect player.race().swimmer == after_one_lap
}

const lead_in = "d"
const crawl_lap = "waassddw"

// The swimmer after the lead-in and some laps of the crawl, which are backward if below zero.
fn after_laps(laps: Int) -> Swimmer {
  lap = if laps < 0 { "saawwdds" } else { crawl_lap }
  raced(practice_pool, lead_in + lap.repeat(laps.abs())).swimmer
}

test "each b undoes one more lap, with or without a pause between them" {
  var player = Player.on_course(practice_pool)
  for keys in [lead_in + crawl_lap, "\r", "\r"] {
    player.press(keys)
    _ = player.finish_stroke()
  }

  for laps, keys in ["b", each("b", "ppb"), each("b", "ppb")] {
    player.press(keys)
    expect player.sees(["This loop: 0.65 back, 0.02 to the left"])
    expect player.finish_stroke() == 32 and player.race().swimmer == after_laps(2 - laps)
  }
}

test "holding b plans two laps backward, and no more" {
  var player = Player.on_course(practice_pool)
  player.press(lead_in + crawl_lap)
  _ = player.finish_stroke()
  player.press("b".repeat(30))
  expect player.finish_stroke() == 64 and player.race().swimmer == after_laps(-1)
}

test "Enter between two b's makes the second a first one, which turns round again" {
  var player = Player.on_course(practice_pool)
  for (keys, laps) in [(lead_in + crawl_lap, 1), ("b", 0), ("\r", -1), ("b", 0)] {
    player.press(keys)
    _ = player.finish_stroke()
    expect player.race().swimmer == after_laps(laps)
  }
}

test "a first b is planned however much is waiting" {
  var player = Player.on_course(practice_pool)
  player.press(lead_in + crawl_lap + "b")
  expect player.finish_stroke() == 68 and player.race().swimmer == after_laps(0)
}

// A player who never presses b. In place of a first one it types the loop backward, and in place of
// any other it presses Enter.
type Typist { stroke: Stroke = Stroke.new(), last_live_key: Char? = none, is_paused: Bool = false }

fn Typist.press(edit self, keys: Str) {
  for key in keys.chars { @press_key(key) }
}

fn Typist.press_key(edit self, key: Char) {
  if key == 'p' { @is_paused = not @is_paused }
  if key == 'p' or @is_paused { return }
  match key {
    'b' if @last_live_key != 'b' => {
      for notch in hinges.retraced(@stroke.latest_loop() else []) { @stroke.plan(notch) }
    }
    'b' | '\r' => @stroke.repeat_loop()
    ' ' => @stroke.stop()
    else => @stroke.plan(notches_of("{key}")[0])
  }

  @last_live_key = key
}

fn Typist.wait(edit self, ticks: Int) {
  if @is_paused { return }
  for _ in 0..ticks { _ = @stroke.next_move() }
}

// The first loop ends in a corner of the chart, where d and w do nothing.
test "in any mix of keys, a first b reverses the loop, and one that follows it is like Enter" (
  steps: List<(u8, u8)>,
) {
  phrases = ["b", "bb", "db", "wb", "\rb", " b", "ppb", "pd\r pb", "pbp", "a", "s", "\r", " ", "p"]
  var player = Player.on_course(practice_pool), typist = Typist {}
  player.press("ddwwaassddww")
  typist.press("ddwwaassddww")
  for (choice, wait) in steps.first_items(8) {
    player.press(phrases[choice % phrases.size])
    typist.press(phrases[choice % phrases.size])
    expect player.plan() == typist.stroke.upcoming()
    player.fast_forward(wait)
    typist.wait(wait)
  }
}

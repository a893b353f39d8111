// A Session runs the view with no terminal.

type Player { game: App = App {}, session: ui.Session = ui.Session.new((80, 24)) }

fn Player.screen(edit self) -> Text {
  @session.render((edit provider) => with ui.View = edit provider { show(edit @game) }).text()
}

fn Player.press(edit self, keys: Str) {
  @session.send_keys(keys)
  _ = @screen()
}

fn Player.wait(edit self, ticks: Int) {
  for _ in 0..ticks {
    @session.advance(tick_length)
    _ = @screen()
  }
}

fn Player.sees(edit self, parts: [Str]) -> Bool {
  screen = @screen()
  parts.all(part => screen.contains(part))
}

// Returns the left of the screen, where there's only the pool.
fn Player.pool(edit self) -> List<List<Char>> {
  @screen().lines()[2..20].map(line => copy line.char_list().first_items(50))
}

test "the chart draws the stroke as it's made, and marks what's planned" {
  var player = Player {}
  player.press("ddwwaa")
  player.wait(14)
  expect player.sees(["·   ·   ○   ○   ○", "·   ·   ·   ·   ·", "▲", "·   ·   ────────╯"])
  player.wait(100)
  expect player.sees(["·   ·   ●───────╮", "·   ·   ────────╯"])
}

test "the arrows do what the letters do" {
  var player = Player {}
  player.press("\x1b[C\x1b[A\x1b[D\x1b[B")
  player.wait(16)
  expect player.game.moves.chunks(4).map(notch => notch[0]) == [:right, :up, :left, :down]
}

test "Space stops the stroke" {
  var player = Player {}
  player.press("ddww")
  player.wait(1)
  player.press(" ")
  player.wait(20)
  expect player.game.swimmer.shape == hinges.Shape { head: 4 }
}

test "a loop moves the swimmer on the screen, and then it stays put" {
  var player = Player {}
  start = player.pool()
  player.press("dwaassddwa")
  player.wait(40)
  end = player.pool()
  expect end != start
  player.wait(50)
  expect player.pool() == end
}

test "flapping is said to get nowhere, and the hint's loop is a crawl" {
  var player = Player {}
  player.press("ddaa")
  player.wait(16)
  expect player.sees(["This loop: gets nowhere", "· Crawl", "try → ↑ ← ← ↓ ↓ → → ↑"])
  player.press("dwaassddw")
  expect player.sees(["· Crawl"])
  player.wait(36)
  expect player.sees(["This loop: 0.6", "✓ Crawl", "Now turn"])
}

test "Enter swims the loop again, and b undoes a lap" {
  var player = Player {}
  player.press("ddwwaass")
  player.wait(32)
  after_one_lap = player.game.swimmer
  player.press("\r")
  player.wait(32)
  expect player.game.swimmer.heading == 2 * after_one_lap.heading
  player.press("b")
  player.wait(32)
  expect player.game.swimmer == after_one_lap
}

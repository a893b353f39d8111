// Lets tests play the game at 80 by 24, and read its screen. A Session runs the view with no
// terminal.
import extra/term_ui as ui
import extra/tui { Color, Frame, Run }
import ./app { App }
import ./attempt { Attempt, tick_length }
import ./chart
import ./course { Course }
import ./hinges { Move }
import ./inks { cells_in }
import ./notation { five_loops_kept, place_in_menu, practice_pool }
import ./palette { on_panel }
import ./pool
import ./race { Race }
import ./view

pub const esc = "\x1b"

// Words on the screen that several subjects' tests look for.
pub const five_names = "1 Crawl   2 Turn L  3 Turn R  4 Turn L  5 Crawl"
pub const how_to_keep = "k, then 1 to 6, keeps a loop"
pub const gate_help = "g retry from gate"
pub const esc_question = "Paused. Esc again leaves, and p carries on."

// A new player is in the menu.
pub type Player { pub game: App = App.new(), pub session: ui.Session = ui.Session.new((80, 24)) }

pub fn Player.on_course(course: Course) -> Player {
  var player = Player {}
  player.choose(course)
  player
}

// Keeps the five loops in the Practice Pool, and then starts this course.
pub fn Player.with_loops(course: Course = practice_pool) -> Player {
  var player = Player.on_course(practice_pool)
  player.press(five_loops_kept + esc)
  player.choose(course)
  player
}

// Keys and time

// As in the game, Esc and the key after it are two keys.
pub fn Player.press(edit self, keys: Str) {
  @session.send_keys(keys, uses_alt: false)
  _ = @screen()
}

pub fn Player.paste(edit self, text: Str) {
  @session.send_event(:paste(text))
  _ = @screen()
}

// Starts a course, from the top of the menu.
pub fn Player.choose(edit self, course: Course) { @press("s".repeat(place_in_menu(course)) + "\r") }

// Lets the screen's own timer tick the game, and draws every tick.
pub fn Player.wait(edit self, ticks: Int) {
  for _ in 0..ticks {
    @session.advance(tick_length)
    _ = @screen()
  }
}

// Ticks the game without drawing it, which is much quicker than `wait`.
pub fn Player.fast_forward(edit self, ticks: Int) {
  for _ in 0..ticks { @game.tick() }
}

// Returns how many ticks it took for the hinges to stop.
pub fn Player.finish_stroke(edit self) -> Int {
  var ticks = 0
  while @game.attempt is some(current) and current.stroke.peek() is not :rest {
    @game.tick()
    ticks += 1
  }

  ticks
}

// Holds 1 until the clock gets to this tick.
pub fn Player.crawl_until(edit self, tick: Size) {
  for _ in @race().ticks()..tick {
    @press("1")
    @game.tick()
  }

  expect @race().ticks() == tick
}

// The game's state

pub fn Player.attempt(self) -> read Attempt {
  @game.attempt else panic("the player is in the menu")
}

pub fn Player.race(self) -> Race { @attempt().race }

// The moves that the hinges have yet to make.
pub fn Player.plan(self) -> List<Move> { @attempt().stroke.upcoming() }

// The screen

fn Player.frame(edit self) -> Frame {
  @session.render((edit provider) => with ui.View = edit provider { view.show(edit @game) })
}

pub fn Player.screen(edit self) -> Text { @frame().text() }

// The words on the screen, with one space between them, so that it doesn't matter where lines wrap.
pub fn Player.words(edit self) -> Text { @screen().words().list().join(" ") }

pub fn Player.sees(edit self, parts: [Str]) -> Bool {
  screen = @screen()
  parts.all(part => screen.contains(part))
}

pub fn Player.is_in_menu(edit self) -> Bool { @sees(["RACING THROUGH HONEY"]) }

// Returns the left of the screen, where there's only the pool.
pub fn Player.pool(edit self) -> List<List<Char>> {
  @screen().lines()[2..20].map(line => copy line.char_list().first_items(50))
}

// The pool and the charts, in their colors.
pub fn Player.picture(edit self) -> List<List<Run>> { copy @frame().runs()[2..20] }

// A chart that's at rest in the middle has five rows of five marks.
pub fn Player.has_two_whole_charts(edit self) -> Bool {
  screen = @screen()
  screen.count("·   ·   ·   ·   ·") == 8 and screen.count("·   ·   ●   ·   ·") == 2
}

// Expects the whole chart of this run, from the row `top` down.
pub fn Player.expect_chart(edit self, top: Size, run: Race, upcoming: [Move], ink: Color) {
  var paper = Frame.new((chart.columns, chart.rows))
  chart.draw(edit paper, run.swimmer.shape, run.moves, upcoming, ink)
  lines = @screen().lines().map(line => line.pad_end(80).char_list())
  for row, drawn in paper.text().lines() {
    expect lines[top + row][62..79] == drawn.pad_end(chart.columns).char_list()
  }
}

// Expects the pool and the lower chart to show a ghost that's in the same state as `past`.
pub fn Player.expect_ghost(edit self, past: Race) {
  var water = Frame.new((61, 18)), paper = Frame.new((chart.columns, chart.rows))
  pool.draw(edit water, @race(), [], past.swimmer)
  chart.draw(edit paper, past.swimmer.shape, past.moves, [], palette.ghost_head)
  var expected = Frame.new((80, 24))
  expected.put_frame(0, 2, water)
  expected.put_frame(62, 13, paper)
  expected.put(68, 12, "Ghost", on_panel(palette.ghost_head))

  inks = [palette.ghost, palette.ghost_head]
  expect cells_in(@frame(), inks).filter(((_, row, _)) => row >= 2) == cells_in(expected, inks)
  expect not cells_in(water, inks).is_empty()
}

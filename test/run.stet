// Plays the built program, PROGRAM, on a terminal of its own, and checks what it draws.
import exec
import io
import net
import settings
import tasks
import extra/tui

const sidestep_file: Path = "data/racing-through-honey/sidestep.json"
const sidestep_keys = "ssaawwddddwwaassddwwaassaassddwwddwwaass"

// Plays the program's output on `screen`, which is a terminal emulator, until that shows `text`.
fn wait_for(terminal: net.Conn, edit screen: tui.Pane, text: Str) {
  deadline = Clock.monotonic() + 50s
  while not screen.frame(0).text().contains(text) {
    output = tasks.limit_waits(10s, () => terminal.next()) catch _ { none }
    if output is some(bytes) and Clock.monotonic() < deadline {
      _ = screen.push(bytes)
    } else {
      panic("it didn't show {text}, but {screen.frame(0).text()}")
    }
  }
}

// Starts the game, types each group of keys and waits for the text beside it, and then quits.
fn play(steps: [(Str, Str)]) {
  program = settings.program("PROGRAM") else panic("PROGRAM isn't set")
  options = exec.Start {
    input: :terminal,
    output: :terminal,
    rows: 24,
    columns: 80,
    settings: [exec.EnvVar { name: "XDG_DATA_HOME", value: "data" }],
    input_permit: exec.any_input(),
  }

  :started(child) = exec.start(program, options) else panic("it didn't start")
  terminal = Exec.stream(child, :input) else panic("it has no terminal")
  var screen = tui.Pane.new(80, 24, 0)
  wait_for(terminal, edit screen, "RACING THROUGH HONEY")
  for (keys, text) in steps {
    terminal.add(keys.bytes)
    wait_for(terminal, edit screen, text)
  }

  terminal.add("q".bytes)

  // Read to the end, since it can't end while the terminal's buffer is full.
  while tasks.limit_waits(10s, () => terminal.next()) is not none {}
  if not exec.wait_for_end(child) is :exited(0) { panic("it didn't end cleanly") }
}

// Makes this saved run Sidestep's best, with a rest after its first move.
fn save_with_rest(saved: Str, ticks: Size) {
  (first_move, some(others)) = saved.cut(',') else panic("the run has several moves")
  io.save(sidestep_file, "{first_move},{`"rest",`.repeat(ticks)}{others}")
}

fn main() {
  // A race is finished, and its ghost is there when the game is started again.
  play([("sss\r{sidestep_keys}", "New best!")])
  play([("sss\r", "Ghost"), ("da", "gets nowhere")])

  // Six of the longest loops are kept, and are there when the game is started again.
  longest = "d" + "ws".repeat(11) + "a"
  play([("\r{longest}k1k2k3k4k5k6", "6 Other"), ("rssaawwddddwwaassk1", "1 Turn L")])
  play([("", "1 Turn L  2 Other"), ("s\r2", "gets nowhere"), ("rdwaassddwk1r1", "1 Crawl")])

  // The menu has room for a best of eight digits.
  saved = io.read_text(sidestep_file)
  save_with_rest(saved, 10_000_000)
  play([("", "Sidestep       380 10000120")])

  // The saved run with a million ticks of rest in it, which is eleven hours, still loads.
  save_with_rest(saved, 1_000_000)
  play([("sss\r", "Best 1000"), ("da", "gets nowhere")])

  // With Caps Lock on, Alt and a letter only pauses a race, and it takes two Escs to leave.
  play([
    ("SSS\r{sidestep_keys.upper_ascii()}", "Gates 1/3"),
    ("\x1bD", "Press p to carry on"),
    ("\x1b", "Esc again leaves"),
    ("\x1b", "RACING THROUGH HONEY"),
  ])

  // Against the long ghost, g goes back to a gate while swimming, and again after a new best.
  play([
    ("sss\r{sidestep_keys}", "Gates 2/3"),
    ("g", "Back at gate"),
    ("r{sidestep_keys}", "New best!"),
    ("g", "Back at gate 2"),
  ])
}

// honey
//
// Racing Through Honey: a game about swimming where nothing coasts.
import cli
import io
import screen_io { ScreenIo }
import system
import terminal
import extra/term_ui as ui
import ./app { App }
import ./attempt
import ./kept { Kept }
import ./keyboard
import ./saves
import ./storage
import ./view

// The screens can't start, tick or rewind a race behind the app's back, which would get round its
// claims.
claim never uses attempt.Attempt.new except [App.start]
claim never uses attempt.Attempt.tick except [App.tick]
claim never uses attempt.Attempt.back_at_gate except [App.retry_from_gate]

// Nor can they keep a loop without its being saved.
claim never uses Kept.keep except [App.keep_loop]

// Nor can they ask for a letter without its capital.
claim never uses ui.is_pressed except [keyboard.is_pressed]

// Races a jointed swimmer through honey.
data Options is cli.Cli {}

// How long the program has to finish after a signal such as SIGTERM.
const time_to_stop = 5s

// Without Alt, a key that's pressed just after Esc isn't lost.
const screen_options = ui.Options { uses_mouse: false, uses_alt: false }

// Takes over the terminal, runs the view until it ends, and then puts the terminal back.
fn run_on_screen(folder: Path, edit app: App) -> ui.Ending {
  // Starting afresh would forget the bests.
  claim never uses App.new

  (ending, received) = terminal.full_screen(time_to_stop, screen => with ScreenIo = screen.io() {
    ui.run(edit app, screen_options, (edit draft, edit provider) => with ui.View = edit provider {
      view.show(edit draft)
      storage.save_when_due(folder, edit draft)
    })
  })

  // If a signal stopped the program, it exits by that signal once main has returned.
  if received is some(signal) { Signals.exit_with_signal(signal) }
  ending
}

fn main() -> u8 {
  _ = cli.read<Options>("honey") catch e { return cli.report(e) }
  folder =
    saves.folder() else return io.report(2, "honey: set HOME or XDG_DATA_HOME, for the best runs")
  var app = App.new()
  storage.load_all(folder, edit app)
  ending = run_on_screen(folder, edit app) catch e {
    return io.report(1, "honey: can't use the terminal: {e}")
  }

  storage.save_all(folder, edit app)
  if not app.unsaved.is_empty() {
    for file in app.unsaved.files() {
      Log.line("honey: {system.unquoted_line(app.warnings[file])}")
    }

    return 1
  }

  match ending {
    :quit => 0
    :interrupted => 130  // as a shell reports Ctrl-C
  }
}

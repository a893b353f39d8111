// honey
//
// Racing Through Honey: a game about swimming where nothing coasts.
import cli
import io
import screen_io { ScreenIo }
import system
import terminal
import extra/term_ui as ui
import ./app { App }
import ./attempt
import ./course { courses }
import ./kept { Kept }
import ./keyboard
import ./saves
import ./view

// The screens can't start, tick or rewind a race behind the app's back, which would get round its
// claims.
claim never uses attempt.Attempt.new except [App.start]
claim never uses attempt.Attempt.tick except [App.tick]
claim never uses attempt.Attempt.back_at_gate except [App.retry_from_gate]

// Nor can they keep a loop without its being saved.
claim never uses Kept.keep except [App.keep_loop]

// Nor can they ask for a letter without its capital.
claim never uses ui.is_pressed except [keyboard.is_pressed]

// Races a jointed swimmer through honey.
data Options is cli.Cli {}

// How long the program has to finish after a signal such as SIGTERM.
const time_to_stop = 5s

const save_interval = 250ms

// Without Alt, a key that's pressed just after Esc isn't lost.
const screen_options = ui.Options { uses_mouse: false, uses_alt: false }

// The game goes on without a run that can't be loaded.
fn load_bests(folder: Path, edit app: App) {
  for course in courses {
    if course.is_practice() { continue }
    saved = saves.load_best(folder, course) catch e {
      app.warnings[:best(course.title)] = "Can't load your best run of {course.title}: {e}"
      continue
    }

    if saved is some(run) { app.restore_best(run) }
  }
}

// A run that can't be saved stays in `unsaved`, to be tried again, and doesn't hold up the others.
fn save_bests(folder: Path, edit app: App) {
  for title in app.unsaved.bests.keys() {
    saves.save_best(
      folder,
      app.bests.on(title) else panic("an unsaved run is a best run"),
    ) catch e {
      app.warnings[:best(title)] = "Can't save your best run of {title}: {e}"
      continue
    }

    _ = app.unsaved.bests.swap_remove(title)
    _ = app.warnings.swap_remove(:best(title))
  }
}

// If the loops can't be loaded, every key starts empty.
fn load_loops(folder: Path, edit app: App) {
  by_key = saves.load_loops(folder) catch e {
    app.warnings[:loops] = "Can't load your loops: {e}"
    return
  }

  app.kept = Kept.new(by_key)
}

// A key that can't be saved stays in `unsaved`, to be tried again.
fn save_loops(folder: Path, edit app: App) {
  for key in app.unsaved.loops.keys() {
    saves.save_loop(folder, key, app.kept.by_key[key]) catch e {
      app.warnings[:loops] = "Can't save your loops: {e}"
      return
    }

    _ = app.unsaved.loops.swap_remove(key)
    _ = app.warnings.swap_remove(:loops)
  }
}

// Takes over the terminal, runs the view until it ends, and then puts the terminal back.
fn run_on_screen(folder: Path, edit app: App) -> ui.Ending {
  // Starting afresh would forget the bests.
  claim never uses App.new

  (ending, received) = terminal.full_screen(time_to_stop, screen => with ScreenIo = screen.io() {
    ui.run(edit app, screen_options, (edit draft, edit provider) => with ui.View = edit provider {
      view.show(edit draft)
      if not draft.unsaved.bests.is_empty() and ui.every("save", save_interval) {
        save_bests(folder, edit draft)
      }

      // A loop is saved at once, and only waits for the timer while there's trouble with the file.
      if not draft.unsaved.loops.is_empty()
          and (not draft.warnings.has(:loops) or ui.every("save loops", save_interval)) {
        save_loops(folder, edit draft)
      }
    })
  })

  // If a signal stopped the program, it exits by that signal once main has returned.
  if received is some(signal) { Signals.exit_with_signal(signal) }
  ending
}

fn main() -> u8 {
  _ = cli.read<Options>("honey") catch e { return cli.report(e) }
  folder =
    saves.folder() else return io.report(2, "honey: set HOME or XDG_DATA_HOME, for the best runs")
  var app = App.new()
  load_bests(folder, edit app)
  load_loops(folder, edit app)
  ending = run_on_screen(folder, edit app) catch e {
    return io.report(1, "honey: can't use the terminal: {e}")
  }

  save_bests(folder, edit app)
  save_loops(folder, edit app)
  if not app.unsaved.is_empty() {
    for file in app.unsaved.files() {
      Log.line("honey: {system.unquoted_line(app.warnings[file])}")
    }

    return 1
  }

  match ending {
    :quit => 0
    :interrupted => 130  // as a shell reports Ctrl-C
  }
}

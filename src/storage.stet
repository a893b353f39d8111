// Loads the game's files into the app, saves what changes, and notes any trouble in `warnings`.
import extra/term_ui as ui
import ./app { App }
import ./course { courses }
import ./kept { Kept }
import ./saved_file { SavedFile }
import ./saves

const save_interval = 250ms

// The game goes on without whatever can't be loaded.
pub fn load_all(folder: Path, edit game: App) {
  for file in SavedFile.all() {
    read_file(folder, edit game, file) catch e {
      game.warnings[file] = "Can't load {file.contents()}: {e}"
    }
  }
}

pub fn save_all(folder: Path, edit game: App) {
  for file in game.unsaved.files() { save(folder, edit game, file) }
}

// Call this in every pass of the view, since it keeps timers there.
pub fn save_when_due(folder: Path, edit game: App) {
  if not game.unsaved.bests.is_empty() and ui.every("save", save_interval) {
    for title in game.unsaved.bests.keys() { save(folder, edit game, :best(title)) }
  }

  // A loop is saved at once, and only waits for the timer while there's trouble with the file.
  if not game.unsaved.loops.is_empty()
      and (not game.warnings.has(:loops) or ui.every("save loops", save_interval)) {
    save(folder, edit game, :loops)
  }
}

// What can't be saved stays in `unsaved`, to be tried again, and doesn't hold up the other files.
fn save(folder: Path, edit game: App, file: SavedFile) {
  write_file(folder, edit game, file) catch e {
    game.warnings[file] = "Can't save {file.contents()}: {e}"
  }
}

fn read_file(folder: Path, edit game: App, file: SavedFile) {
  match file {
    :best(title) => {
      course = courses.first_where(entry => entry.title == title) else panic("a best has a course")
      if saves.load_best(folder, course) is some(run) { game.restore_best(run) }
    }
    :loops => game.kept = Kept.new(saves.load_loops(folder))
  }
}

// Each write that works ends the file's warning.
fn write_file(folder: Path, edit game: App, file: SavedFile) {
  match file {
    :best(title) => {
      saves.save_best(folder, game.bests.on(title) else panic("an unsaved run is a best run"))
      _ = game.unsaved.bests.swap_remove(title)
      _ = game.warnings.swap_remove(file)
    }
    :loops => for key in game.unsaved.loops.keys() {
      saves.save_loop(folder, key, game.kept.by_key[key])
      _ = game.unsaved.loops.swap_remove(key)
      _ = game.warnings.swap_remove(file)
    }
  }
}

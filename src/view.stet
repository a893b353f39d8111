// Chooses the screen, and has the menu. A view runs again after every key or timer, so the state
// changes only inside a handler.
import extra/term_ui as ui
import ./app { App }
import ./attempt { tick_length }
import ./course { courses }
import ./kept_view
import ./keyboard
import ./palette { on_panel }
import ./pool
import ./race { Race }
import ./race_view

pub fn show(edit game: App) {
  ui.column(height: :fill, style: on_panel(palette.text), () => {
    reports = warnings(game)
    if game.attempt is some(current) {
      race_view.show(current, game.kept, () => show_warnings(reports))
    } else {
      menu(game)
      show_warnings(reports)
    }
  })

  keyboard.handle(edit game)
  if game.is_swimming() and ui.every("tick", tick_length) { game.tick() }
}

// There's only room to spell out one, which is the chosen course's if it has one, or else the
// loops'.
fn warnings(game: App) -> List<Text> {
  // A warning takes rows from the pool, so it waits until the swimming stops. But a loop is kept
  // while swimming, and Practice never ends.
  is_losing_loops = not game.unsaved.loops.is_empty()
  files = game.warnings.keys().filter(file => {
    not game.is_swimming() or (file is :loops and is_losing_loops)
  })

  shown =
    files.min_by(file => (file != :best(game.course().title), file is not :loops)) else return []
  var reports: List<Text> = [game.warnings[shown]]
  others = files.filter(file => file != shown).map(file => "{file.title()}")
  if not others.is_empty() { reports.push("Also in trouble: {others.join(", ")}") }
  reports
}

fn show_warnings(reports: [Text]) {
  for report in reports { ui.text(report, on_panel(palette.warning, bold: true)) }
}

fn menu(game: App) {
  ui.label(" RACING THROUGH HONEY", on_panel(palette.player, bold: true))
  ui.label(" Nothing coasts here, and a stroke that retraces itself gets you nowhere.")
  ui.row(height: :fill, () => {
    ui.column(width: :fit, padding: (1, 1), () => course_list(game))
    ui.canvas((edit frame) => pool.draw(edit frame, Race.new(game.course()), [], none))
  })

  if not game.kept.by_key.is_empty() { kept_view.names(game.kept) }
  ui.label(" {game.course().advice}")
  ui.label(" ↑↓ choose  Enter swim  q quit", on_panel(palette.muted))
}

fn course_list(game: App) {
  bests = courses.map(entry => {
    if game.bests.on(entry.title) is some(run) { "{run.ticks()}" } else { "" }
  })

  // A race has no time limit, so the column grows to keep a space before the longest best.
  var best_width = 6
  for best in bests { best_width = max(best_width, best.size + 1) }

  ui.label("{"Par".pad_start(20)}{"Best".pad_start(best_width)}", on_panel(palette.muted))
  for at, entry in courses {
    par = if entry.is_practice() { "" } else { "{entry.par}" }
    best = bests[at].pad_start(best_width)
    is_selected = at == game.selected
    ui.label(
      "{if is_selected { "▶" } else { " " }} {entry.title.pad_end(13)}{par.pad_start(5)}{best}",
      on_panel(if is_selected { palette.player } else { palette.text }, bold: is_selected),
    )
  }
}

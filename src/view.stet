// What the screen shows, and what each key does.
import extra/term_ui as ui
import extra/tui { Key }
import ./app { App, tick_length }
import ./chart
import ./hinges { Move }
import ./palette { on_panel }
import ./pool

const hinge_keys: [(Key, Char, Move); 4] = [
  (:left, 'a', :left),
  (:right, 'd', :right),
  (:down, 's', :down),
  (:up, 'w', :up),
]

// This runs again after every key or timer, so the state changes only inside a handler.
pub fn show(edit game: App) {
  ui.row(height: :fill, style: on_panel(palette.text), () => {
    ui.canvas((edit frame) => pool.draw(edit frame, game.swimmer))
    ui.column(padding: (2, 0), () => {
      ui.label("Your stroke")
      ui.canvas(:fixed(chart.columns), :fixed(chart.rows), (edit frame) => {
        upcoming = game.stroke.upcoming()
        chart.draw(edit frame, game.swimmer.shape, game.moves, upcoming, palette.player)
      })
    })
  })

  for (arrow, letter, notch) in hinge_keys {
    if ui.is_pressed(arrow) or ui.is_pressed(:char(letter)) { game.stroke.plan(notch) }
  }

  if ui.is_pressed(:char(' ')) { game.stroke.stop() }
  if ui.is_pressed(:char('q')) { ui.quit() }
  if ui.every("tick", tick_length) { game.tick() }
}

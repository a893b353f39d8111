// What the screen shows, and what each key does.
import extra/term_ui as ui
import extra/tui { Key }
import ./app { App, tick_length }
import ./chart
import ./effect { Skill }
import ./hinges { Move }
import ./palette { on_panel }
import ./pool

const hinge_keys: [(Key, Char, Move); 4] = [
  (:left, 'a', :left),
  (:right, 'd', :right),
  (:down, 's', :down),
  (:up, 'w', :up),
]

// This runs again after every key or timer, so the state changes only inside a handler.
pub fn show(edit game: App) {
  ui.column(height: :fill, style: on_panel(palette.text), () => {
    skills_line(game)
    ui.row(height: :fill, () => {
      ui.canvas((edit frame) => pool.draw(edit frame, game.swimmer))
      ui.column(padding: (1, 0), () => {
        ui.label("Your stroke")
        ui.canvas(:fixed(chart.columns), :fixed(chart.rows), (edit frame) => {
          upcoming = game.stroke.upcoming()
          chart.draw(edit frame, game.swimmer.shape, game.moves, upcoming, palette.player)
        })
      })
    })

    loop_line(game)
    ui.label(
      " ←→ head  ↑↓ tail  Enter repeat  b undo loop  Space stop  q quit",
      on_panel(palette.muted),
    )
  })

  for (arrow, letter, notch) in hinge_keys {
    if ui.is_pressed(arrow) or ui.is_pressed(:char(letter)) { game.stroke.plan(notch) }
  }

  if ui.is_pressed(:enter) { game.stroke.repeat_loop() }
  if ui.is_pressed(:char('b')) { game.stroke.reverse_loop() }
  if ui.is_pressed(:char(' ')) { game.stroke.stop() }
  if ui.is_pressed(:char('q')) { ui.quit() }
  if ui.every("tick", tick_length) { game.tick() }
}

fn skills_line(game: App) {
  ui.row(gap: 3, padding: (1, 0), () => {
    for skill in Skill.all {
      if game.skills_found.has(skill) {
        ui.label("✓ {skill.title}", on_panel(palette.success, bold: true))
      } else {
        ui.label("· {skill.title}", on_panel(palette.muted))
      }
    }
  })

  if Skill.all.first_where(skill => not game.skills_found.has(skill)) is some(skill) {
    ui.label(" {skill.hint}")
  }
}

fn loop_line(game: App) {
  if game.loop_effect() is some(lap) {
    ui.label(" This loop: {lap.describe()}", on_panel(palette.player))
  } else {
    ui.label(" Bring the pen back to a point on its line to close a loop.", on_panel(palette.muted))
  }
}

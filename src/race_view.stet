// The screen and the keys while the swimmer is in the pool.
import extra/term_ui as ui
import extra/tui { Color, Event, Key }
import ./app { App }
import ./attempt { Attempt, Prompt, tick_length }
import ./chart
import ./effect { Skill }
import ./hinges { Move }
import ./kept { Number }
import ./kept_view
import ./keyboard { is_pressed }
import ./palette { on_panel }
import ./pool
import ./race { Race }

const hinge_keys: [(Key, Char, Move); 4] = [
  (:left, 'a', :left),
  (:right, 'd', :right),
  (:down, 's', :down),
  (:up, 'w', :up),
]

const key_help = " ←→ head  ↑↓ tail  Enter repeat  b undo  Space stop  p pause  r retry  Esc menu"
const gate_help = "g retry from gate"

pub fn show(edit game: App, warnings: fn()) {
  current = game.attempt else return
  if current.race.course.is_practice() { practice_heading(current) } else { race_heading(current) }
  ui.row(height: :fill, () => {
    ghost = current.ghost?.race.swimmer

    // The charts need every row, so anything else takes its rows from the pool.
    ui.column(width: :fill, () => {
      ui.canvas((edit frame) => pool.draw(edit frame, current.race, current.trail, ghost))
      warnings()
      kept_view.names(game.kept)
      kept_view.prompt_line(game.kept, current.prompt)
    })

    ui.column(padding: (1, 0), () => charts(current))
  })

  // The row of keys is full, so `g` is listed just above its end.
  ui.row(height: :fixed(1), () => {
    status_line(current)
    ui.spacer()
    if current.race.gates_passed > 0 { ui.label("{gate_help} ", on_panel(palette.muted)) }
  })

  ui.label(key_help, on_panel(palette.muted))

  if current.race.is_finished() { results(current) }
  number_keys(edit game)
  race_keys(edit game)
}

fn race_keys(edit game: App) {
  edit current = game.attempt else return
  if is_pressed(:char('k')) { current.show_prompt(:which_key) }
  if current.race.is_finished() { return }
  if is_pressed(:char('p')) { current.toggle_pause() }
  if current.is_live() { stroke_keys(edit current) }
}

// This sees every key and paste first, since it may end the prompt.
fn number_keys(edit game: App) {
  ui.intercept_keys(event => {
    edit current = game.attempt else return false
    is_asked = current.prompt == :which_key
    if current.prompt is some(prompt) and is_ended_by(prompt, event) { current.end_prompt() }
    :key(:char(typed), :plain) = event else return false
    key = Number.of(typed.to_digit(10) else return false) else return false
    if is_asked { game.keep_loop(key) } else { current.swim_kept(game.kept, key) }
    true
  })
}

// Any key ends a prompt, but Esc's question waits for Esc's own handler to answer it. A paste ends
// only that question, so that the Escs before and after one aren't two in a row.
fn is_ended_by(prompt: Prompt, event: Event) -> Bool {
  if prompt is :leave { event is not :key(:escape, :plain) } else { event is :key(_, _) }
}

fn stroke_keys(edit current: Attempt) {
  for (arrow, letter, notch) in hinge_keys {
    if is_pressed(arrow) or is_pressed(:char(letter)) { current.stroke.plan(notch) }
  }

  if is_pressed(:enter) { current.stroke.repeat_loop() }
  if is_pressed(:char('b')) { current.stroke.reverse_loop() }
  if is_pressed(:char(' ')) { current.stroke.stop() }
}

fn practice_heading(current: Attempt) {
  ui.row(gap: 3, padding: (1, 0), () => {
    ui.label(current.race.course.title, on_panel(palette.player, bold: true))
    for skill in Skill.all {
      if current.skills_found.has(skill) {
        ui.label("✓ {skill.title}", on_panel(palette.success, bold: true))
      } else {
        ui.label("· {skill.title}", on_panel(palette.muted))
      }
    }
  })

  missing = Skill.all.first_where(skill => not current.skills_found.has(skill))
  ui.label(" {missing?.hint else "You've found all three. Press Esc, and pick a course."}")
}

fn race_heading(current: Attempt) {
  run = current.race
  ui.row(gap: 1, padding: (1, 0), () => {
    ui.row(gap: 3, () => {
      ui.label(run.course.title, on_panel(palette.player, bold: true))
      ui.label("Gates {run.gates_passed}/{run.course.gates.size}", on_panel(palette.success))
      ui.label(run.ticks().with_noun("tick", "ticks"), on_panel(palette.text, bold: true))
    })

    back_at = if current.stroke.is_held { "Back at gate {run.gates_passed}" } else { "" }
    ui.label(back_at, on_panel(palette.success, bold: true), align: :center, width: :fill)
    ui.row(gap: 3, () => {
      if current.ghost is some(rival) {
        ui.label("Best {rival.run.ticks()}", on_panel(palette.ghost_head))
      }

      ui.label("Par {run.course.par}", on_panel(palette.muted))
    })
  })

  ui.label(" {run.course.advice}")
}

fn charts(current: Attempt) {
  upcoming = if current.race.is_finished() { [] } else { current.stroke.upcoming() }
  titled_chart("You", current.race, upcoming, palette.player)
  if current.ghost is some(rival) {
    titled_chart("Ghost", rival.race, [], palette.ghost_head)
  } else {
    ui.text(
      "\nThe pen goes across as the head bends, and up and down as the tail does.",
      on_panel(palette.muted),
      width: :fixed(chart.columns),
    )
  }
}

fn titled_chart(title: Str, run: Race, upcoming: [Move], ink: Color) {
  ui.label(title, on_panel(ink, bold: true), align: :center)
  ui.canvas(:fixed(chart.columns), :fixed(chart.rows), (edit frame) => {
    chart.draw(edit frame, run.swimmer.shape, run.moves, upcoming, ink)
  })
}

fn status_line(current: Attempt) {
  if current.prompt is some(:leave) {
    ui.label(" Paused. Esc again leaves, and p carries on.", on_panel(palette.success, bold: true))
  } else if current.is_paused {
    ui.label(" Paused. Press p to carry on.", on_panel(palette.success, bold: true))
  } else if current.loop_effect() is some(lap) {
    ui.label(" This loop: {lap.describe()}", on_panel(palette.player))
  } else if current.race.ticks() == 0 and not current.race.course.is_practice() {
    ui.label(
      " Take the ◆ through each gate in order. The clock starts at your first stroke.",
      on_panel(palette.muted),
    )
  } else {
    ui.label(" Bring the pen back to a point on its line to close a loop.", on_panel(palette.muted))
  }
}

// Enter does nothing here, since the player may still be pressing it to repeat a loop.
fn results(current: Attempt) {
  ticks = current.race.ticks()
  notice("Finished", () => {
    ui.label(
      "{ticks} ticks ({(tick_length * ticks).float_seconds().to_fixed(2)} s)",
      on_panel(palette.player, bold: true),
    )
    ui.label(compared(ticks, current.race.course.par, "par"))
    if current.ghost is some(rival) { ui.label(compared(ticks, rival.run.ticks(), "your ghost")) }
    if current.is_new_best {
      ui.label("New best! It returns as the ghost.", on_panel(palette.success, bold: true))
    }

    ui.label(gate_help, on_panel(palette.muted))
    ui.label("r retry  n next course  Esc menu", on_panel(palette.muted))
  })
}

fn compared(ticks: Int, target: Int, name: Str) -> Text {
  if ticks == target { return "Level with {name}" }
  "{(ticks - target).abs()} {if ticks < target { "faster" } else { "slower" }} than {name}"
}

fn notice(title: Str, lines: fn()) {
  ui.overlay(:center, () => ui.column(style: on_panel(palette.text), () => {
    ui.panel(title, padding: (2, 0), children: lines)
  }))
}

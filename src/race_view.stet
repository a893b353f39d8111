// The screen while the swimmer is in the pool.
import extra/term_ui as ui
import extra/tui { Color }
import ./attempt { Attempt, tick_length }
import ./chart
import ./effect { Skill }
import ./hinges { Move }
import ./kept { Kept }
import ./kept_view
import ./palette { on_panel }
import ./pool
import ./race { Race }

const key_help = " ←→ head  ↑↓ tail  Enter repeat  b undo  Space stop  p pause  r retry  Esc menu"
const gate_help = "g retry from gate"

pub fn show(current: Attempt, keys: Kept, warnings: fn()) {
  if current.race.course.is_practice() { practice_heading(current) } else { race_heading(current) }
  ui.row(height: :fill, () => {
    ghost = current.ghost?.race.swimmer

    // The charts need every row, so anything else takes its rows from the pool.
    ui.column(width: :fill, () => {
      ui.canvas((edit frame) => pool.draw(edit frame, current.race, current.trail, ghost))
      warnings()
      kept_view.names(keys)
      kept_view.prompt_line(keys, current.prompt)
    })

    ui.column(padding: (1, 0), () => charts(current))
  })

  // The row of keys is full, so `g` is listed just above its end.
  ui.row(height: :fixed(1), () => {
    status_line(current)
    ui.spacer()
    if current.race.gates_passed > 0 { ui.label("{gate_help} ", on_panel(palette.muted)) }
  })

  ui.label(key_help, on_panel(palette.muted))

  if current.race.is_finished() { results(current) }
}

fn practice_heading(current: Attempt) {
  ui.row(gap: 3, padding: (1, 0), () => {
    ui.label(current.race.course.title, on_panel(palette.player, bold: true))
    for skill in Skill.all {
      if current.skills_found.has(skill) {
        ui.label("✓ {skill.title}", on_panel(palette.success, bold: true))
      } else {
        ui.label("· {skill.title}", on_panel(palette.muted))
      }
    }
  })

  missing = Skill.all.first_where(skill => not current.skills_found.has(skill))
  ui.label(" {missing?.hint else "You've found all three. Press Esc, and pick a course."}")
}

fn race_heading(current: Attempt) {
  run = current.race
  ui.row(gap: 1, padding: (1, 0), () => {
    ui.row(gap: 3, () => {
      ui.label(run.course.title, on_panel(palette.player, bold: true))
      ui.label("Gates {run.gates_passed}/{run.course.gates.size}", on_panel(palette.success))
      ui.label(run.ticks().with_noun("tick", "ticks"), on_panel(palette.text, bold: true))
    })

    back_at = if current.stroke.is_waiting_at_gate { "Back at gate {run.gates_passed}" } else { "" }
    ui.label(back_at, on_panel(palette.success, bold: true), align: :center, width: :fill)
    ui.row(gap: 3, () => {
      if current.ghost is some(rival) {
        ui.label("Best {rival.run.ticks()}", on_panel(palette.ghost_head))
      }

      ui.label("Par {run.course.par}", on_panel(palette.muted))
    })
  })

  ui.label(" {run.course.advice}")
}

fn charts(current: Attempt) {
  upcoming = if current.race.is_finished() { [] } else { current.stroke.upcoming() }
  titled_chart("You", current.race, upcoming, palette.player)
  if current.ghost is some(rival) {
    titled_chart("Ghost", rival.race, [], palette.ghost_head)
  } else {
    ui.text(
      "\nThe pen goes across as the head bends, and up and down as the tail does.",
      on_panel(palette.muted),
      width: :fixed(chart.columns),
    )
  }
}

fn titled_chart(title: Str, run: Race, upcoming: [Move], ink: Color) {
  ui.label(title, on_panel(ink, bold: true), align: :center)
  ui.canvas(:fixed(chart.columns), :fixed(chart.rows), (edit frame) => {
    chart.draw(edit frame, run.swimmer.shape, run.moves, upcoming, ink)
  })
}

fn status_line(current: Attempt) {
  if current.prompt is some(:leave) {
    ui.label(" Paused. Esc again leaves, and p carries on.", on_panel(palette.success, bold: true))
  } else if current.is_paused {
    ui.label(" Paused. Press p to carry on.", on_panel(palette.success, bold: true))
  } else if current.loop_effect() is some(lap) {
    ui.label(" This loop: {lap.describe()}", on_panel(palette.player))
  } else if current.race.ticks() == 0 and not current.race.course.is_practice() {
    ui.label(
      " Take the ◆ through each gate in order. The clock starts at your first stroke.",
      on_panel(palette.muted),
    )
  } else {
    ui.label(" Bring the pen back to a point on its line to close a loop.", on_panel(palette.muted))
  }
}

fn results(current: Attempt) {
  ticks = current.race.ticks()
  notice("Finished", () => {
    ui.label(
      "{ticks} ticks ({(tick_length * ticks).float_seconds().to_fixed(2)} s)",
      on_panel(palette.player, bold: true),
    )
    ui.label(compared(ticks, current.race.course.par, "par"))
    if current.ghost is some(rival) { ui.label(compared(ticks, rival.run.ticks(), "your ghost")) }
    if current.is_new_best {
      ui.label("New best! It returns as the ghost.", on_panel(palette.success, bold: true))
    }

    ui.label(gate_help, on_panel(palette.muted))
    ui.label("r retry  n next course  Esc menu", on_panel(palette.muted))
  })
}

fn compared(ticks: Int, target: Int, name: Str) -> Text {
  if ticks == target { return "Level with {name}" }
  "{(ticks - target).abs()} {if ticks < target { "faster" } else { "slower" }} than {name}"
}

fn notice(title: Str, lines: fn()) {
  ui.overlay(:center, () => ui.column(style: on_panel(palette.text), () => {
    ui.panel(title, padding: (2, 0), children: lines)
  }))
}

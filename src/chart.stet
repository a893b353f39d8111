// The stroke chart, on which a pen draws the head's bend across and the tail's bend up.
import extra/tui { Color, Frame }
import ./hinges { Move, Shape, max_bend, opposite, steps_per_notch }
import ./loops
import ./palette { on_panel }

// A cell is twice as tall as it's wide, so a step is one column or half a row.
pub const columns = 2 * max_bend + 1
pub const rows = max_bend + 1

// The older half of the line is faint.
const shown_steps = loops.remembered_notches * steps_per_notch
const fresh_steps = shown_steps / 2

// The sides of a cell that a line leaves by.
data Joint { left: Bool = false, right: Bool = false, up: Bool = false, down: Bool = false }

table joint_glyph(left: Bool, right: Bool, up: Bool, down: Bool) -> Str {
  true  | true  | true  | true  => "┼"
  true  | true  | true  | false => "┴"
  true  | true  | false | true  => "┬"
  true  | false | true  | true  => "┤"
  false | true  | true  | true  => "├"
  true  | false | true  | false => "╯"
  true  | false | false | true  => "╮"
  false | true  | true  | false => "╰"
  false | true  | false | true  => "╭"
  _     | _     | false | false => "─"
  false | false | _     | _     => "│"
}

table pen_glyph(latest: Move) -> Str {
  :rest  => "●"
  :left  => "◀"
  :right => "▶"
  :down  => "▼"
  :up    => "▲"
}

// `past` is the moves that led to `pen`, and `upcoming` is those that are planned from there.
pub fn draw(edit frame: Frame, pen: Shape, past: [Move], upcoming: [Move], ink: Color) {
  for row in 0..rows {
    marks = if row == rows / 2 { "·   ·   +   ·   ·" } else { "·   ·   ·   ·   ·" }
    if row % 2 == 0 { frame.put(0, row, marks, on_panel(palette.faint)) }
  }

  way_back = retrace_latest(past, shown_steps)
  draw_line(edit frame, pen, way_back, palette.faint)
  draw_line(edit frame, pen, way_back.first_items(fresh_steps), ink)
  draw_plan(edit frame, pen, upcoming)

  (column, row) = cell_of(pen)
  frame.put(column, row, pen_glyph(past.last() else :rest), on_panel(ink, bold: true))
}

// Rests are left out, so that the line stays on the chart while the hinges are still.
fn retrace_latest(past: [Move], max_steps: Size) -> List<Move> {
  var way_back = List<Move>()
  for move in reverse past {
    if way_back.size == max_steps { break }
    if move is not :rest { way_back.push(opposite(move)) }
  }

  way_back
}

fn draw_line(edit frame: Frame, start: Shape, moves: [Move], ink: Color) {
  var joints = Map<(Int, Int), Joint>(), shape = start
  for move in moves {
    from = cell_of(shape)
    shape = shape.after(move)
    to = cell_of(shape)
    if from == to { continue }
    joints.get_or_insert(from, Joint {}).open(move)
    joints.get_or_insert(to, Joint {}).open(opposite(move))
  }

  for (column, row), joint in joints {
    frame.put(
      column,
      row,
      joint_glyph(joint.left, joint.right, joint.up, joint.down),
      on_panel(ink),
    )
  }
}

// Marks each notch that the pen has yet to reach.
fn draw_plan(edit frame: Frame, pen: Shape, upcoming: [Move]) {
  var shape = pen
  for move in upcoming {
    shape = shape.after(move)
    if shape.head % steps_per_notch == 0 and shape.tail % steps_per_notch == 0 {
      (column, row) = cell_of(shape)
      frame.put(column, row, "○", on_panel(palette.text))
    }
  }
}

fn Joint.open(edit self, side: Move) {
  match side {
    :rest => {}
    :left => @left = true
    :right => @right = true
    :down => @down = true
    :up => @up = true
  }
}

fn cell_of(shape: Shape) -> (Int, Int) { (max_bend + shape.head, (max_bend - shape.tail) / 2) }

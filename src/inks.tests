// Lets tests find a thing on the screen by its colors.
import extra/tui { Color, Frame }

// The column, row and glyph of each cell that has a mark in one of these inks.
pub fn cells_in(frame: Frame, inks: [Color]) -> List<(Int, Int, Char)> {
  var cells = List<(Int, Int, Char)>()
  for row, runs in frame.runs() {
    var column = 0
    for run in runs {
      for glyph in run.text.chars {
        if glyph != ' ' and inks.has(run.style.color) { cells.push((column, row, glyph)) }
        column += 1
      }
    }
  }

  cells
}

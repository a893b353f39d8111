// A picture made of braille dots, which are square and come two across and four down in a cell.
import vectors { vec2 }
import extra/tui { Color, Frame, Style }
import ./drag { Point }

pub const dots_across = 2
pub const dots_down = 4

const braille_blank = 0x2800
const dot_bits: [[u8; 2]; 4] = [[0x01, 0x08], [0x02, 0x10], [0x04, 0x20], [0x40, 0x80]]

type Mark = dots(u8) | glyph(Char)
data Cell { mark: Mark = :dots(0), ink: Color = :usual, paper: Color }

// Where a dot is kept: its cell's position in `cells`, and its bit in that cell's mark.
data Dot { cell: Size, bit: u8 }

// Points are in dots from the top left. Whatever falls outside the picture isn't drawn.
pub type Picture { pub readonly columns: Size, pub readonly rows: Size, cells: List<Cell> }

// `paper` gives the background at the middle of each cell.
pub fn Picture.new(columns: Size, rows: Size, paper: fn(Point) -> Color) -> Picture {
  cells = List.filled_by(columns * rows, at => {
    Cell { paper: paper(middle_of_cell(at % columns, at / columns)) }
  })

  Picture { columns, rows, cells }
}

fn middle_of_cell(column: Int, row: Int) -> Point {
  vec2((F64(column) + 0.5) * F64(dots_across), (F64(row) + 0.5) * F64(dots_down))
}

// A cell has only one ink, so a dot in a new one wipes out what the cell held.
pub fn Picture.dot(edit self, point: Point, ink: Color) {
  dot = @dot_at(point) else return
  edit cell = @cells[dot.cell]
  kept: u8 = if cell.mark is :dots(bits) and cell.ink == ink { bits } else { 0 }
  cell.mark = :dots(kept | dot.bit)
  cell.ink = ink
}

pub fn Picture.glyph(edit self, point: Point, glyph: Char, ink: Color) {
  dot = @dot_at(point) else return
  edit cell = @cells[dot.cell]
  cell.mark = :glyph(glyph)
  cell.ink = ink
}

// Centers one line of text on a point, and shifts it sideways if that keeps it in the picture.
pub fn Picture.label(edit self, point: Point, text: Str, ink: Color) {
  if @dot_at(point) is none { return }
  chars = text.char_list()
  column = whole(point.x) / dots_across - chars.size / 2
  first = max(min(column, @columns - chars.size), 0)
  for at, char in chars {
    @glyph(vec2(F64((first + at) * dots_across), point.y), char, ink)
  }
}

// Changes the ink of the cell at this point, and keeps its dots.
pub fn Picture.recolor(edit self, point: Point, ink: Color) {
  dot = @dot_at(point) else return
  @cells[dot.cell].ink = ink
}

pub fn Picture.has(self, point: Point) -> Bool { @dot_at(point) is not none }

pub fn Picture.glyph_at(self, point: Point) -> Char? {
  dot = try @dot_at(point)
  if @cells[dot.cell].mark is :glyph(char) { char } else { none }
}

// Calls `mark` with the middle of each dot in a disc.
pub fn over_disc(center: Point, radius: F64, mark: fn(Point)) {
  reach = whole(radius) + 1
  for down in -reach..=reach {
    for across in -reach..=reach {
      middle = center.map(x => x.floor()) + vec2(F64(across), F64(down)) + 0.5
      if (middle - center).length() <= radius { mark(middle) }
    }
  }
}

// Calls `mark` at both ends of a line, and evenly between them, at most `spacing` apart.
pub fn along_line(from: Point, to: Point, spacing: F64, mark: fn(Point, F64)) {
  gaps = whole((to - from).length() / spacing) + 1
  for gap in 0..=gaps {
    fraction = F64(gap) / F64(gaps)
    mark(from.mix(to, fraction), fraction)
  }
}

pub fn Picture.paint(self, edit frame: Frame) {
  for at, cell in @cells {
    glyph = match cell.mark {
      :dots(0) => ' '
      :dots(bits) => Char.of(braille_blank + u32(bits)) else panic("braille has 256 patterns")
      :glyph(char) => char
    }

    style = Style { color: cell.ink, background: cell.paper }
    frame.put(at % @columns, at / @columns, "{glyph}", style)
  }
}

// Rounds down.
pub fn whole(number: F64) -> Int { number.floor().to_int() else panic("a picture is finite") }

fn Picture.dot_at(self, point: Point) -> Dot? {
  x = whole(point.x)
  y = whole(point.y)
  if not (0 <= x < @columns * dots_across and 0 <= y < @rows * dots_down) { return none }
  Dot {
    cell: y / dots_down * @columns + x / dots_across,
    bit: dot_bits[y % dots_down][x % dots_across],
  }
}

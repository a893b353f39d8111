// The game's colors. It paints its own background, so they suit a light terminal too.
import extra/tui { Color, Style }

pub const panel = Color.numbered(233)
pub const text = Color.numbered(223)
pub const muted = Color.numbered(137)
pub const faint = Color.numbered(240)
pub const success = Color.numbered(120)
pub const player = Color.numbered(220)
pub const player_head = Color.numbered(231)

pub const honey = Color.rgb(62, 36, 4)
pub const speck = Color.numbered(130)

pub fn on_panel(color: Color, bold: Bool = false) -> Style {
  Style { color, background: panel, bold }
}

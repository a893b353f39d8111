// The game's colors. It paints its own background, so they suit a light terminal too.
import extra/tui { Color, Style }

pub const panel = Color.numbered(233)
pub const text = Color.numbered(223)
pub const muted = Color.numbered(137)
pub const faint = Color.numbered(240)
pub const success = Color.numbered(120)
pub const warning = Color.numbered(210)
pub const player = Color.numbered(220)
pub const player_head = Color.numbered(231)
pub const ghost = Color.numbered(67)
pub const ghost_head = Color.numbered(153)

// From still honey to the fastest current.
pub const honey_shades = [
  Color.rgb(62, 36, 4),
  Color.rgb(71, 42, 4),
  Color.rgb(80, 48, 4),
  Color.rgb(89, 54, 4),
  Color.rgb(98, 60, 4),
]

pub const flow = Color.numbered(179)
pub const trail = Color.numbered(172)
pub const later_gate = Color.numbered(250)
pub const speck = Color.numbered(130)

pub fn on_panel(color: Color, bold: Bool = false) -> Style {
  Style { color, background: panel, bold }
}

// How the screens ask for a key.
import extra/term_ui as ui
import extra/tui { Key }

// Name a letter by its small form. Its capital is the same key, since Caps Lock may be on.
pub fn is_pressed(key: Key) -> Bool {
  ui.is_pressed(key) or (key is :char(letter) and ui.is_pressed(:char(letter.upper_ascii())))
}

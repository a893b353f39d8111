// The rows of the screen that are about the number keys.
import extra/term_ui as ui
import ./attempt { Prompt }
import ./effect { Effect }
import ./kept { Kept, key_count }
import ./palette { on_panel }

// The longest name is "Slide R", and six of those just fit under the pool at 80 columns.
const name_width = 7

pub fn names(keys: Kept) {
  ui.row(height: :fixed(1), () => {
    for key in 1..=key_count {
      lap = keys.by_key.get(key) else continue
      ui.label(" {key} ", on_panel(palette.player, bold: true))
      ui.label(Effect.of(lap.start(), lap.notches).name().pad_end(name_width))
    }
  })
}

pub fn prompt_line(keys: Kept, prompt: Prompt?) {
  ui.row(height: :fixed(1), gap: 2, padding: (1, 0), () => {
    if keys.by_key.size < key_count {
      ui.label("k, then 1 to 6, keeps a loop", on_panel(palette.muted))
    }

    if prompt is some(shown) and words(shown) is some(text) {
      ui.label(text, on_panel(palette.success, bold: true))
    }
  })
}

// Esc's question isn't about the number keys, so it's on the status line instead.
fn words(prompt: Prompt) -> Text? {
  match prompt {
    :leave => none
    :which_key => "Keep it on which key?"
    :kept_on(key) => "Kept the loop on key {key}."
    :no_loop => "There's no loop to keep."
    :empty(key) => "Key {key} is empty."
  }
}

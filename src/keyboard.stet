// What every key does. The view runs many times for each key, and the first handler here that asks
// for that key gets it, once.
import extra/term_ui as ui
import extra/tui { Event, Key }
import ./app { App }
import ./attempt { Attempt, Prompt }
import ./hinges { Move }
import ./kept { Number }

const hinge_keys: [(Key, Char, Move); 4] = [
  (:left, 'a', :left),
  (:right, 'd', :right),
  (:down, 's', :down),
  (:up, 'w', :up),
]

pub fn handle(edit game: App) {
  if game.attempt is none { menu_keys(edit game) } else { course_keys(edit game) }
  if is_pressed(:char('q')) { ui.quit() }
}

fn menu_keys(edit game: App) {
  if is_pressed(:up) or is_pressed(:char('w')) { game.move_selection(-1) }
  if is_pressed(:down) or is_pressed(:char('s')) { game.move_selection(1) }
  if is_pressed(:enter) { game.start() }
}

fn course_keys(edit game: App) {
  // Every key and paste comes here first, since it may end the prompt. A number goes no further,
  // since what it does depends on that prompt.
  ui.intercept_keys(event => {
    is_keeping = game.attempt?.prompt == :which_key
    if edit game.attempt is some(current) and ends_prompt(event, current.prompt) {
      current.end_prompt()
    }

    key = number_in(event) else return false
    if is_keeping { game.keep_loop(key) } else { game.swim_kept(key) }
    true
  })

  if is_pressed(:char('r')) { game.start() }
  if is_pressed(:char('g')) { game.retry_from_gate() }
  if is_pressed(:escape) { game.escape() }

  edit current = game.attempt else return
  if is_pressed(:char('k')) { current.show_prompt(:which_key) }
  if not current.race.is_finished() {
    if is_pressed(:char('p')) { current.toggle_pause() }
    if not current.is_paused { stroke_keys(edit current) }
  } else if is_pressed(:char('n')) {
    // This isn't Enter, since the player may still be pressing that to repeat a loop.
    game.move_selection(1)
    game.start()
  }
}

fn stroke_keys(edit current: Attempt) {
  for (arrow, letter, notch) in hinge_keys {
    if is_pressed(arrow) or is_pressed(:char(letter)) { current.stroke.plan(notch) }
  }

  if is_pressed(:enter) { current.stroke.repeat_loop() }
  if is_pressed(:char('b')) { current.stroke.reverse_loop() }
  if is_pressed(:char(' ')) { current.stroke.stop() }
}

// Any key ends a prompt, except that Esc's question stays for a second Esc to answer. A paste ends
// only that question, so the Escs before and after one aren't two in a row.
fn ends_prompt(event: Event, prompt: Prompt?) -> Bool {
  if prompt is some(:leave) { event is not :key(:escape, :plain) } else { event is :key(_, _) }
}

fn number_in(event: Event) -> Number? {
  :key(:char(typed), :plain) = event else return none
  Number.of(try typed.to_digit(10))
}

// Name a letter by its small form. Its capital is the same key, since Caps Lock may be on.
pub fn is_pressed(key: Key) -> Bool {
  ui.is_pressed(key) or (key is :char(letter) and ui.is_pressed(:char(letter.upper_ascii())))
}

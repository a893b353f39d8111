// The game's state, and what the player can do to it. It knows nothing about the screen.
import ./attempt { Attempt, Prompt }
import ./bests { Bests }
import ./course { Course, courses }
import ./kept { Kept, Number }
import ./loops { Loop }
import ./race { Race }
import ./saved_file { SavedFile, Unsaved }

pub type App {
  pub readonly bests: Bests = Bests.new(),
  pub kept: Kept = Kept.new(),
  pub unsaved: Unsaved = Unsaved {},
  // What last went wrong in loading or saving each file.
  pub warnings: Map<SavedFile, Text> = Map(),
  pub selected: Size = 0,
  // This is none in the menu.
  pub attempt: Attempt? = none,
}
  // Nothing that the game does loses a course's best, or makes it slower.
  claim every method {
    every title, best in old @bests.by_title { has_best_within(@bests, title, best.moves.size) }
  }

spec fn has_best_within(bests: Bests, title: Text, ticks: Int) -> Bool {
  bests.by_title.has(title) and bests.by_title[title].moves.size <= ticks
}

pub fn App.new() -> App { App {} }

// Takes in a run from an earlier game.
pub fn App.restore_best(edit self, run: Race) {
  claim if run.is_finished() { has_best_within(@bests, run.course.title, run.moves.size) }

  _ = @bests.offer(run)
}

pub fn App.course(self) -> read Course { courses[@selected] }

// Goes round from the last course to the first, and back.
pub fn App.move_selection(edit self, places: Int) {
  @selected = (@selected + places).floor_mod(courses.size)
}

pub fn App.start(edit self) {
  // It's a new race on the chosen course, and its ghost is that course's best run, if there is one.
  claim @selected == old @selected and identical(@bests, old @bests)
  claim @attempt is some(started)
    and identical(started.race.course, courses[@selected])
    and started.race.moves.size == 0
    and identical(started.ghost?.run, @bests.by_title.get(courses[@selected].title))

  // Starting again doesn't forget that anything has yet to be saved.
  claim identical(@unsaved, old @unsaved)

  @attempt = Attempt.new(@course(), @bests.on(@course().title))
}

// With no gate to go back to, this starts the race again.
pub fn App.retry_from_gate(edit self) {
  // It loses no best and no kept loop, and doesn't forget that any has yet to be saved.
  claim identical(self, App { ..old self, attempt: @attempt })

  // The ghost is the course's best run, even if that's the one that has just been finished.
  claim @attempt is some(after)
    and identical(after.ghost?.run, @bests.by_title.get(courses[@selected].title))
    and if old @attempt is some(before) and race.gates_before(before.race) > 0 {
      race.is_at_gate(after.race, before.race, race.gates_before(before.race))
        and after.stroke.is_waiting_at_gate
    } else {
      identical(after.race.course, courses[@selected]) and after.race.moves.size == 0
    }

  @attempt = @attempt?.back_at_gate(@bests.on(@course().title))
  if @attempt is none { @start() }
}

// A stray Esc can't be told from one that was meant, so it takes two to leave a race.
pub fn App.escape(edit self) {
  // It loses no best and no kept loop, and doesn't forget that any has yet to be saved.
  claim identical(self, App { ..old self, attempt: @attempt })

  // While there's a gate to go and time on the clock, a first Esc does nothing but pause and ask.
  // Any other goes to the menu.
  claim if old @attempt is some(before)
      and before.race.moves.size > 0
      and before.race.gates_passed < before.race.course.gates.size
      and before.prompt is not some(:leave) {
    @attempt is some(after) and attempt.is_paused_to_ask(before, after)
  } else {
    @attempt is none
  }

  edit current = @attempt else return
  if current.race.is_under_way() and current.prompt is not some(:leave) {
    current.show_prompt(:leave)
  } else {
    @attempt = none
  }
}

pub fn App.keep_loop(edit self, key: Number) {
  // Keeping plans nothing, leaves the clock alone, and isn't a key between two others.
  claim identical(self, App { ..old self, kept: @kept, unsaved: @unsaved, attempt: @attempt })
  claim identical(@unsaved.bests, old @unsaved.bests)
  claim if old @attempt is some(before) {
    news: Prompt = if before.stroke.latest_loop() is none { :no_loop } else { :kept_on(key) }
    @attempt is some(after) and attempt.only_prompts(before, after, news)
  }

  // The key gets the latest loop, in its place, and waits to be saved. No other key changes.
  claim if old @attempt is some(before) and before.stroke.latest_loop() is some(latest) {
    @kept.by_key.has(key)
      and @kept.by_key[key].notches == latest
      and @kept.by_key[key].points[0] == before.stroke.planned_shape
      and @unsaved.loops.has(key)
  } else {
    identical(@kept, old @kept) and identical(@unsaved, old @unsaved)
  }

  claim every other: Number {
    other == key
      or (identical(@kept.by_key.get(other), (old @kept).by_key.get(other))
        and @unsaved.loops.has(other) == (old @unsaved).loops.has(other))
  }

  edit current = @attempt else return
  notches = current.stroke.latest_loop() else return current.show_prompt(:no_loop)
  lap = Loop.of(current.stroke.planned_shape, notches) else panic("any latest loop can be kept")
  @kept.keep(key, lap)
  @unsaved.loops.add(key)
  current.show_prompt(:kept_on(key))
}

pub fn App.swim_kept(edit self, key: Number) {
  // A number changes no best and no kept loop, and leaves the race itself to the ticks.
  claim identical(self, App { ..old self, attempt: @attempt })
  claim identical(@attempt?.race, (old @attempt)?.race)

  if edit @attempt is some(current) { current.swim_kept(@kept, key) }
}

pub fn App.is_swimming(self) -> Bool { @attempt is some(current) and current.is_live() }

pub fn App.tick(edit self) {
  // A tick of the game is one tick of the attempt, and does nothing in the menu.
  claim if old @attempt is some(before) {
    @attempt is some(after) and attempt.is_one_tick(before, after)
  } else {
    identical(self, old self)
  }

  // No finished run is overlooked.
  claim if @attempt?.race is some(run) and run.is_finished() {
    has_best_within(@bests, run.course.title, run.moves.size)
  }

  // A best either stays as it was, or is now this very run, which is waiting to be saved.
  claim every title, best in @bests.by_title {
    identical((old @bests.by_title).get(title), best)
      or (identical(@attempt?.race, best) and @unsaved.bests.has(title))
  }

  claim every title in old @unsaved.bests { @unsaved.bests.has(title) }
  claim identical(@unsaved.loops, old @unsaved.loops)

  edit current = @attempt else return
  current.tick()
  if @bests.offer(current.race) {
    current.is_new_best = true
    @unsaved.bests.add(current.race.course.title)
  }
}

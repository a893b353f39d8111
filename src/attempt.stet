// One visit to a course: the race, and the stroke that the player is feeding it.
import ./course { Course }
import ./effect { Effect, Skill }
import ./ghost { Ghost }
import ./kept { Kept, Number }
import ./race { Race }
import ./stroke { Stroke }
import ./swimmer { Place }

pub const tick_length = 40ms
const trail_length = 600

// A question or a message, which lasts until the next key.
pub type Prompt =
  // Esc asks this, and another Esc goes to the menu.
  | leave
  // `k` asks this, and a number answers.
  | which_key
  // The rest say what a number did.
  | kept_on(Number)
  | no_loop
  | empty(Number)

// How things stood at the end of a tick that passed a gate.
type Checkpoint { race: Race, stroke: Stroke, trail: List<Place> }

pub type Attempt {
  pub readonly race: Race,
  // The best run as it stood when this attempt began, or last went back to a gate.
  pub readonly ghost: Ghost?,
  pub stroke: Stroke = Stroke.new(),
  // The latest places that the swimmer's center has been.
  pub readonly trail: List<Place> = [],
  pub readonly is_paused: Bool = false,
  pub is_new_best: Bool = false,
  pub readonly skills_found: Set<Skill> = Set(),
  pub readonly prompt: Prompt? = none,
  // One for each gate that's been passed. They're frozen, since every event copies the attempt.
  checkpoints: List<Frozen<Checkpoint>> = [],
}
  // The race never goes on behind Esc's question.
  claim if @prompt is some(:leave) { @is_paused }

  // The ghost is level with the player's clock, or else waiting at the end of its run.
  claim if @ghost is some(rival) {
    rival.race.moves.size == min(@race.moves.size, rival.run.moves.size)
  }

  // Each checkpoint is this very race, as it stood when it passed that gate.
  claim @checkpoints.size == @race.gates_passed
  claim every at, then in @checkpoints { race.is_at_gate(then.race, @race, at + 1) }
  claim every at, then in @checkpoints {
    every earlier in 0..at { @checkpoints[earlier].race.moves.size < then.race.moves.size }
  }

pub fn Attempt.new(take course: Course, best: read Race?) -> Attempt {
  claim identical(result.race.course, course) and result.race.moves.size == 0
  claim identical(result.ghost?.run, best)

  Attempt { race: Race.new(course), ghost: if best is some(run) { Ghost.of(run) } else { none } }
}

pub fn Attempt.is_live(self) -> Bool { not @is_paused and not @race.is_finished() }

pub fn Attempt.toggle_pause(edit self) {
  @end_prompt()
  @is_paused = not @is_paused
}

// Takes the place of any other prompt. Asking whether to leave also pauses the race.
pub fn Attempt.show_prompt(edit self, prompt: Prompt) {
  @prompt = prompt
  if prompt is :leave { @is_paused = true }
}

pub fn Attempt.end_prompt(edit self) { @prompt = none }

pub fn Attempt.tick(edit self) {
  claim is_one_tick(old self, self)

  // While it waits at a gate, nothing at all changes.
  claim if old @stroke.is_waiting_at_gate { identical(self, old self) }

  if not @is_live() or @stroke.is_waiting_at_gate { return }
  move = @stroke.next_move()
  @race.tick(move)
  if edit @ghost is some(rival) { rival.catch_up(@race.ticks()) }
  extend_trail(edit @trail, @race.swimmer.place)
  if @race.gates_passed > @checkpoints.size {
    @checkpoints.push(Frozen.of(Checkpoint { race: @race, stroke: @stroke, trail: @trail }))
  }

  // A loop counts once the swimmer has got to the end of it.
  if move is not :rest and @stroke.swum_loop() is some(lap) {
    if Effect.of(@race.swimmer.shape, lap).skill() is some(skill) { @skills_found.add(skill) }
  }
}

// The race has exactly one tick, in which the hinges make the next move that was planned. It has
// none in a pause, before the first stroke, while it waits at a gate, or once it's finished.
pub spec fn is_one_tick(before: Attempt, after: Attempt) -> Bool {
  is_stopped = before.is_paused or before.race.is_finished()
  move = before.stroke.peek()
  is_waiting = before.stroke.is_waiting_at_gate or (before.race.moves.size == 0 and move is :rest)
  identical(after.race.course, before.race.course)
    and identical(after.ghost?.run, before.ghost?.run)
    and after.is_paused == before.is_paused
    and after.stroke.is_waiting_at_gate == before.stroke.is_waiting_at_gate
    and after.race.moves == before.race.moves + if is_stopped or is_waiting { [] } else { [move] }
}

// It's paused, as by `p`, and asks whether to leave in place of any other prompt. Nothing else is
// different.
pub spec fn is_paused_to_ask(before: Attempt, after: Attempt) -> Bool {
  identical(after, Attempt { ..before, is_paused: true, prompt: :leave })
}

// It shows this prompt, and nothing else is different.
pub spec fn only_prompts(before: Attempt, after: Attempt, prompt: Prompt) -> Bool {
  identical(after, Attempt { ..before, prompt })
}

// The attempt as it was at the latest gate before this tick, where it waits for a notch to be
// planned. Returns none if there's no such gate.
pub fn Attempt.back_at_gate(self, best: read Race?) -> Attempt? {
  claim (result is none) == (race.gates_before(@race) == 0)
  claim if result is some(back) {
    race.is_at_gate(back.race, @race, race.gates_before(@race))
      and identical(back.ghost?.run, best)
      and back.stroke.is_waiting_at_gate
      and back.is_live()
  }

  prove every at, then in @checkpoints {
    (then.race.moves.size < @race.moves.size) == (at < race.gates_before(@race))
  } by {
    race.gates_are_in_order(then.race, @race, at + 1)
  }

  at = try @checkpoints.find_last_where(passed => passed.race.ticks() < @race.ticks())
  then = @checkpoints[at]
  var ghost = if best is some(run) { Ghost.of(run) } else { none }
  if edit ghost is some(rival) { rival.catch_up(then.race.ticks()) }
  Attempt {
    race: then.race,
    ghost,
    stroke: then.stroke.waiting_at_gate(),
    trail: then.trail,
    checkpoints: copy @checkpoints[..=at],
  }
}

pub fn Attempt.loop_effect(self) -> Effect? {
  Effect.of(@stroke.planned_shape, try @stroke.latest_loop())
}

pub fn Attempt.swim_kept(edit self, keys: Kept, key: Number) {
  // A number has no way into the race but the plan, and only while the race is live.
  claim identical(self, Attempt { ..old self, stroke: @stroke, prompt: @prompt })
  claim @prompt == if keys.by_key.has(key) { old @prompt } else { :empty(key) }
  claim if not @is_live() { identical(@stroke, old @stroke) }

  if not keys.by_key.has(key) { @prompt = :empty(key) }
  if @is_live() { @stroke.swim_kept(key, keys.by_key.get(key)) }
}

fn extend_trail(edit trail: List<Place>, place: Place) {
  if trail.last() == place { return }
  trail.push(place)
  if trail.size > trail_length { _ = trail.remove(0) }
}

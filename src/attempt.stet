// One visit to a course: the race, and the stroke that the player is feeding it.
import ./course { Course }
import ./effect { Effect, Skill }
import ./race { Race }
import ./stroke { Stroke }

pub const tick_length = 40ms

pub data Attempt {
  race: Race,
  stroke: Stroke = Stroke.new(),
  is_paused: Bool = false,
  skills_found: Set<Skill> = Set(),
}

pub fn Attempt.new(take course: Course) -> Attempt { Attempt { race: Race.new(course) } }

pub fn Attempt.is_live(self) -> Bool { not @is_paused and not @race.is_finished() }

pub fn Attempt.tick(edit self) {
  if not @is_live() { return }
  move = @stroke.next_move()
  @race.tick(move)

  // A loop counts once the swimmer has got to the end of it.
  if move is not :rest and @race.swimmer.shape == @stroke.planned_shape {
    if @loop_effect()?.skill() is some(skill) { @skills_found.add(skill) }
  }
}

pub fn Attempt.loop_effect(self) -> Effect? {
  Effect.of(@stroke.planned_shape, try @stroke.latest_loop())
}

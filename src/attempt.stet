// One visit to a course: the race, and the stroke that the player is feeding it.
import ./course { Course }
import ./effect { Effect, Skill }
import ./ghost { Ghost }
import ./race { Race }
import ./stroke { Stroke }
import ./swimmer { Place }

pub const tick_length = 40ms
const trail_length = 600

// The swirl of Stirred Pot slowly draws some shapes into its eye, which would finish the course in
// ten minutes or more. So a race in currents is called off after a rest of three. That isn't a rule
// of Race, where it would spoil any saved run that has a longer rest in it.
pub const max_drift_ticks = 4500

pub data Attempt {
  race: Race,
  // The best run as it stood when this attempt began.
  ghost: Ghost?,
  stroke: Stroke = Stroke.new(),
  // The latest places that the swimmer's center has been.
  trail: List<Place> = [],
  // The ticks on the clock since the hinges last moved.
  ticks_at_rest: Size = 0,
  is_paused: Bool = false,
  is_new_best: Bool = false,
  skills_found: Set<Skill> = Set(),
}

pub fn Attempt.new(take course: Course, take ghost: Ghost?) -> Attempt {
  Attempt { race: Race.new(course), ghost }
}

pub fn Attempt.is_live(self) -> Bool {
  not @is_paused and not @race.is_finished() and not @is_called_off()
}

pub fn Attempt.is_called_off(self) -> Bool {
  @ticks_at_rest >= max_drift_ticks
    and not @race.course.currents.is_empty()
    and not @race.is_finished()
}

pub fn Attempt.tick(edit self) {
  if not @is_live() { return }
  move = @stroke.next_move()
  @race.tick(move)
  @ticks_at_rest = if @race.moves.last() == :rest { @ticks_at_rest + 1 } else { 0 }
  @extend_trail()
  if edit @ghost is some(rival) { rival.catch_up(@race.ticks()) }

  // A loop counts once the swimmer has got to the end of it.
  if move is not :rest and @race.swimmer.shape == @stroke.planned_shape {
    if @loop_effect()?.skill() is some(skill) { @skills_found.add(skill) }
  }
}

pub fn Attempt.loop_effect(self) -> Effect? {
  Effect.of(@stroke.planned_shape, try @stroke.latest_loop())
}

fn Attempt.extend_trail(edit self) {
  if @trail.last() == @race.swimmer.place { return }
  @trail.push(@race.swimmer.place)
  if @trail.size > trail_length { _ = @trail.remove(0) }
}

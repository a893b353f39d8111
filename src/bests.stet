// The best run of each course.
import ./race { Race }

pub type Bests { pub readonly by_title: Map<Text, Race> = Map() }
  claim every title, best in @by_title { best.is_finished() and best.course.title == title }

pub fn Bests.new() -> Bests { Bests {} }

pub fn Bests.on(self, title: Str) -> read Race? { @by_title.get(title) }

// Keeps the run and returns true if it's the course's best. In a tie, the earlier run stays.
pub fn Bests.offer(edit self, run: Race) -> Bool {
  spec before = old @by_title
  spec title = run.course.title
  claim result
    == (run.is_finished() and (not before.has(title) or run.moves.size < before[title].moves.size))
  claim if result { identical(@by_title[title], run) } else { identical(@by_title, before) }
  claim every other: Text {
    other == title or identical(@by_title.get(other), before.get(other))
  }

  // No course ever loses its best, or gets a slower one.
  claim every other, best in before {
    @by_title.has(other) and @by_title[other].moves.size <= best.moves.size
  }

  if not run.is_finished() { return false }
  if @on(run.course.title) is some(best) and best.ticks() <= run.ticks() { return false }
  @by_title[run.course.title] = run
  true
}

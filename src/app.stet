// The game's state, and what the player can do to it. It knows nothing about the screen.
import ./attempt { Attempt }
import ./bests { Bests }
import ./course { Course, courses }

pub data App {
  bests: Bests = Bests.new(),
  // The titles of the courses whose best run hasn't been saved yet.
  unsaved: Set<Text> = Set(),
  // What went wrong in loading or saving, if anything did.
  warning: Text = "",
  selected: Size = 0,
  // This is none in the menu.
  attempt: Attempt? = none,
}

pub fn App.course(self) -> read Course { courses[@selected] }

// Goes round from the last course to the first, and back.
pub fn App.move_selection(edit self, places: Int) {
  @selected = (@selected + places).floor_mod(courses.size)
}

pub fn App.start(edit self) {
  @attempt = Attempt.new(@course(), @bests.on(@course().title))
}

pub fn App.is_swimming(self) -> Bool { @attempt is some(current) and current.is_live() }

pub fn App.tick(edit self) {
  edit current = @attempt else return
  current.tick()
  if @bests.offer(current.race) {
    current.is_new_best = true
    @unsaved.add(current.race.course.title)
  }
}

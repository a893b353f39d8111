// The game's state, and what the player can do to it. It knows nothing about the screen.
import ./attempt { Attempt }
import ./course { Course, courses }

pub data App {
  selected: Size = 0,
  // This is none in the menu.
  attempt: Attempt? = none,
}

pub fn App.course(self) -> read Course { courses[@selected] }

// Goes round from the last course to the first, and back.
pub fn App.move_selection(edit self, places: Int) {
  @selected = (@selected + places).floor_mod(courses.size)
}

pub fn App.start(edit self) { @attempt = Attempt.new(@course()) }

pub fn App.tick(edit self) {
  if edit @attempt is some(current) { current.tick() }
}

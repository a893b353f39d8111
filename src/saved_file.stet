// The files that the game saves, and what's waiting to be written to them.
import ./course { courses }
import ./kept { Number }

// A course's best run goes by the course's title.
pub type SavedFile = best(Text) | loops

pub fn SavedFile.all() -> List<SavedFile> {
  races = courses.filter(course => not course.is_practice())
  races.map(course => SavedFile.best(course.title)) + [SavedFile.loops]
}

// What a report calls the file.
pub fn SavedFile.contents(self) -> Text {
  match self {
    :best(title) => "your best run of {title}"
    :loops => "your loops"
  }
}

// What a list of the files in trouble calls it.
pub fn SavedFile.title(self) -> Str {
  match self {
    :best(title) => title
    :loops => "Your loops"
  }
}

// Everything that has changed in this game, and hasn't been saved since.
pub data Unsaved {
  // The titles of the courses that have a new best.
  bests: Set<Text> = Set(),
  // The keys that have a new loop. The others aren't written, since another game may have saved
  // them.
  loops: Set<Number> = Set(),
}

pub fn Unsaved.is_empty(self) -> Bool { @bests.is_empty() and @loops.is_empty() }

// The bests' files come first.
pub fn Unsaved.files(self) -> List<SavedFile> {
  var files = @bests.map(title => SavedFile.best(title))
  if not @loops.is_empty() { files.push(:loops) }
  files
}

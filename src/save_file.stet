// The file that a week is kept in.
import io
import ./app { App }
import ./diary { Diary }

// A whole week takes about 11 KB, so a file that's larger than this needn't be read.
const max_bytes = 1 << 20

pub type NotAWeek {}

pub type SaveFile {
  path: Path,
  saved: Diary? = none,  // what this run last wrote there
}

pub fn SaveFile.new(path: Path) -> SaveFile { SaveFile { path } }

// Returns none if there's no such file yet.
pub fn SaveFile.load(self) -> App? {
  found = io.stat(@path) else return none

  // Reading a named pipe could wait forever.
  if found.kind is not :file or found.size > max_bytes { fail NotAWeek {} }
  diary = Diary.decode(io.read(@path, max_bytes)) else fail NotAWeek {}
  App.resume(diary) else fail NotAWeek {}
}

// Saves the week, unless it's as this run last saved it.
pub fn SaveFile.keep(edit self, app: App) {
  week = app.week else return
  if @saved == week.diary { return }

  // A signal cancels the screen's task, which would otherwise make this fail.
  as_cleanup(() => io.save(@path, week.diary.encode()))
  @saved = week.diary
}

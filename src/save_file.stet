// The file that a week is kept in.
import io
import ./app { App }
import ./diary { Diary }

// A whole week takes under 10 KB, so a file that's larger than this needn't be read.
const max_bytes = 1 << 20

pub type NotAWeek {}

pub type SaveFile {
  path: Path,
  saved: Diary? = none,  // what this run last wrote there
}

pub fn SaveFile.new(path: Path) -> SaveFile { SaveFile { path } }

// Returns none if there's no such file yet.
pub fn SaveFile.load(self) -> App? {
  contents = io.read(@path, max_bytes) catch e {
    if e.reason is :missing { return none }
    if e.reason is :too_large { fail NotAWeek {} }
    fail e
  }

  diary = Diary.decode(contents) else fail NotAWeek {}
  App.resume(diary) else fail NotAWeek {}
}

// Saves the week, unless it's as this run last saved it.
pub fn SaveFile.keep(edit self, app: App) {
  week = app.week else return
  if @saved == week.diary { return }

  // A signal cancels the screen's task, which would otherwise make this fail.
  as_cleanup(() => io.save(@path, week.diary.encode()))
  @saved = week.diary
}

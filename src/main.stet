// hooves [--seed N] [--week FILE]
//
// Plays Breakfast Among the Hooves on the terminal until the user quits.
import cli
import io
import screen_io { ScreenIo }
import terminal
import extra/term_ui as ui
import ./app { App }
import ./save_file { NotAWeek, SaveFile }
import ./view

// Forage as a cattle egret, on the grasshoppers that a herd stirs up.
//
// A week is seven mornings. You start with a reserve of 80, and at nine it gains that morning's
// catch and loses 35. Below 0 the week is lost, and otherwise what's left after the seventh is your
// score. Between mornings, t stays in the same pasture, and n flies to a fresh one for 15.
//
// The week is saved in FILE after every move. If FILE exists, the week goes on from there, and
// --seed is ignored. Without --week, you play one morning at a time and nothing is saved.
data Options {
  seed: u32?,       // play the morning that has this number, or start a week with it
  week: cli.File?,  // play a week, and keep it in FILE
}

Options is cli.Cli { seed as "--seed N", week as "--week FILE" }

// A morning that's picked at random has a number short enough to remember.
const random_seeds = 100_000

// How long the program has to finish after a signal such as SIGTERM.
const time_to_stop = 5s

data Game {
  app: App,
  file: SaveFile? = none,
  failure: io.Error? = none,  // why the week couldn't be saved, which ends the game
}

// Picks up the week that's in the file, or else starts one. Either way it's saved at once, so that
// no move is asked for that couldn't be kept.
fn open_week(path: Path, seed: u32) -> Game {
  var file = SaveFile.new(path)
  app = file.load() else with_guide(App.new_week(seed))
  file.keep(app)
  Game { app, file }
}

fn with_guide(take app: App) -> App {
  app.open_guide()
  app
}

// This runs for each key, so that key is saved before it's drawn, and before the next is taken.
fn show_and_save(edit game: Game) {
  view.show(edit game.app)
  edit file = game.file else return
  if game.failure is not none { return }
  file.keep(game.app) catch e {
    game.failure = e
    ui.quit()
  }
}

// Takes over the terminal, runs the view until it ends, and then puts the terminal back.
fn run_on_screen(edit game: Game) -> ui.Ending {
  (ending, received) = terminal.full_screen(time_to_stop, screen => with ScreenIo = screen.io() {
    ui.run(
      edit game,
      ui.Options { uses_mouse: false },
      (edit draft, edit provider) => with ui.View = edit provider { show_and_save(edit draft) },
    )
  })

  // If a signal stopped the program, it exits by that signal once main has returned.
  if received is some(signal) { Signals.exit_with_signal(signal) }
  ending
}

fn report_file(failure: io.Error) -> u8 {
  io.report(1, "hooves: can't read or write the week in {failure}")
}

pub fn main() -> u8 {
  options = cli.read<Options>("hooves") catch e { return cli.report(e) }
  seed = options.seed else u32(Random.below(random_seeds))
  var game = if options.week is some(file) {
    open_week(file.path(), seed) catch e {
      return match e {
        NotAWeek(_) => io.report(1, "hooves: {file} isn't a saved week")
        io.Error(failure) => report_file(failure)
      }
    }
  } else {
    Game { app: with_guide(App.new(seed)) }
  }

  ending = run_on_screen(edit game) catch e {
    return io.report(1, "hooves: can't use the terminal: {e}")
  }

  if game.failure is some(failure) { return report_file(failure) }
  match ending {
    :quit => 0
    :interrupted => 130  // as a shell reports Ctrl-C
  }
}

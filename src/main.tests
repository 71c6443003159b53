// These tests run the real main on a fake terminal. Time is simulated, so waiting takes no time.
import sockets { FakeSignals }
import system { FakeEnv, FakeLog, FakeStdin, FakeStdout }
import unix { FakeTerminal }
import ./screen/reader { escape }

with Env = FakeEnv.new(),
  Log = FakeLog.new(),
  Signals = FakeSignals.new(),
  Stdin = FakeStdin { input: [], stays_open: true },
  Stdout, Console = FakeStdout.new(),
  Terminal = FakeTerminal.new()

// The game opens at its guide, which Esc closes however many pages it has.
fn close_guide() { Stdin.after(1s, escape) }

test "Esc quits, and the terminal is put back" {
  // If the Esc were lost, the program would rightly keep running.
  run_as_written()
  close_guide()
  Stdin.after(2s, escape)
  expect main() == 0 and Terminal.mode is :normal
  expect Stdout.out.contains("BREAKFAST") and Stdout.out.contains("Bess")
}

test "Ctrl-C isn't a success" {
  run_as_written()
  Stdin.after(1s, "\x03")
  expect main() == 130
}

test "the terminal is put back after SIGTERM" {
  run_as_written()  // If the signal were lost, the program would rightly keep running.
  Signals.after(1s, :term)
  _ = main()
  expect Terminal.mode is :normal and Signals.exit_signal == :term
}

test "it says so if there's no terminal" {
  Terminal.attached = false
  expect main() == 1 and Log.lines.any(line => line.contains("can't use the terminal"))
}

test "--seed chooses the morning" {
  run_as_written()
  Env.arguments = ["--seed", "4321"]
  close_guide()
  Stdin.after(2s, "s".repeat(180))
  Stdin.after(3s, escape)
  expect main() == 0 and Stdout.out.contains("4321")
}

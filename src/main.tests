// These tests run the real main on a fake terminal. Time is simulated, so waiting takes no time.
import sockets { FakeSignals }
import system { FakeEnv, FakeLog, FakeStdin, FakeStdout }
import unix { FakeTerminal }
import extra/tui

with Env = FakeEnv.new(),
  Log = FakeLog.new(),
  Signals = FakeSignals.new(),
  Stdin = FakeStdin { input: [], stays_open: true },
  Stdout, Console = FakeStdout.new(),
  Terminal = FakeTerminal.new()

test "q quits, and the terminal is put back" {
  // If the q were lost, the program would rightly keep running.
  run_as_written()
  Stdin.after(2s, "q")
  expect main() == 0 and Terminal.mode is :normal
  expect Stdout.out.contains("Fossils")
}

test "Ctrl-C isn't a success" {
  run_as_written()
  Stdin.after(1s, "\x03")
  expect main() == 130
}

test "the terminal is put back after SIGTERM" {
  run_as_written()  // If the signal were lost, the program would rightly keep running.
  Signals.after(1s, :term)
  _ = main()
  expect Terminal.mode is :normal and Signals.exit_signal == :term
}

test "it says so if there's no terminal" {
  Terminal.attached = false
  expect main() == 1 and Log.lines.any(line => line.contains("can't use the terminal"))
}

test "a puzzle's number has to be a whole number" {
  Env.arguments = [each("-1", "seven", "18446744073709551616")]
  expect main() == 2 and Terminal.mode is :normal
}

test "Esc and a quick second key are read as two keys" {
  run_as_written()
  Stdin.after(1s, "\x1bq")
  expect main() == 0
}

// Returns what the terminal showed just before it was put back.
fn last_screen() -> Text {
  var screen = tui.Pane.new(80, 24, 0)
  _ = screen.push(Stdout.out.cut_bytes("\x1b[?1049l").0)
  screen.frame(0).text()
}

test "it opens on the rules of the puzzle that was asked for" {
  run_as_written()
  number = each("0", "123456", "18446744073709551615")
  Env.arguments = [number]
  Stdin.after(1s, "q")
  expect main() == 0
  expect last_screen().contains("Puzzle {number} ") and last_screen().contains("A tie wins.")
}

test "without a number, it picks a puzzle at random" {
  run_as_written()
  Random.below.answer_next(654_321)
  Stdin.after(1s, "q")
  expect main() == 0 and last_screen().contains("Puzzle 654321 ")
}

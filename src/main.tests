// These tests run the real main on a fake terminal. Time is simulated, so waiting takes no time.
import sim
import sockets { FakeSignals }
import system { FakeEnv, FakeLog, FakeStdin, FakeStdout }
import unix { FakeTerminal }
import extra/tui
import ./keyboard { down, escape, left, right, up }

with Env = FakeEnv.new(),
  Log = FakeLog.new(),
  Signals = FakeSignals.new(),
  Stdin = FakeStdin { input: [], stays_open: true },
  Stdout, Console = FakeStdout.new(),
  Terminal = FakeTerminal.new()

test "q quits, and the terminal is put back" {
  // If the q were lost, the program would rightly keep running.
  run_as_written()
  Stdin.after(2s, "q")
  expect main() == 0 and Terminal.mode is :normal
  expect Stdout.out.contains("Fossils")
}

test "Ctrl-C isn't a success" {
  run_as_written()
  Stdin.after(1s, "\x03")
  expect main() == 130
}

test "the terminal is put back after SIGTERM" {
  run_as_written()  // If the signal were lost, the program would rightly keep running.
  Stdin.after(1s, each("j", "\rs"))  // With a game under way, it still doesn't ask.
  Signals.after(2s, :term)
  _ = main()
  expect Terminal.mode is :normal and Signals.exit_signal == :term and left_behind().is_empty()
  expect not Stdout.out.contains("Quit, and lose")
}

test "it says so if there's no terminal" {
  Terminal.attached = false
  expect main() == 1 and Log.lines.any(line => line.contains("can't use the terminal"))
}

test "a puzzle's number has to be a whole number" {
  Env.arguments = [each("-1", "seven", "18446744073709551616")]
  expect main() == 2 and Terminal.mode is :normal and not Stdout.out.contains("That was puzzle")
}

// Returns what the terminal showed just before it was put back.
fn last_screen() -> Text {
  var screen = tui.Pane.new(80, 24, 0)
  _ = screen.push(Stdout.out.cut_bytes("\x1b[?1049l").0)
  screen.frame(0).text()
}

test "it opens on the rules of the puzzle that was asked for" {
  run_as_written()
  number = each("0", "123456", "18446744073709551615")
  Env.arguments = [number]
  Stdin.after(1s, "q")
  expect main() == 0
  expect last_screen().contains("Puzzle {number} ") and last_screen().contains("A tie wins.")
}

test "without a number, it picks a puzzle at random" {
  run_as_written()
  Random.below.answer_next(654_321)
  Stdin.after(1s, "q")
  expect main() == 0 and last_screen().contains("Puzzle 654321 ")
}

// Returns what the program has left in the terminal.
fn left_behind() -> Text {
  var screen = tui.Pane.new(80, 24, 0)
  _ = screen.push(Stdout.out)
  screen.frame(0).text().trim_end()
}

data Run { exit_code: u8, screen: Text }

// Plays a puzzle with the help closed, typing each of `keys` a second after the last. If the
// program is still running after that, it gets a Ctrl-C.
fn play(keys: [Text], number: u64 = 1) -> Run {
  run_as_written()
  (Env.arguments, Stdout.out, Stdin.scheduled) = (["{number}"], [], [])
  for at, burst in [Text("\r")] + keys + [Text("\x03")] { Stdin.after(1s * (at + 1), burst) }
  exit_code = main()
  expect Terminal.mode is :normal
  Run { exit_code, screen: last_screen() }
}

fn screen_after(keys: [Text]) -> Text {
  run = play(keys)
  expect run.exit_code == 130
  run.screen
}

fn asks_to_quit(screen: Str) -> Bool {
  screen.lines()[22..24].map(line => Text(line.trim()))
    == ["Quit, and lose this game?", "y quit  n keep playing"]
}

fn is_arranging(screen: Str) -> Bool { screen.lines()[23].contains("Enter pick up") }

const galella_beside_lumax = "jjjjjj\rjjjj\r"
const to_fenopus = "jjjjj"
const own_73 = "Your tree        17×3 +  22 =   73"

test "the first move in README.md scores what it says" {
  holding = down.repeat(6) + "\r" + down.repeat(4)
  expect ["»Galella", "▸Lumax", "If dropped here  17×3 +  22 =   73"].all(
    text => screen_after([holding]).contains(text)
  )
  expect screen_after([holding, "\r"]).contains(own_73)
}

test "after a move q asks, and only y, n and Esc answer" {
  question = screen_after([galella_beside_lumax, "q"])
  expect asks_to_quit(question) and question.contains(own_73)
  expect screen_after([galella_beside_lumax, "q", "q", "d", "u", "f", "\r"]) == question

  resumed = screen_after([galella_beside_lumax, "qqduf\r", each("n", escape)])
  expect resumed == screen_after([galella_beside_lumax]) and resumed.contains("3 digs left")
}

test "q still asks once the move is undone, and y quits" {
  question = screen_after([galella_beside_lumax, "qnu", "q"])
  expect asks_to_quit(question) and question.contains("Your tree        19×3 +  25 =   82")
  expect play([galella_beside_lumax, "qnu", "q", "y"]).exit_code == 0
}

test "keys that are refused or change nothing don't make q ask" {
  expect play(["dmug2", "\r\r", "q"]).exit_code == 0
}

test "q asks after just a swap, a dig or a search" {
  expect asks_to_quit(screen_after([each("s", to_fenopus + "d", left + "m"), "q"]))
}

test "playing on keeps the find that was showing" {
  resumed = screen_after([left + "m", "q", "n"])
  expect resumed.contains("2 digs left") and resumed.contains("Ancestor A of")
}

test "q puts a held branch back before it asks" {
  holding = galella_beside_lumax + "j\rjjjjj"
  expect ["»Abax", "▸Huxax", "If dropped here"].all(text => screen_after([holding]).contains(text))

  question = screen_after([holding, "q"])
  expect asks_to_quit(question) and not question.contains("If dropped here")

  resumed = screen_after([holding, "q", escape])
  expect is_arranging(resumed) and resumed.contains(own_73)
  expect resumed.contains("▸Abax") and not resumed.contains("»")
}

test "q closes the help, or the question before finishing, before it asks" {
  keys = galella_beside_lumax + each("?q", "?qnfq")
  expect screen_after([keys]) == screen_after([galella_beside_lumax + "q"])
  expect play([keys, "y"]).exit_code == 0 and not Stdout.out.contains("real families")
}

test "after the finish, and in the next puzzle, q quits at once" {
  expect play([galella_beside_lumax, each("fy", "fyn"), "q"]).exit_code == 0
}

fn resize_after(time: Duration, columns: Int, rows: Int) {
  Terminal.after(time, columns, rows)
  Signals.after(time, :winch)
}

test "q goes by the size that the window has now" {
  sim.set_max_delay(0ms)  // Otherwise the q could overtake the signal that's sent just before it.
  resize_after(2500ms, 60, 20)
  is_restored = each(false, true)
  if is_restored { resize_after(2999ms, 80, 24) }
  expect play([galella_beside_lumax, "q"]).exit_code == if is_restored { 130 } else { 0 }
}

test "the question waits while the window is too small, where q quits at once" {
  question = screen_after(["sq"])
  resize_after(2500ms, 79, 24)
  expect screen_after(["sq", "yn"])
    .contains("Make the terminal at least 80 by 24, or press q to quit.")

  Terminal.after(0s, 80, 24)  // The next run starts in a window that fits.
  resize_after(2500ms, 79, 24)
  resize_after(3500ms, 80, 24)
  expect asks_to_quit(question) and screen_after(["sq", "yn"]) == question

  resize_after(2500ms, 79, 24)
  expect play(["sq", "q"]).exit_code == 0 and left_behind() == "That was puzzle 1."
}

test "q, y and Ctrl-C leave the puzzle's number in the terminal" {
  (keys, exit_code, number) = each(
    (galella_beside_lumax + "qnuqy", 0, 1),
    (Text("dmug2\r\rq"), 0, 1),
    (galella_beside_lumax + "fyq", 0, 1),
    (galella_beside_lumax + "fynq", 0, 2),
    (galella_beside_lumax + "\x03", 130, 1),
    (galella_beside_lumax + "q\x03", 130, 1),
  )

  expect play([keys]).exit_code == exit_code and left_behind() == "That was puzzle {number}."
}

test "so does q in puzzle 0, after the last puzzle" {
  expect play(["fyn", "q"], u64.max_value()).exit_code == 0
  expect left_behind() == "That was puzzle 0."
}

test "so do q and Ctrl-C in a window that's too small" {
  resize_after(2500ms, 60, 20)
  (key, exit_code) = each(("q", 0), ("\x03", 130))
  expect play([galella_beside_lumax, key]).exit_code == exit_code
  expect left_behind() == "That was puzzle 1."
}

test "so does q on the opening help of a random puzzle" {
  run_as_written()
  Random.below.answer_next(654_321)
  Stdin.after(1s, "q")
  expect main() == 0 and left_behind() == "That was puzzle 654321."
}

const bursts: List<Text> = ["j", "\r", "s", "d", "hm", "?", "f", "y", "n", "fyn", "q", "\x03"]

type Burst = Int where 0 <= it < bursts.size
type Bursts = List<Burst> where it.size <= 12

test "however keys end a session, the line names its last puzzle" (number: u64, typed: Bursts) {
  run = play(typed.map(at => bursts[at]) + [Text(each("qy", "\x03"))], number)
  (_, some(status)) = run.screen.cut_text("Puzzle ") else panic("the screen has no number")
  expect left_behind() == "That was puzzle {status.cut(' ').0}."
}

test "Alt-d, Alt-q, Alt-f and Alt-1 leave the screen as it was" {
  screen = screen_after([to_fenopus, escape + each("d", "q", "f", "1")])
  expect screen == screen_after([to_fenopus]) and screen.contains("3 digs left")
}

test "Esc alone puts a branch back, and d a second later digs" {
  expect screen_after([to_fenopus, "\r", escape]) == screen_after([to_fenopus])
  expect screen_after([to_fenopus, "\r", escape, "d"]).contains("2 digs left")
}

test "wherever it's typed, an Esc with another key right behind it draws nothing new" {
  place = Text(each("", "?", "\r", "hm", "f", "sq", "fy", "fy\t", "fy\tr"))
  _ = screen_after([place])
  undisturbed = Stdout.out

  printable = List.filled_by(95, at => "{Char(u8(' ' + at))}")
  keys = printable + ["\r", "\t", up, down, right, left]
  _ = screen_after([place] + keys.map(key => escape + key))
  expect Stdout.out == undisturbed
}

test "nor does Ctrl-C act right behind an Esc" {
  expect play([escape + "\x03", "q"]).exit_code == 0
}

test "the game under way stays as it was then, and another Ctrl-C quits" {
  swapped = screen_after(["s"])
  expect play(["s", escape + "\x03", "\x03"]) == Run { exit_code: 130, screen: swapped }
  expect left_behind() == "That was puzzle 1."
  expect asks_to_quit(screen_after(["s", escape + "\x03", "q"]))
}

test "Esc twice in a row is still Esc" {
  expect screen_after([to_fenopus, "\r", escape + escape]) == screen_after([to_fenopus])
}

// Types into the built program, PROGRAM, on a terminal of its own, and checks what it draws.
// It makes a search, wins one game by going back to its best tree, sees the history both ways,
// starts the next game and quits that when it's asked.
import exec
import net
import settings
import tasks
import extra/tui

// Plays the program's output on `screen`, which is a terminal emulator, until that shows `text`.
fn wait_for(terminal: net.Conn, edit screen: tui.Pane, text: Str) {
  while not screen.frame(0).text().contains(text) {
    output = tasks.limit_waits(10s, () => terminal.next()) catch _ { none }
    _ = screen.push(output else panic("it didn't show {text}, but {screen.frame(0).text()}"))
  }
}

fn main() {
  program = settings.program("PROGRAM") else panic("PROGRAM isn't set")
  options = exec.Start {
    input: :terminal,
    output: :terminal,
    rows: 24,
    columns: 80,
    input_permit: exec.any_input(),
  }

  :started(child) = exec.start("{program} 1", options) else panic("it didn't start")
  terminal = Exec.stream(child, :input) else panic("it has no terminal")
  var screen = tui.Pane.new(80, 24, 0)
  wait_for(terminal, edit screen, "A tie wins.")
  terminal.add("\r".bytes)
  wait_for(terminal, edit screen, "24 points too many")

  // This ends with the cursor back on the first fossil.
  terminal.add("khm".bytes)
  wait_for(terminal, edit screen, "Ancestor A of 7")
  terminal.add("aj".bytes)

  // One dig and five moves win puzzle 1.
  for keys in [
    "jjd",
    "jjh\rjjjjjjjjj\r",
    "jjjj\rjjjjhhh\r",
    "jjjh\rjjjj\r",
    "jjjjjjjjjh\rjjjjj\r",
    "jjjj\rjjhh\r",
  ] {
    terminal.add(keys.bytes)
  }

  // One more move spoils that tree.
  terminal.add("j\rjjjjj\r".bytes)
  wait_for(terminal, edit screen, "Best so far (g)")
  terminal.add("g".bytes)
  wait_for(terminal, edit screen, "Back to your best tree.")
  terminal.add("fy".bytes)
  wait_for(terminal, edit screen, "You win!")
  terminal.add("\t".bytes)
  wait_for(terminal, edit screen, "These totals are what happened.")
  terminal.add("r".bytes)
  wait_for(terminal, edit screen, "Ancestors and changes are guesses.")
  terminal.add("a".bytes)
  wait_for(terminal, edit screen, "Ancestor A of 7")
  terminal.add("n".bytes)
  wait_for(terminal, edit screen, "Puzzle 2")
  terminal.add("sq".bytes)
  wait_for(terminal, edit screen, "Quit, and lose this game?")
  terminal.add("y".bytes)
  wait_for(terminal, edit screen, "That was puzzle 2.")

  // Read to the end, since it can't end while the terminal's buffer is full.
  while tasks.limit_waits(10s, () => terminal.next()) is not none {}
  if not exec.wait_for_end(child) is :exited(0) { panic("it didn't end cleanly") }
}

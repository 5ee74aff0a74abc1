// Types into the built program, PROGRAM, on a terminal of its own, and checks what it draws.
import error
import exec
import io
import net
import settings
import tasks
import extra/tui

// Plays the program's output on `screen`, which is a terminal emulator, until that shows `text`.
fn wait_for(terminal: net.Conn, edit screen: tui.Pane, text: Str) {
  while not screen.frame(0).text().contains(text) {
    output = tasks.limit_waits(10s, () => terminal.next()) catch _ { none }
    _ = screen.push(output else panic("it didn't show {text}, but {screen.frame(0).text()}"))
  }
}

// Starts the program, lets `session` type into it, and then quits from the run that's showing.
fn on_terminal(command: exec.Command, session: fn(net.Conn, edit tui.Pane) fails error.Error) {
  options = exec.Start {
    input: :terminal,
    output: :terminal,
    rows: 24,
    columns: 80,
    input_permit: exec.any_input(),
  }

  :started(child) = exec.start(command, options) else panic("it didn't start")
  terminal = Exec.stream(child, :input) else panic("it has no terminal")
  var screen = tui.Pane.new(80, 24, 0)
  session(terminal, edit screen)
  terminal.add("q".bytes)

  // Read to the end, since it can't end while the terminal's buffer is full.
  while tasks.limit_waits(10s, () => terminal.next()) is not none {}
  if not exec.wait_for_end(child) is :exited(0) { panic("it didn't end cleanly") }
}

fn run_the_library(terminal: net.Conn, edit screen: tui.Pane) {
  wait_for(terminal, edit screen, "Scenarios 17/17")
  terminal.add("swts\r ".bytes)
  wait_for(terminal, edit screen, "client submits A1: 13 bytes at 1000")
  terminal.add("p".bytes)
  wait_for(terminal, edit screen, "ring stores 5 of A1's 13 bytes")
  terminal.add("v".bytes)
  wait_for(terminal, edit screen, "PASS")
  terminal.add("\x1b".bytes)
  wait_for(terminal, edit screen, "Scenarios")

  // This is the longest scenario, here with a planted bug.
  terminal.add("\x15everything\t\rv".bytes)
  wait_for(terminal, edit screen, "FAIL")
}

fn open_the_longest_run(terminal: net.Conn, edit screen: tui.Pane) {
  wait_for(terminal, edit screen, "Scenarios 18/18")
  start = Clock.monotonic()
  terminal.add("\r".bytes)
  wait_for(terminal, edit screen, "step 0/1005")
  if Clock.monotonic() - start > 2s { panic("it took over two seconds to open") }
  terminal.add("v".bytes)
  wait_for(terminal, edit screen, "PASS")
}

fn main() {
  program = settings.program("PROGRAM") else panic("PROGRAM isn't set")
  on_terminal(program, run_the_library)

  // The file is as large as it may be, and so is its scenario.
  faults = List.filled_by(255, index => "fault {index + 1} cut 1 stall 7\n").join("")
  slow = "scenario slow\n" + "write abcdefghijklmn\n".repeat(9) + faults
  io.save("slow.txt", slow.pad_end(100_000, '#'))
  on_terminal("{program} slow.txt", open_the_longest_run)
}

// These tests run the real main on a fake terminal. Time is simulated, so waiting takes no time.
import sockets { FakeSignals }
import system { FakeEnv, FakeLog, FakeStdin, FakeStdout }
import unix { FakeTerminal }
import extra/tui

with Env = FakeEnv.new(),
  Log = FakeLog.new(),
  Signals = FakeSignals.new(),
  Stdin = FakeStdin { input: [], stays_open: true },
  Stdout, Console = FakeStdout.new(),
  Terminal = FakeTerminal.new()

test "Escape quits, and the terminal is put back" {
  // If the key were lost, the program would rightly keep running.
  run_as_written()
  Stdin.after(1s, "\x1b")
  expect main() == 0 and Terminal.mode is :normal
  expect Stdout.out.contains("clean-run")
}

test "Ctrl-C isn't a success" {
  run_as_written()
  Stdin.after(1s, "\x03")
  expect main() == 130
}

test "Ctrl-C still quits after a run that was cut off" {
  run_as_written()
  Stdin.after(1s, "drop-completion" + "\t".repeat(7) + "\rv")
  Stdin.after(2s, "\x1b")
  Stdin.after(3s, "\x03")
  expect main() == 130 and Stdout.out.contains("never finished")
}

test "the terminal is put back after SIGTERM" {
  run_as_written()  // If the signal were lost, the program would rightly keep running.
  Signals.after(1s, :term)
  _ = main()
  expect Terminal.mode is :normal and Signals.exit_signal == :term
}

test "it says so if there's no terminal" {
  Terminal.attached = false
  expect main() == 1 and Log.lines.any(line => line.contains("can't use the terminal"))
}

data Ran { exit_code: u8 = 0, lines: List<Text> = [], error: Text = "" }

// Runs main to its end, with no terminal.
fn command(arguments: Str) -> Ran {
  Env.arguments = arguments.words().map(word => copy word)
  Terminal.attached = false
  Stdout.out.clear()
  Log.lines.clear()
  exit_code = main()
  lines = Stdout.out.utf8_lossy().lines().map(line => copy line)
  Ran { exit_code, lines, error: Log.lines.join("\n") }
}

test "the check runs the library in the picker's order" {
  lines = library.scenarios.map(scenario => {
    word = if scenario.name.ends_with("-until-abandoned") { "ABANDONED" } else { "PASS" }
    "{scenario.name}: {word}"
  })

  expect lines[0] == "clean-run: PASS"
  expect command("--check") == Ran { lines: lines + ["17 checked, 0 bad"] }
}

test "the check runs the client that's named" {
  ran = command("--check --client waits-forever")
  expect ran.lines.has("drop-completion: FAIL: A1 was silently lost")
  expect ran.lines.has("delay-past-resubmit: PASS (fault 3 never struck)")
  expect ran.lines.has("stall-until-abandoned: PASS")
  expect ran.lines.last() == "17 checked, 5 bad" and ran.exit_code == 1
  expect command("--check --client correct") == command("--check")
}

// Plays main's output on a terminal emulator, up to where it leaves the full screen.
fn last_screen() -> Text {
  var pane = tui.Pane.new(80, 24, 0)
  _ = pane.push(Stdout.out.cut_bytes("\x1b[?1049l").0)
  pane.frame(0).text()
}

test "the screen starts with the client that's named" {
  run_as_written()
  bug = each(Bug.all)
  Env.arguments = ["--client", bug.title]
  Stdin.after(1s, "\x1b")
  expect main() == 0 and last_screen().contains("Client: {bug.title}.")
}

test "any other client is refused, with the nine names" {
  ran = command(each("--check ", "") + "--client " + each("nobody", "skips_a_byte", "Correct"))
  expect ran.exit_code == 2 and ran.lines.is_empty()
  expect ran.error.contains(
    "correct, restarts, skips-a-byte, ignores-count, retries-blindly, assumes-order, "
      + "gives-up-quietly, waits-forever, reports-again"
  )
}

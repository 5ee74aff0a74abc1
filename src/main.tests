// These tests run the real main on a fake terminal. Time is simulated, so waiting takes no time.
import sockets { FakeSignals }
import system { FakeEnv, FakeLog, FakeStdin, FakeStdout }
import unix { FakeTerminal }

with Env = FakeEnv.new(),
  Log = FakeLog.new(),
  Signals = FakeSignals.new(),
  Stdin = FakeStdin { input: [], stays_open: true },
  Stdout, Console = FakeStdout.new(),
  Terminal = FakeTerminal.new()

test "Escape quits, and the terminal is put back" {
  // If the key were lost, the program would rightly keep running.
  run_as_written()
  Stdin.after(1s, "\x1b")
  expect main() == 0 and Terminal.mode is :normal
  expect Stdout.out.contains("clean-run")
}

test "Ctrl-C isn't a success" {
  run_as_written()
  Stdin.after(1s, "\x03")
  expect main() == 130
}

test "Ctrl-C still quits after a run that was cut off" {
  run_as_written()
  Stdin.after(1s, "drop-completion" + "\t".repeat(7) + "\rv")
  Stdin.after(2s, "\x1b")
  Stdin.after(3s, "\x03")
  expect main() == 130 and Stdout.out.contains("never finished")
}

test "the terminal is put back after SIGTERM" {
  run_as_written()  // If the signal were lost, the program would rightly keep running.
  Signals.after(1s, :term)
  _ = main()
  expect Terminal.mode is :normal and Signals.exit_signal == :term
}

test "it says so if there's no terminal" {
  Terminal.attached = false
  expect main() == 1 and Log.lines.any(line => line.contains("can't use the terminal"))
}

data Ran { exit_code: u8 = 0, lines: List<Text> = [], error: Text = "" }

// Runs main to its end, with no terminal.
fn command(arguments: Str) -> Ran {
  Env.arguments = arguments.words().map(word => copy word)
  Terminal.attached = false
  Stdout.out.clear()
  Log.lines.clear()
  exit_code = main()
  lines = Stdout.out.utf8_lossy().lines().map(line => copy line)
  Ran { exit_code, lines, error: Log.lines.join("\n") }
}

test "the check runs the library in the picker's order" {
  lines = library.scenarios.map(scenario => {
    word = if scenario.name.ends_with("-until-abandoned") { "ABANDONED" } else { "PASS" }
    "{scenario.name}: {word}"
  })

  expect lines[0] == "clean-run: PASS"
  expect command("--check") == Ran { lines: lines + ["17 checked, 0 bad"] }
}

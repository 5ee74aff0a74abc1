// Runs the real main on a fake terminal and disk, for any tests that say `with main`. Time is
// simulated, so waiting takes no time.
import sockets { FakeSignals }
import system { FakeDisk, FakeEnv, FakeLog, FakeStdin, FakeStdout }
import unix { FakeStderr, FakeTerminal }
import extra/tui

with Env = FakeEnv.new(),
  Fs, Disk, FileInfo, FileControl = FakeDisk.new(),
  Log = FakeLog.new(),
  Signals = FakeSignals.new(),
  Stderr = FakeStderr {},
  Stdin = FakeStdin { input: [], stays_open: true },
  Stdout, Console = FakeStdout.new(),
  Terminal = FakeTerminal.new()

pub data Ran { exit_code: u8 = 0, lines: List<Text> = [], error: Text = "" }

// Runs main to its end, with no terminal.
pub fn command(arguments: Str) -> Ran {
  Env.arguments = arguments.words().map(word => copy word)
  Terminal.attached = false
  Stdout.out.clear()
  Stderr.bytes.clear()
  Log.lines.clear()
  exit_code = main()
  lines = Stdout.out.utf8_lossy().lines().map(line => copy line)
  Ran { exit_code, lines, error: Stderr.bytes.utf8_lossy() + Log.lines.join("\n") }
}

// Plays main's output on a terminal emulator, up to where it leaves the full screen.
pub fn last_screen() -> Text {
  var pane = tui.Pane.new(80, 24, 0)
  _ = pane.push(Stdout.out.cut_bytes("\x1b[?1049l").0)
  pane.frame(0).text()
}

// Returns the screen that these keys lead to, before the user quits.
pub fn screen_after(arguments: Str, keys: Str, quit: Str = "q") -> Text {
  run_as_written()
  Env.arguments = arguments.words().map(word => copy word)
  Stdin.after(1s, keys)
  Stdin.after(2s, quit)
  expect main() == 0
  last_screen()
}

// The Verdict panel's title, or "" if it isn't on the screen.
pub fn verdict_title(screen: Str) -> Text {
  top = screen.lines().first_where(row => row.starts_with("╭ Verdict")) else return ""
  top.trim_prefix("╭ ").cut_text(" ─").0
}

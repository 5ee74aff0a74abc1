// These tests run the real main on a fake terminal. Time is simulated, so waiting takes no time.
import sockets { FakeSignals }
import system { FakeDisk, FakeEnv, FakeLog, FakeStdin, FakeStdout }
import unix { FakeStderr, FakeTerminal }
import extra/tui
import ./helpers { Few, torn }
import ./scenario_file
import ./verdict { Rule }

with Env = FakeEnv.new(),
  Fs, Disk, FileInfo, FileControl = FakeDisk.new(),
  Log = FakeLog.new(),
  Signals = FakeSignals.new(),
  Stderr = FakeStderr {},
  Stdin = FakeStdin { input: [], stays_open: true },
  Stdout, Console = FakeStdout.new(),
  Terminal = FakeTerminal.new()

test "Escape quits, and the terminal is put back" {
  // If the key were lost, the program would rightly keep running.
  run_as_written()
  Stdin.after(1s, "\x1b")
  expect main() == 0 and Terminal.mode is :normal
  expect Stdout.out.contains("clean-run")
}

test "Ctrl-C isn't a success" {
  run_as_written()
  Stdin.after(1s, "\x03")
  expect main() == 130
}

test "Ctrl-C still quits after a run that was cut off" {
  run_as_written()
  Stdin.after(1s, "drop-completion" + "\t".repeat(7) + "\rv")
  Stdin.after(2s, "\x1b")
  Stdin.after(3s, "\x03")
  expect main() == 130 and Stdout.out.contains("never finished")
}

test "the terminal is put back after SIGTERM" {
  run_as_written()  // If the signal were lost, the program would rightly keep running.
  Signals.after(1s, :term)
  _ = main()
  expect Terminal.mode is :normal and Signals.exit_signal == :term
}

test "it says so if there's no terminal" {
  Terminal.attached = false
  expect main() == 1 and Log.lines.any(line => line.contains("can't use the terminal"))
}

data Ran { exit_code: u8 = 0, lines: List<Text> = [], error: Text = "" }

// Runs main to its end, with no terminal.
fn command(arguments: Str) -> Ran {
  Env.arguments = arguments.words().map(word => copy word)
  Terminal.attached = false
  Stdout.out.clear()
  Stderr.bytes.clear()
  Log.lines.clear()
  exit_code = main()
  lines = Stdout.out.utf8_lossy().lines().map(line => copy line)
  Ran { exit_code, lines, error: Stderr.bytes.utf8_lossy() + Log.lines.join("\n") }
}

test "the check runs the library in the picker's order" {
  lines = library.scenarios.map(scenario => {
    word = if scenario.name.ends_with("-until-abandoned") { "ABANDONED" } else { "PASS" }
    "{scenario.name}: {word}"
  })

  expect lines[0] == "clean-run: PASS"
  expect command("--check") == Ran { lines: lines + ["17 checked, 0 bad"] }
}

test "the check runs the client that's named" {
  ran = command("--check --client waits-forever")
  expect ran.lines.has(
    "drop-completion: FAIL: run cut off: the client never finished; A1 was silently lost"
  )
  expect ran.lines.has("delay-past-resubmit: PASS (fault 3 never struck)")
  expect ran.lines.has("stall-until-abandoned: PASS")
  expect ran.lines.last() == "17 checked, 5 bad" and ran.exit_code == 1
  expect command("--check --client correct") == command("--check")
}

// Plays main's output on a terminal emulator, up to where it leaves the full screen.
fn last_screen() -> Text {
  var pane = tui.Pane.new(80, 24, 0)
  _ = pane.push(Stdout.out.cut_bytes("\x1b[?1049l").0)
  pane.frame(0).text()
}

test "the screen starts with the client that's named" {
  run_as_written()
  bug = each(Bug.all)
  Env.arguments = ["--client", bug.title]
  Stdin.after(1s, "\x1b")
  expect main() == 0 and last_screen().contains("Client: {bug.title}.")
}

test "any other client is refused, with the nine names, before any file is read" {
  name = each("nobody", "skips_a_byte", "Correct")
  ran = command(each("--check ", "") + "--client {name}" + each("", " missing.txt"))
  expect ran.exit_code == 2 and ran.lines.is_empty() and not ran.error.contains("missing.txt")
  expect ran.error.contains(
    "correct, restarts, skips-a-byte, ignores-count, retries-blindly, assumes-order, "
      + "gives-up-quietly, waits-forever, reports-again"
  )
}

const two = """
  scenario disk-full
  write abc
  fault 3 cut 0
  fault 1 cut 0
  fault 2 cut 0
  scenario typo
  fault 12 drop
  write abc
  write
  fault 9 cut 1

  """

test "the check runs a file, and not the library" {
  Fs.write_file("torn.txt", each(torn, torn.replace("\n", "\r\n"), torn.trim_end()))
  expect command("--check torn.txt") == Ran { lines: ["torn-journal: PASS", "1 checked, 0 bad"] }
  expect command("--check torn.txt --client restarts") == Ran {
    exit_code: 1,
    lines: [
      "torn-journal: FAIL: A2 is at 1000, not 1006; 1000 was written more than once",
      "1 checked, 1 bad",
    ],
  }

  expect command("--check --client waits-forever torn.txt").lines[0]
    == "torn-journal: FAIL: run cut off: the client never finished; 1006 was never written; "
      + "A1 was silently lost (fault 4 never struck)"
}

test "the check runs several files in order, and heeds may-abandon" {
  Fs.write_file("torn.txt", torn)
  Fs.write_file("two.txt", two)
  others: List<Text> = ["typo: PASS (fault 9 never struck)", "torn-journal: PASS"]
  expect command("--check two.txt torn.txt") == Ran {
    exit_code: 1,
    lines: ["disk-full: ABANDONED, not allowed"] + others + ["3 checked, 1 bad"],
  }

  Fs.write_file("two.txt", two.replace("scenario typo", "may-abandon\nscenario typo"))
  expect command("--check two.txt torn.txt")
    == Ran { lines: ["disk-full: ABANDONED"] + others + ["3 checked, 0 bad"] }
  quiet = command("--check two.txt torn.txt --client gives-up-quietly")
  expect quiet.lines[0] == "disk-full: FAIL: 1000 was never written; A3 was silently lost"
  expect quiet.exit_code == 1
}

// Returns the screen that these keys lead to, before the user quits.
fn screen_after(arguments: Str, keys: Str, quit: Str = "q") -> Text {
  run_as_written()
  Env.arguments = arguments.words().map(word => copy word)
  Stdin.after(1s, keys)
  Stdin.after(2s, quit)
  expect main() == 0
  last_screen()
}

test "the picker lists the files' scenarios in order, ahead of the library's" {
  Fs.write_file("torn.txt", torn)
  Fs.write_file("two.txt", two)
  screen = screen_after("torn.txt two.txt", "\t", quit: "\x1b")
  expect screen.contains("Scenarios 20/20") and screen.contains("entry #4: delay 5, stall 2")
  rows = screen.lines()[3..7].map(row => row.trim_prefix("│").words().first() else "")
  expect rows == ["torn-journal", "disk-full", "typo", "clean-run"]
}

test "a file's scenario is searched and run like any other" {
  Fs.write_file("torn.txt", torn)
  screen = screen_after("torn.txt", "tornj\rv")
  expect screen.contains("step 13/13") and screen.contains("PASS:")
  expect screen.contains("t14      client reports A completed")
}

test "the screen starts a file's scenario with the named client, and Tab goes on from there" {
  Fs.write_file("torn.txt", torn)
  (keys, expected) = each(("\rv", "A2 is at 1007, not 1006"), ("\rv\t", "client: ignores-count"))
  screen = screen_after("--client skips-a-byte torn.txt", keys)
  expect screen.contains(expected) and screen.contains("FAIL:")
}

// Returns what's on standard error, having checked that nothing ran, with or without the screen.
fn refusal_of(files: Str) -> Text {
  ran = command("--check {files}")
  expect ran.exit_code == 2 and ran.lines.is_empty()
  expect command(files) == ran
  ran.error
}

test "a mistake in any file is refused before anything runs" {
  line = each(
    "fault 0 drop",
    "fault 256 drop",
    "fault 1",
    "fault 1 cut",
    "fault 1 cut -1",
    "fault 1 stall 0",
    "fault 1 delay 99999999999999999999",
    "fault 1 drop reorder",
    "fault 1 cut 2 cut 3",
    "fault 1 dorp",
    "write two words",
    "write fifteen-bytes-x",
    "write café",
    "write de at",
    "write de at 9001",
    "write de at -1",
    "write de at 0x10",
    "write de at 99999999999999999999",
    "write de 50",
    "write de AT 50",
    "write de at 50 at 60",
    "write at 5",
    "write fifteen-bytes-x at 50",
    "write de at 1002",
    "Write abc",
    "may-abandon yes",
    "scenario x\nwrite abc",
    "scenario torn-journal\nwrite abc",
    "scenario short-write\nwrite abc",
    "scenario Big\nwrite abc",
    "scenario y",
  )
  Fs.write_file("torn.txt", torn)
  Fs.write_file("bad.txt", "scenario x\nwrite abc\n{line}\n")
  expect refusal_of("torn.txt bad.txt").starts_with("bad.txt:3: ")
}

test "the first file with a mistake is blamed, and no scenario runs on into the next file" {
  Fs.write_file("torn.txt", torn)
  Fs.write_file("more.txt", "write abc\n")
  expect refusal_of("torn.txt more.txt missing.txt")
    == "more.txt:1: put a scenario line before this one\n"
  expect refusal_of("torn.txt torn.txt").starts_with("torn.txt:2: choose another name")
}

test "a file that can't be used at all gets a reason, with no line number" {
  Fs.write_file("folder/torn.txt", torn)
  Fs.write_file("comments.txt", "# one\n\n  # two\n")
  Fs.write_file("latin.txt", concat([torn, "# caf", [0xe9]]))
  Fs.write_file("full.txt", torn.pad_end(100_000, '#'))
  Fs.write_file("large.txt", torn.pad_end(100_001, '#'))
  expect refusal_of("missing.txt") == "missing.txt: no such file or folder\n"
  expect refusal_of("folder") == "folder: it's a folder\n"
  expect refusal_of("full.txt comments.txt") == "comments.txt: it has no scenario\n"
  expect refusal_of("latin.txt") == "latin.txt: it isn't UTF-8\n"
  expect refusal_of("large.txt") == "large.txt: it's over 100,000 bytes\n"
}

test "the longest script that a file allows is run to its end" {
  faults = List.filled_by(255, index => "fault {index + 1} cut 1 stall 7\n").join("")
  Fs.write_file("slow.txt", "scenario slow\n" + "write abcdefghijklmn\n".repeat(9) + faults)
  expect screen_after("slow.txt", "\rv").contains("step 1005/1005")
  expect command("--check slow.txt")
    == Ran { lines: ["slow: PASS (fault 6 cut nothing)", "1 checked, 0 bad"] }
}

// The Verdict panel's title, or "" if it isn't on the screen.
fn verdict_title(screen: Str) -> Text {
  top = screen.lines().first_where(row => row.starts_with("╭ Verdict")) else return ""
  top.trim_prefix("╭ ").cut_text(" ─").0
}

// What the check should say of the run that's on the screen, apart from ", not allowed".
fn words_for(screen: Str) -> Text {
  outcome = ["PASS", "ABANDONED", "FAIL"].filter(word => screen.contains("{word}: ")).join("")
  breaches = screen.lines().filter(row => row.contains("✗")).map(row => {
    words = row.cut(':').1 else panic("{row} has no breach")
    words.trim_suffix("│").trim()
  })

  cutoffs = screen.lines().filter_map(row => {
    words = try row.cut_text("run cut off: ").1
    "run cut off: {words.cut_text("  ").0}"
  })

  reasons = cutoffs + breaches.map(words => copy words)
  verdict = if reasons.is_empty() { outcome } else { "{outcome}: {reasons.join("; ")}" }
  verdict + verdict_title(screen).trim_prefix("Verdict")
}

test "the check's line says what the screen's verdict does" {
  client = client_name(each(all_clients))
  index = each(0..library.scenarios.size)
  screen = screen_after("--client {client}", "\x1b[B".repeat(index) + "\rv")
  line = command("--check --client {client}").lines[index].replace(", not allowed", "")
  expect line == "{library.scenarios[index].name}: {words_for(screen)}"
}

test "the check and the screen agree on a drawn file" (
  sizes: [Few; 2],
  faults: List<(Few?, Bool)>,
  bug: Bug?,
) {
  var text = "scenario drawn\n" + sizes.map(size => "write {"x".repeat(size)}\n").join("")
  for index, (limit, is_dropped) in faults.first_items(12) {
    effects = (limit.map(bytes => " cut {bytes}") else "") + if is_dropped { " drop" } else { "" }
    if not effects.is_empty() { text.add("fault {index + 1}{effects}\n") }
  }

  Fs.write_file("drawn.txt", text)
  arguments = "--client {client_name(bug)} drawn.txt"
  screen = screen_after(arguments, "\rv")
  line = command("--check {arguments}").lines[0].replace(", not allowed", "")
  expect line == "drawn: {words_for(screen)}"
}

const page = """
  scenario page-edge
  write journal-entry at 4090
  write commit-mark
  fault 1 cut 6
  """

test "the log and the Ring panel use a request's own offset" {
  Fs.write_file("page.txt", page)
  screen = screen_after("page.txt", "\r" + " ".repeat(5))
  expect screen.contains("step 5/11") and screen.contains("2 A2 7 at 4096")
  expect screen.contains("client submits A1: 13 bytes at 4090")
  expect screen.contains("client submits B1: 11 bytes at 4103")
  expect screen.contains("client resubmits A2: 7 bytes at 4096")
}

test "so does the check" {
  Fs.write_file("page.txt", page)
  expect command("--check page.txt") == Ran { lines: ["page-edge: PASS", "1 checked, 0 bad"] }
  expect command("--check --client restarts page.txt") == Ran {
    exit_code: 1,
    lines: [
      "page-edge: FAIL: A2 is at 4090, not 4096; 4090 was written more than once",
      "1 checked, 1 bad",
    ],
  }
}

const header = """
  scenario header-last
  write payload at 8192
  write header at 0
  write crc
  fault 1 cut 3
  fault 2 cut 2
  """

test "requests are named and submitted in the order of their lines" {
  Fs.write_file("header.txt", header)
  screen = screen_after("header.txt", "\r   ")
  expect screen.contains("#1  client submits A1: 7 bytes at 8192")
  expect screen.contains("#2  client submits B1: 6 bytes at 0 ")
  expect screen.contains("#3  client submits C1: 3 bytes at 6 ")
}

test "the Storage panel's columns stay lined up when offsets differ in length" {
  Fs.write_file("header.txt", header)
  screen = screen_after("header.txt", "\rv")
  expect screen.contains("step 18/18") and screen.contains("PASS:")
  expect screen.lines()[2..6].map(row => row.split_text("│")[1].trim_end()).join("\n") == """
       at    asked    stored
     A 8192  payload  payload  completed
     B 0     header   header   completed
     C 6     crc      crc      completed
    """
}

test "the highest offsets leave room for each request's ending" {
  Fs.write_file(
    "far.txt",
    "scenario far\nwrite abcdefghijklmn at 9000\n" + "write abcdefghijklmn\n".repeat(8),
  )
  screen = screen_after("far.txt", "\rv")
  expect screen.contains("I 9112  abcdefghijklmn") and screen.contains("PASS:")
  expect screen.count("abcdefghijklmn  completed │") == 9 and screen.count("✓") == 4
}

test "the check names the lowest bad byte, though it's in a later request" {
  Fs.write_file("header.txt", header)
  expect command("--check --client skips-a-byte header.txt") == Ran {
    exit_code: 1,
    lines: ["header-last: FAIL: A2 is at 8196, not 8195; 2 was never written", "1 checked, 1 bad"],
  }
}

const mixed = """
  scenario mixed
  write abc
  write de at 0512
  write
  write f
  scenario next
  write abc
  write at
  write at at 7
  """

test "a request with no offset follows the one before it, in its own scenario" {
  var taken = Set<Text>()
  places = scenario_file.parse(mixed, edit taken).map(scenario => {
    scenario.layout.requests.map(request => "{request.bytes.size} at {request.offset}").join(", ")
  })

  expect places == ["3 at 1000, 2 at 512, 0 at 514, 1 at 514", "3 at 1000, 2 at 1003, 2 at 7"]
  Fs.write_file("mixed.txt", mixed)
  expect command("--check mixed.txt")
    == Ran { lines: ["mixed: PASS", "next: PASS", "2 checked, 0 bad"] }
}

test "an empty request may lie inside another" {
  Fs.write_file("inside.txt", "scenario inside\nwrite\nwrite abc at 999\nfault 2 cut 1\n")
  expect command("--check inside.txt") == Ran { lines: ["inside: PASS", "1 checked, 0 bad"] }
}

const cuts = """
  scenario on-query
  write abcdef
  fault 1 drop
  fault 2 cut 1
  scenario too-long
  write abcdef
  fault 1 cut 6
  scenario just-short
  write abcdef
  fault 1 cut 5
  scenario rest
  write abcdef
  fault 1 cut 4
  fault 2 cut 2 delay 1
  fault 3 drop
  """

test "the check warns of a cut that cut nothing" {
  Fs.write_file("cuts.txt", cuts)
  expect command("--check cuts.txt") == Ran {
    lines: [
      "on-query: PASS (fault 2 cut nothing)",
      "too-long: PASS (fault 1 cut nothing)",
      "just-short: PASS",
      "rest: PASS (fault 2 cut nothing) (fault 3 never struck)",
      "4 checked, 0 bad",
    ],
  }
}

test "whether a cut cuts depends on what the client wrote" {
  Fs.write_file("cuts.txt", cuts)
  expect command("--check --client restarts cuts.txt") == Ran {
    exit_code: 1,
    lines: [
      "on-query: PASS (fault 2 cut nothing)",
      "too-long: PASS (fault 1 cut nothing)",
      "just-short: FAIL: A2 is at 1000, not 1005; 1000 was written more than once",
      "rest: FAIL: A2 is at 1000, not 1004; 1000 was written more than once",
      "4 checked, 2 bad",
    ],
  }
}

test "the screen warns of a fault that never struck" {
  Fs.write_file("late.txt", "scenario late\nwrite abcdef\nfault 2 cut 1\n")
  screen = screen_after("--client restarts late.txt", "\rv")
  expect verdict_title(screen) == "Verdict (fault 2 never struck)" and screen.contains("PASS:")
}

test "the screen's warnings are those of the client that's showing" {
  Fs.write_file("cuts.txt", cuts)
  (keys, title, headline) = each(
    ("rest\rv", "Verdict (fault 2 cut nothing) (fault 3 never struck)", "PASS:"),
    ("rest\rv\t", "Verdict", "FAIL:"),
  )

  screen = screen_after("cuts.txt", keys)
  expect verdict_title(screen) == title and screen.contains(headline)
}

test "both warnings and the whole verdict fit below nine requests" {
  faults = "fault 9 delay 9 stall 10\nfault 10 cut 14 drop stall 12\nfault 255 drop\n"
  Fs.write_file("nine.txt", "scenario nine\n" + "write abcdefghijklmn\n".repeat(9) + faults)
  screen = screen_after("nine.txt", "\rv")
  expect verdict_title(screen) == "Verdict (fault 10 cut nothing) (fault 255 never struck)"
  expect screen.contains("PASS: storage holds exactly the bytes that were asked for.")
  expect Rule.all.all(rule => screen.contains("✓ {rule.words}"))
}

fn zero_cuts(count: Size) -> Text {
  List.filled_by(count, index => "fault {index + 1} cut 0\n").join("")
}

test "a cut of 0 cuts nothing from an empty write, and both warnings follow an ABANDONED" {
  Fs.write_file("gone.txt", "scenario gone\nwrite abc\nwrite\n{zero_cuts(4)}fault 6 drop\n")
  expect command("--check gone.txt") == Ran {
    exit_code: 1,
    lines: [
      "gone: ABANDONED, not allowed (fault 2 cut nothing) (fault 6 never struck)",
      "1 checked, 1 bad",
    ],
  }
}

test "a cut leaves a write of one byte whole" {
  Fs.write_file("five.txt", "scenario five\n" + "write a\n".repeat(5) + "fault 1 cut 1\n")
  expect command("--check five.txt")
    == Ran { lines: ["five: PASS (fault 1 cut nothing)", "1 checked, 0 bad"] }
}

test "may-abandon excuses every request in its scenario, and the screen counts them" {
  Fs.write_file("both.txt", "scenario both\nmay-abandon\nwrite abc\nwrite def\n{zero_cuts(6)}")
  expect screen_after("both.txt", "\rv")
    .contains("ABANDONED: no rule was broken, but the client gave up on 2 requests.")
  expect command("--check both.txt") == Ran { lines: ["both: ABANDONED", "1 checked, 0 bad"] }
}

test "a lone carriage return doesn't end a comment" {
  Fs.write_file("hidden.txt", "scenario hidden\nwrite abcdef\n# note\rfault 1 cut 1\n")
  expect command("--check --client restarts hidden.txt")
    == Ran { lines: ["hidden: PASS", "1 checked, 0 bad"] }
}

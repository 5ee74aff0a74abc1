// The warnings that a file's faults get, in the check and on the screen.
import ./helpers { zero_cuts }
import ./main { Ran, command, screen_after, verdict_title }
import ./verdict { Rule }

with main

const cuts = """
  scenario on-query
  write abcdef
  fault 1 drop
  fault 2 cut 1
  scenario too-long
  write abcdef
  fault 1 cut 6
  scenario just-short
  write abcdef
  fault 1 cut 5
  scenario rest
  write abcdef
  fault 1 cut 4
  fault 2 cut 2 delay 1
  fault 3 drop
  """

test "the check warns of a cut that cut nothing" {
  Fs.write_file("cuts.txt", cuts)
  expect command("--check cuts.txt") == Ran {
    lines: [
      "on-query: PASS (fault 2 cut nothing)",
      "too-long: PASS (fault 1 cut nothing)",
      "just-short: PASS",
      "rest: PASS (fault 2 cut nothing) (fault 3 never struck)",
      "4 checked, 0 bad",
    ],
  }
}

test "whether a cut cuts depends on what the client wrote" {
  Fs.write_file("cuts.txt", cuts)
  expect command("--check --client restarts cuts.txt") == Ran {
    exit_code: 1,
    lines: [
      "on-query: PASS (fault 2 cut nothing)",
      "too-long: PASS (fault 1 cut nothing)",
      "just-short: FAIL: A2 is at 1000, not 1005; 1000 was written more than once",
      "rest: FAIL: A2 is at 1000, not 1004; 1000 was written more than once",
      "4 checked, 2 bad",
    ],
  }
}

test "a cut leaves a write of one byte whole" {
  Fs.write_file("five.txt", "scenario five\n" + "write a\n".repeat(5) + "fault 1 cut 1\n")
  expect command("--check five.txt")
    == Ran { lines: ["five: PASS (fault 1 cut nothing)", "1 checked, 0 bad"] }
}

test "a cut of 0 cuts nothing from an empty write, and both warnings follow an ABANDONED" {
  Fs.write_file("gone.txt", "scenario gone\nwrite abc\nwrite\n{zero_cuts(4)}fault 6 drop\n")
  expect command("--check gone.txt") == Ran {
    exit_code: 1,
    lines: [
      "gone: ABANDONED, not allowed (fault 2 cut nothing) (fault 6 never struck)",
      "1 checked, 1 bad",
    ],
  }
}

test "the screen warns of a fault that never struck" {
  Fs.write_file("late.txt", "scenario late\nwrite abcdef\nfault 2 cut 1\n")
  screen = screen_after("--client restarts late.txt", "\rv")
  expect verdict_title(screen) == "Verdict (fault 2 never struck)" and screen.contains("PASS:")
}

test "the screen's warnings are those of the client that's showing" {
  Fs.write_file("cuts.txt", cuts)
  (keys, title, headline) = each(
    ("rest\rv", "Verdict (fault 2 cut nothing) (fault 3 never struck)", "PASS:"),
    ("rest\rv\t", "Verdict", "FAIL:"),
  )

  screen = screen_after("cuts.txt", keys)
  expect verdict_title(screen) == title and screen.contains(headline)
}

test "both warnings and the whole verdict fit below nine requests" {
  faults = "fault 9 delay 9 stall 10\nfault 10 cut 14 drop stall 12\nfault 255 drop\n"
  Fs.write_file("nine.txt", "scenario nine\n" + "write abcdefghijklmn\n".repeat(9) + faults)
  screen = screen_after("nine.txt", "\rv")
  expect verdict_title(screen) == "Verdict (fault 10 cut nothing) (fault 255 never struck)"
  expect screen.contains("PASS: storage holds exactly the bytes that were asked for.")
  expect Rule.all.all(rule => screen.contains("✓ {rule.words}"))
}

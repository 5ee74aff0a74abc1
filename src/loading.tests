// Which files the program accepts, and how it refuses the others.
import ./helpers { torn }
import ./main { Ran, command }

with main

const mixed = """
  scenario mixed
  write abc
  write de at 0512
  write
  write f
  scenario next
  write abc
  write at
  write at at 7
  """

test "a request with no offset follows the one before it, in its own scenario" {
  var taken = Set<Text>()
  places = scenario_file.parse(mixed, edit taken).map(scenario => {
    scenario.layout.requests.map(request => "{request.bytes.size} at {request.offset}").join(", ")
  })

  expect places == ["3 at 1000, 2 at 512, 0 at 514, 1 at 514", "3 at 1000, 2 at 1003, 2 at 7"]
  Fs.write_file("mixed.txt", mixed)
  expect command("--check mixed.txt")
    == Ran { lines: ["mixed: PASS", "next: PASS", "2 checked, 0 bad"] }
}

test "an empty request may lie inside another" {
  Fs.write_file("inside.txt", "scenario inside\nwrite\nwrite abc at 999\nfault 2 cut 1\n")
  expect command("--check inside.txt") == Ran { lines: ["inside: PASS", "1 checked, 0 bad"] }
}

test "a lone carriage return doesn't end a comment" {
  Fs.write_file("hidden.txt", "scenario hidden\nwrite abcdef\n# note\rfault 1 cut 1\n")
  expect command("--check --client restarts hidden.txt")
    == Ran { lines: ["hidden: PASS", "1 checked, 0 bad"] }
}

// Returns what's on standard error, having checked that nothing ran, with or without the screen.
fn refusal_of(files: Str) -> Text {
  ran = command("--check {files}")
  expect ran.exit_code == 2 and ran.lines.is_empty()
  expect command(files) == ran
  ran.error
}

// Each kind of mistake is in the table for `problem_with`, in scenario_file.tests.
test "a mistake in any file is refused before anything runs" {
  line = each(
    "fault 0 drop",
    "scenario torn-journal\nwrite abc",  // The other file has this name.
    "scenario short-write\nwrite abc",   // The library has this one.
    "scenario y",
  )
  Fs.write_file("torn.txt", torn)
  Fs.write_file("bad.txt", "scenario x\nwrite abc\n{line}\n")
  expect refusal_of("torn.txt bad.txt").starts_with("bad.txt:3: ")
}

test "the first file with a mistake is blamed, and no scenario runs on into the next file" {
  Fs.write_file("torn.txt", torn)
  Fs.write_file("more.txt", "write abc\n")
  expect refusal_of("torn.txt more.txt missing.txt")
    == "more.txt:1: put a scenario line before this one\n"
  expect refusal_of("torn.txt torn.txt").starts_with("torn.txt:2: choose another name")
}

test "a file that can't be used at all gets a reason, with no line number" {
  Fs.write_file("folder/torn.txt", torn)
  Fs.write_file("comments.txt", "# one\n\n  # two\n")
  Fs.write_file("latin.txt", concat([torn, "# caf", [0xe9]]))
  Fs.write_file("full.txt", torn.pad_end(100_000, '#'))
  Fs.write_file("large.txt", torn.pad_end(100_001, '#'))
  expect refusal_of("missing.txt") == "missing.txt: no such file or folder\n"
  expect refusal_of("folder") == "folder: it's a folder\n"
  expect refusal_of("full.txt comments.txt") == "comments.txt: it has no scenario\n"
  expect refusal_of("latin.txt") == "latin.txt: it isn't UTF-8\n"
  expect refusal_of("large.txt") == "large.txt: it's over 100,000 bytes\n"
}

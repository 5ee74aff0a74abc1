import ./bugs { all_clients, client_name }
import ./format { Completion }
import ./helpers { DrawnFault, Few, header, page, script_of, torn, two, zero_cuts }
import ./layout { Layout }
import ./library
import ./main { Ran, command, screen_after, verdict_title }
import ./ring { Fault, no_fault }

with main

fn printed_lines() -> List<Text> { Stdout.out.utf8_lossy().lines().map(line => copy line) }

fn scenario(script: [Fault], may_abandon: Bool = false) -> Scenario {
  Scenario { name: "x", summary: "", layout: Layout.end_to_end(["abc"]), script, may_abandon }
}

const disk_full = List.filled(3, Fault { cut: 0 })
const drop = Fault { delivery: :dropped }

test "giving up is bad unless the scenario allows it" {
  expect run([scenario(disk_full), scenario(disk_full, may_abandon: true), scenario([])], none) == 1
  expect printed_lines()
    == ["x: ABANDONED, not allowed", "x: ABANDONED", "x: PASS", "3 checked, 1 bad"]
}

test "may-abandon doesn't excuse a broken rule" {
  expect run([scenario(disk_full, may_abandon: true)], :gives_up_quietly) == 1
  expect printed_lines()
    == ["x: FAIL: 1000 was never written; A3 was silently lost", "1 checked, 1 bad"]
}

test "the lowest fault that never struck gets a warning, which isn't bad" {
  late = [drop, no_fault, no_fault, drop, drop]
  expect run([scenario(late), scenario([drop, drop, drop]), scenario([drop, no_fault])], none) == 0
  expect printed_lines()
    == ["x: PASS (fault 4 never struck)", "x: PASS", "x: PASS", "3 checked, 0 bad"]
}

test "the warning follows an ABANDONED too" {
  expect run([scenario(disk_full + [drop])], none) == 1
  expect printed_lines()[0] == "x: ABANDONED, not allowed (fault 4 never struck)"
}

fn drawn_scenario(sizes: [Few], faults: [DrawnFault]) -> Scenario {
  payloads = sizes.first_items(6).map(size => "x".repeat(size))
  Scenario { ..scenario(script_of(faults.first_items(12))), layout: Layout.end_to_end(payloads) }
}

fn completions_of(drawn: Scenario, bug: Bug?) -> List<Completion> {
  Replay.new(drawn, bug).steps.filter_map(step => {
    if step.event is :served(_, _, _, completion) { some(completion) } else { none }
  })
}

// This goes by what the script's author cares about, and never compares a cut with a write's size.
test "a run warns just when a fault was left over, or it would be the same without a cut" (
  sizes: List<Few>,
  faults: List<DrawnFault>,
  bug: Bug?,
) {
  drawn = drawn_scenario(sizes, faults)
  completions = completions_of(drawn, bug)
  var cut_nothing = List<Text>(), left_over = List<Text>()
  for number, fault in drawn.script {
    if number >= completions.size {
      if fault != no_fault { left_over.push("(fault {number + 1} never struck)") }
    } else if fault.cut is not none {
      var uncut = copy drawn
      uncut.script[number].cut = none
      if completions_of(uncut, bug) == completions {
        cut_nothing.push("(fault {number + 1} cut nothing)")
      }
    }
  }

  _ = run([drawn], bug)
  line = printed_lines()[0]
  expect line[line.find_or_end('(')..]
    == (cut_nothing.first_items(1) + left_over.first_items(1)).join(" ")
}

// The tests from here on go through the command line.
test "the check runs the library in the picker's order" {
  lines = library.scenarios.map(scenario => {
    word = if scenario.name.ends_with("-until-abandoned") { "ABANDONED" } else { "PASS" }
    "{scenario.name}: {word}"
  })

  expect lines[0] == "clean-run: PASS"
  expect command("--check") == Ran { lines: lines + ["17 checked, 0 bad"] }
}

test "the check runs the client that's named" {
  ran = command("--check --client waits-forever")
  expect ran.lines.has(
    "drop-completion: FAIL: run cut off: the client never finished; A1 was silently lost"
  )
  expect ran.lines.has("delay-past-resubmit: PASS (fault 3 never struck)")
  expect ran.lines.has("stall-until-abandoned: PASS")
  expect ran.lines.last() == "17 checked, 5 bad" and ran.exit_code == 1
  expect command("--check --client correct") == command("--check")
}

test "the check runs a file, and not the library" {
  Fs.write_file("torn.txt", each(torn, torn.replace("\n", "\r\n"), torn.trim_end()))
  expect command("--check torn.txt") == Ran { lines: ["torn-journal: PASS", "1 checked, 0 bad"] }
  expect command("--check torn.txt --client restarts") == Ran {
    exit_code: 1,
    lines: [
      "torn-journal: FAIL: A2 is at 1000, not 1006; 1000 was written more than once",
      "1 checked, 1 bad",
    ],
  }

  expect command("--check --client waits-forever torn.txt").lines[0]
    == "torn-journal: FAIL: run cut off: the client never finished; 1006 was never written; "
      + "A1 was silently lost (fault 4 never struck)"
}

test "the check runs several files in order, and heeds may-abandon" {
  Fs.write_file("torn.txt", torn)
  Fs.write_file("two.txt", two)
  others: List<Text> = ["typo: PASS (fault 9 never struck)", "torn-journal: PASS"]
  expect command("--check two.txt torn.txt") == Ran {
    exit_code: 1,
    lines: ["disk-full: ABANDONED, not allowed"] + others + ["3 checked, 1 bad"],
  }

  Fs.write_file("two.txt", two.replace("scenario typo", "may-abandon\nscenario typo"))
  expect command("--check two.txt torn.txt")
    == Ran { lines: ["disk-full: ABANDONED"] + others + ["3 checked, 0 bad"] }
  quiet = command("--check two.txt torn.txt --client gives-up-quietly")
  expect quiet.lines[0] == "disk-full: FAIL: 1000 was never written; A3 was silently lost"
  expect quiet.exit_code == 1
}

test "may-abandon excuses every request in its scenario, and the screen counts them" {
  Fs.write_file("both.txt", "scenario both\nmay-abandon\nwrite abc\nwrite def\n{zero_cuts(6)}")
  expect screen_after("both.txt", "\rv")
    .contains("ABANDONED: no rule was broken, but the client gave up on 2 requests.")
  expect command("--check both.txt") == Ran { lines: ["both: ABANDONED", "1 checked, 0 bad"] }
}

test "the check uses a request's own offset" {
  Fs.write_file("page.txt", page)
  expect command("--check page.txt") == Ran { lines: ["page-edge: PASS", "1 checked, 0 bad"] }
  expect command("--check --client restarts page.txt") == Ran {
    exit_code: 1,
    lines: [
      "page-edge: FAIL: A2 is at 4090, not 4096; 4090 was written more than once",
      "1 checked, 1 bad",
    ],
  }
}

test "the check names the lowest bad byte, though it's in a later request" {
  Fs.write_file("header.txt", header)
  expect command("--check --client skips-a-byte header.txt") == Ran {
    exit_code: 1,
    lines: ["header-last: FAIL: A2 is at 8196, not 8195; 2 was never written", "1 checked, 1 bad"],
  }
}

test "the longest script that a file allows is run to its end" {
  faults = List.filled_by(255, index => "fault {index + 1} cut 1 stall 7\n").join("")
  Fs.write_file("slow.txt", "scenario slow\n" + "write abcdefghijklmn\n".repeat(9) + faults)
  expect screen_after("slow.txt", "\rv").contains("step 1005/1005")
  expect command("--check slow.txt")
    == Ran { lines: ["slow: PASS (fault 6 cut nothing)", "1 checked, 0 bad"] }
}

// What the check should say of the run that's on the screen, apart from ", not allowed".
fn words_for(screen: Str) -> Text {
  outcome = ["PASS", "ABANDONED", "FAIL"].filter(word => screen.contains("{word}: ")).join("")
  breaches = screen.lines().filter(row => row.contains("✗")).map(row => {
    words = row.cut(':').1 else panic("{row} has no breach")
    words.trim_suffix("│").trim()
  })

  cutoffs = screen.lines().filter_map(row => {
    words = try row.cut_text("run cut off: ").1
    "run cut off: {words.cut_text("  ").0}"
  })

  reasons = cutoffs + breaches.map(words => copy words)
  verdict = if reasons.is_empty() { outcome } else { "{outcome}: {reasons.join("; ")}" }
  verdict + verdict_title(screen).trim_prefix("Verdict")
}

test "the check's line says what the screen's verdict does" {
  client = client_name(each(all_clients))
  index = each(0..library.scenarios.size)
  screen = screen_after("--client {client}", "\x1b[B".repeat(index) + "\rv")
  line = command("--check --client {client}").lines[index].replace(", not allowed", "")
  expect line == "{library.scenarios[index].name}: {words_for(screen)}"
}

test "the check and the screen agree on a drawn file" (
  sizes: [Few; 2],
  faults: List<(Few?, Bool)>,
  bug: Bug?,
) {
  var text = "scenario drawn\n" + sizes.map(size => "write {"x".repeat(size)}\n").join("")
  for index, (limit, is_dropped) in faults.first_items(12) {
    effects = (limit.map(bytes => " cut {bytes}") else "") + if is_dropped { " drop" } else { "" }
    if not effects.is_empty() { text.add("fault {index + 1}{effects}\n") }
  }

  Fs.write_file("drawn.txt", text)
  arguments = "--client {client_name(bug)} drawn.txt"
  screen = screen_after(arguments, "\rv")
  line = command("--check {arguments}").lines[0].replace(", not allowed", "")
  expect line == "drawn: {words_for(screen)}"
}

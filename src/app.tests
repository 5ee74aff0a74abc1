// A Session runs the screens with no terminal.
import extra/tui { Frame }
import ./format { request_name }
import ./layout { Layout }
import ./library
import ./narration
import ./ring { Fault, no_fault }
import ./verdict { Rule }

const down = "\x1b[B"
const left = "\x1b[D"
const right = "\x1b[C"
const home = "\x1b[H"
const end = "\x1b[F"
const page_up = "\x1b[5~"
const page_down = "\x1b[6~"
const escape = "\x1b"

type User { app: App = App.new([], none), session: ui.Session = ui.Session.new((80, 24)) }

fn User.frame(edit self) -> Frame {
  edit app = @app
  @session.render((edit provider) => with ui.View = edit provider { show(edit app) })
}

// Returns the text on the screen after these keys.
fn User.press(edit self, keys: Str) -> Text {
  @session.send_keys(keys)
  @frame().text()
}

fn User.selection(edit self) -> Text { ui.highlighted_text(@frame()).trim() }

test "typing narrows the list, and shows the best match's script" {
  var user = User {}
  expect user.press("").contains("Scenarios 17/17")
  screen = user.press("wrap")
  expect screen.contains("Scenarios 1/17") and not screen.contains("clean-run")
  expect screen.contains("entry #5: cut to 2 bytes, reorder")
  expect user.selection() == "reorder-after-wrap"
}

test "Down moves the selection, and typing puts it back on the best match" {
  var user = User {}
  _ = user.press(down + down)
  expect user.selection() == "short-write-thrice"
  _ = user.press("short")
  expect user.selection() == "short-write"
}

test "Escape clears the search, and then quits" {
  var user = User {}
  expect user.press("qqq\r").contains("No scenario's name has those letters.")
  expect user.press(escape).contains("Scenarios 17/17") and not user.session.has_quit()
  _ = user.press(escape)
  expect user.session.has_quit()
}

test "Tab goes through the planted bugs, and back to the correct client" {
  var user = User {}
  for bug in Bug.all {
    expect user.press("\t").contains("Client: {bug.title}. {bug.summary}")
  }

  expect user.press("\t").contains("Client: correct")
}

test "Enter runs the selection, one step for each key" {
  var user = User {}
  expect user.press("swts\r").contains("step 0/11")
  first = user.press(" ")
  expect first.contains("client submits A1: 13 bytes at 1000") and not first.contains("ring stores")
  expect user.press(right).contains("ring stores 5 of A1's 13 bytes [cut to 5 bytes, stall 12]")
  expect user.press(left) == first
  expect user.press(home + left).contains("step 0/")
}

test "the verdict shows only after the last step" {
  var user = User {}
  last = user.press("swts\r" + each("v", end))
  expect last.contains("PASS: storage holds exactly") and last.count("✓") == 4
  expect user.press(" ") == last
  expect not user.press(left).contains("Verdict")
}

test "an abandoned request isn't a pass" {
  var user = User {}
  screen = user.press("drop-until\rv")
  expect screen.contains("ABANDONED: no rule was broken, but the client gave up on 1 request.")
  expect screen.contains("client abandons A1: no answer came")
}

test "Tab at a verdict shows the next client's" {
  var user = User {}
  screen = user.press("short-write\rv\t")
  expect screen.contains("client: restarts") and screen.contains("FAIL")
  expect screen.contains("✗ Resubmissions start at the exact offset: A2 is at 1000, not 1005")
  expect screen.contains("✗ No byte is duplicated or skipped: 1000 was written more than once")
  expect user.press(left + "\t").contains("step 0/")
}

test "a lost submission fails, though all of its bytes are in storage" {
  var user = User {}
  screen = user.press("stall-until\rv" + "\t".repeat(6))
  expect screen.contains("client: gives-up-quietly")
  expect screen.contains("hello-storage  hello-storage") and screen.count("✓") == 3
  expect screen.contains("✗ Every submission is accounted for: A2 was silently lost")
  expect screen.contains("FAIL: a rule was broken.") and not screen.contains("PASS")
}

test "a client that waits forever is cut off, and fails for the submission that it lost" {
  var user = User {}
  screen = user.press("drop-completion" + "\t".repeat(7) + "\rv")
  expect screen.contains("client: waits-forever") and screen.contains("step 7/7")
  expect screen.contains("t1       client reports B completed")
  expect screen.contains("run cut off: the client never finished")
  expect screen.contains("FAIL: a rule was broken.") and screen.count("✓") == 3
  expect screen.contains("✗ Every submission is accounted for: A1 was silently lost")

  earlier = user.press(left)
  expect earlier.contains("client reports B completed") and not earlier.contains("cut off")
  expect user.press(" ") == screen
  expect user.press(escape).contains("Scenarios 1/17")
}

test "a report that's both early and repeated breaks two rules, and both are on screen" {
  var user = User {}
  screen = user.press("everything\rv" + "\t".repeat(8))
  expect screen.contains("client: reports-again") and screen.contains("FAIL: a rule was broken.")
  expect screen.contains("✗ No byte is duplicated or skipped: C was reported completed too soon")
  expect screen.contains("✗ Every submission is accounted for: C was reported more than once")
  expect screen.count("✓") == 2
}

test "every verdict's headline agrees with the rules below it, and with the storage panel" {
  var user = User {}
  _ = user.press(down.repeat(each(0..library.scenarios.size)) + "\rv")
  for _ in 0..=Bug.all.size {
    screen = user.press("\t")
    has_given_up = screen.lines().any(line => line.contains("  abandoned "))
    expected = if screen.contains("✗") {
      "FAIL:"
    } else if has_given_up {
      "ABANDONED:"
    } else {
      "PASS:"
    }

    expect ["PASS:", "ABANDONED:", "FAIL:"].filter(word => screen.contains(word)) == [expected]
  }
}

test "the log scrolls back, and a step returns to its end" {
  var user = User {}
  expect not user.press("everything\rv" + left).contains("client submits A1")
  expect user.press(page_up.repeat(20)).contains("client submits A1")
  expect not user.press(left).contains("client submits A1")
}

test "Page Down undoes Page Up at a verdict" {
  var user = User {}
  last = user.press("everything\rv")
  expect user.press(page_up) != last
  expect user.press(page_down) == last
}

test "Escape goes back to the same search, and q quits only from a run" {
  var user = User {}
  _ = user.press("query\r")
  expect user.press(escape).contains("Scenarios 1/17") and not user.session.has_quit()
  _ = user.press("\rq")
  expect user.session.has_quit()
}

test "storage and the ring are drawn as they were at each step" {
  var user = User {}
  expect user.press("swts\r ").contains("▸0 A1 13 at 1000")
  stalled = user.press(" ")
  expect stalled.contains("A 1000  hello-storage  hello········") and stalled.contains("A1=5")
  expect stalled.contains("stalled to t13") and not stalled.contains("completed")
  expect user.press("   ").contains("2 A2 query")
  expect user.press("v").contains("A 1000  hello-storage  hello-storage  completed")
}

test "each request's row shows its own bytes, and its own ending" {
  var user = User {}
  screen = user.press("drop-until\rv")
  expect screen.contains("A 1000  journal-entry  journal······  abandoned")
  expect screen.contains("B 1013  commit-mark    commit-mark    completed")
}

test "a bug that's chosen in the picker is in the run" {
  var user = User {}
  screen = user.press("short-write\t\rv")
  expect screen.contains("client: restarts") and screen.contains("FAIL")
}

test "duplicates and gaps can be seen without color" {
  var user = User {}
  expect user.press("short-write\rv\t").contains("hello-storage  #####-storage")
  expect user.press("\t").contains("hello-storage  hello·storage")
}

test "every verdict fits on a screen of 80 by 24" {
  var user = User {}
  _ = user.press(down.repeat(each(0..library.scenarios.size)) + "\rv")
  for _ in 0..=Bug.all.size {
    screen = user.press("\t")
    expect screen.count("✓") + screen.count("✗") == 4 and not screen.contains("…")
  }
}

test "no keys and no screen size cause a panic" (choices: List<u8>, columns: u8, rows: u8) {
  var user = User {}
  user.session.resize((Int(columns), Int(rows)))
  _ = user.frame()
  for choice in choices.first_items(60) {
    events = user.session.active_events()
    user.session.send_event(events[choice % events.size])
    _ = user.frame()
  }
}

test "a fault has the same entry number in the script and in the log" {
  var user = User {}
  expect user.press("wrap").contains("entry #5: cut to 2 bytes, reorder")
  expect user.press("\r" + " ".repeat(19)).contains("#5  ring stores 2 of E1's 9 bytes")
}

test "a long run's ticks and entry numbers don't run into the words beside them" {
  script = List.filled(4, Fault { cut: 1, stall: 255 }) + List.filled(96, Fault { cut: 1 })
  scenario = Scenario {
    name: "long",
    summary: "",
    layout: Layout.end_to_end(["x".repeat(101)]),
    script,
  }

  var user = User { app: App.new([scenario], :waits_forever) }
  expect user.press("\rv").contains("t1120 #101 ring stores 1 of A101's 1 byte")
}

// Returns the text on the screen after this many beats of playing.
fn User.wait(edit self, beats: Int) -> Text {
  for _ in 0..beats {
    @session.advance(500ms)
    _ = @frame()
  }

  @frame().text()
}

test "p plays the run up to its verdict, and p or a step pauses it" {
  var user = User {}
  _ = user.press("swts\rp")
  expect user.wait(3).contains("step 3/11")
  paused = user.press(each("p", " ", left))
  expect user.wait(3) == paused
  _ = user.press("p")
  last = user.wait(20)
  expect last.contains("PASS") and last.contains("p play")
  expect user.press("p").contains("step 0/11") and user.wait(1).contains("step 1/11")
}

test "Tab while a run is playing shows the next client's start, paused" {
  var user = User {}
  _ = user.press("swts\rp")
  expect user.wait(2).contains("step 2/11")
  screen = user.press("\t")
  expect screen.contains("client: restarts") and screen.contains("step 0/")
  expect screen.contains("p play") and user.wait(3) == screen
}

fn user_of(scenario: Scenario, bug: Bug? = none) -> User { User { app: App.new([scenario], bug) } }

const nine_writes: List<Text> = List.filled(9, "abcdefghijklmn")

const crowd = Scenario {
  name: "crowd",
  summary: "",
  layout: Layout.end_to_end(nine_writes),
  script: List.filled(36, Fault { delivery: :reordered }),
}

// The number in "and 24 more", or 0 if nothing was left out.
fn counted(screen: Str) -> Int {
  (before, some(_)) = screen.cut_text(" more ") else return 0
  before.cut_last(' ').1?.to_int() else panic("there's no count in {screen}")
}

fn shows_requests(screen: Str, payloads: [Text]) -> Bool {
  every number, payload in payloads { screen.contains(" {request_name(number)}={payload} ") }
}

test "the picker shows every request, and counts the faults that don't fit" {
  var user = user_of(crowd)
  screen = user.press("")
  expect shows_requests(screen, nine_writes) and not screen.contains("…")
  expect screen.count("entry #") == 7 and screen.contains("entry #7: reorder")
  expect screen.contains("and 29 more")

  user.session.resize((80, 52))
  taller = user.press("")
  expect taller.count("entry #") == 36 and counted(taller) == 0
}

test "that holds with the longest name, summary, requests and faults" {
  summary =
    each("x", "a " + "b".repeat(43) + " ", "c".repeat(22) + " ", "語", "😀".repeat(11) + "a ")
  fault_count = each(1, 2, 3, 4, 8, 255)
  payloads: List<Text> = List.filled(9, each("abcdefghijklmn", "a-b-c-d-e-f-g-", ""))
  scenario = Scenario {
    name: "n".repeat(each(1, 30)),
    summary: summary.repeat(160).char_list()[..160].map(char => "{char}").join(""),
    layout: Layout.end_to_end(payloads),
    script: List.filled(fault_count, Fault { cut: 255, delivery: :delayed(255), stall: 255 }),
  }

  var user = user_of(scenario)
  screen = user.press("")
  expect shows_requests(screen, payloads) and user.selection() == scenario.name
  expect screen.count("entry #") + counted(screen) == fault_count

  // A fault that's listed has all three of its numbers, though they take two rows.
  expect screen.replace("and 255 more", "").count("255") == 3 * screen.count("entry #")
}

test "no scenario in the library has a fault left out" {
  index = each(0..library.scenarios.size)
  scenario = library.scenarios[index]
  var user = User {}
  screen = user.press(down.repeat(index))
  expect screen.count("entry #") == scenario.script.count(fault => fault != no_fault)
  payloads = scenario.layout.requests.map(request => request.bytes.utf8_lossy())
  expect shows_requests(screen, payloads) and not screen.contains("…")
}

type Letter = u8 where '!' <= it <= '~'

test "no request is split between two rows, whatever its characters" (drawn: [[Letter; 14]; 9]) {
  payloads = drawn.map(letters => letters.map(letter => "{Char(letter)}").join(""))
  var user = user_of(Scenario { ..crowd, layout: Layout.end_to_end(payloads) })
  expect shows_requests(user.press(""), payloads)
}

// The headline, and the line of each rule with all of its words.
fn shows_whole_verdict(screen: Str, replay: Replay) -> Bool {
  lines = Rule.all.map(rule => match replay.verdict.breach_of(rule) {
    some(breach) => "✗ {rule.words}: {narration.describe_breach(breach)}"
    none => "✓ {rule.words}"
  })

  screen.contains(narration.describe_verdict(replay.verdict))
    and lines.all(line => screen.contains(line))
}

test "completions that were never reaped are counted, and don't crowd out the verdict" {
  var user = user_of(crowd)
  screen = user.press("\rv")
  expect screen.contains("step 81/81") and screen.count("✓") == 4 and not screen.contains("…")
  expect screen.contains("ABANDONED: no rule was broken, but the client gave up on 9 requests.")
  expect screen.contains("client abandons I1") and screen.count("abcdefghijklmn  abandoned") == 9
  expect screen.count("1=14") == 16 and counted(screen) == 20

  user.session.resize((80, 30))
  expect user.press("").count("1=14") == 36
}

// A few faults, repeated to the greatest length that a file allows.
test "any accepted scenario shows its whole verdict" (
  faults: [Fault; 3],
  sizes: [u8; 9],
  count: u8,
  bug: Bug?,
) {
  set_time_limit(120s)
  payloads = sizes[..9 - count % 9].map(size => "x".repeat(14 - size % 15))
  script = List.filled_by(255, number => faults[number % 3])
  scenario = Scenario { ..crowd, layout: Layout.end_to_end(payloads), script }
  var user = user_of(scenario, bug)
  expect shows_whole_verdict(user.press("\rv"), Replay.new(scenario, bug))
}

test "every client's verdict is whole after the most completions have piled up" {
  held = Fault { cut: 1, delivery: :reordered }
  pattern: List<Fault> =
    each([held], [held, held, held, Fault { cut: 1 }], [Fault { cut: 1 }, held])
  scenario = Scenario {
    ..crowd,
    script: List.filled_by(255, number => pattern[number % pattern.size]),
  }

  var user = user_of(scenario)
  _ = user.press("\rv")
  for _ in 0..=Bug.all.size {
    screen = user.press("\t")
    expect shows_whole_verdict(screen, Replay.new(scenario, user.app.bug))
  }
}

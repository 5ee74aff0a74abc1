import system { FakeStdout }
import ./format { Completion }
import ./helpers { DrawnFault, Few, script_of }
import ./layout { Layout }
import ./library
import ./ring { Fault, no_fault }

with Stdout, Console = FakeStdout.new()

fn printed_lines() -> List<Text> { Stdout.out.utf8_lossy().lines().map(line => copy line) }

fn scenario(script: [Fault], may_abandon: Bool = false) -> Scenario {
  Scenario { name: "x", summary: "", layout: Layout.end_to_end(["abc"]), script, may_abandon }
}

const disk_full = List.filled(3, Fault { cut: 0 })
const drop = Fault { delivery: :dropped }

test "giving up is bad unless the scenario allows it" {
  expect run([scenario(disk_full), scenario(disk_full, may_abandon: true), scenario([])], none) == 1
  expect printed_lines()
    == ["x: ABANDONED, not allowed", "x: ABANDONED", "x: PASS", "3 checked, 1 bad"]
}

test "may-abandon doesn't excuse a broken rule" {
  expect run([scenario(disk_full, may_abandon: true)], :gives_up_quietly) == 1
  expect printed_lines()
    == ["x: FAIL: 1000 was never written; A3 was silently lost", "1 checked, 1 bad"]
}

test "the lowest fault that never struck gets a warning, which isn't bad" {
  late = [drop, no_fault, no_fault, drop, drop]
  expect run([scenario(late), scenario([drop, drop, drop]), scenario([drop, no_fault])], none) == 0
  expect printed_lines()
    == ["x: PASS (fault 4 never struck)", "x: PASS", "x: PASS", "3 checked, 0 bad"]
}

test "the warning follows an ABANDONED too" {
  expect run([scenario(disk_full + [drop])], none) == 1
  expect printed_lines()[0] == "x: ABANDONED, not allowed (fault 4 never struck)"
}

test "in the library, just the three until-abandoned scenarios may abandon" {
  expect library.scenarios.filter(each => each.may_abandon).map(each => copy each.name)
    == ["zero-bytes-until-abandoned", "drop-until-abandoned", "stall-until-abandoned"]
}

fn drawn_scenario(sizes: [Few], faults: [DrawnFault]) -> Scenario {
  payloads = sizes.first_items(6).map(size => "x".repeat(size))
  Scenario { ..scenario(script_of(faults.first_items(12))), layout: Layout.end_to_end(payloads) }
}

fn completions_of(drawn: Scenario, bug: Bug?) -> List<Completion> {
  Replay.new(drawn, bug).steps.filter_map(step => {
    if step.event is :served(_, _, _, completion) { some(completion) } else { none }
  })
}

// This goes by what the script's author cares about, and never compares a cut with a write's size.
test "a run warns just when a fault was left over, or it would be the same without a cut" (
  sizes: List<Few>,
  faults: List<DrawnFault>,
  bug: Bug?,
) {
  drawn = drawn_scenario(sizes, faults)
  completions = completions_of(drawn, bug)
  var cut_nothing = List<Text>(), left_over = List<Text>()
  for number, fault in drawn.script {
    if number >= completions.size {
      if fault != no_fault { left_over.push("(fault {number + 1} never struck)") }
    } else if fault.cut is not none {
      var uncut = copy drawn
      uncut.script[number].cut = none
      if completions_of(uncut, bug) == completions {
        cut_nothing.push("(fault {number + 1} cut nothing)")
      }
    }
  }

  _ = run([drawn], bug)
  line = printed_lines()[0]
  expect line[line.find_or_end('(')..]
    == (cut_nothing.first_items(1) + left_over.first_items(1)).join(" ")
}

import system { FakeStdout }
import ./layout { Layout }
import ./library

with Stdout, Console = FakeStdout.new()

fn printed_lines() -> List<Text> { Stdout.out.utf8_lossy().lines().map(line => copy line) }

fn scenario(script: [Fault], may_abandon: Bool = false) -> Scenario {
  Scenario { name: "x", summary: "", layout: Layout.end_to_end(["abc"]), script, may_abandon }
}

const disk_full = List.filled(3, Fault { short: 0 })
const drop = Fault { delivery: :dropped }

test "giving up is bad unless the scenario allows it" {
  expect run([scenario(disk_full), scenario(disk_full, may_abandon: true), scenario([])], none) == 1
  expect printed_lines()
    == ["x: ABANDONED, not allowed", "x: ABANDONED", "x: PASS", "3 checked, 1 bad"]
}

test "may-abandon doesn't excuse a broken rule" {
  expect run([scenario(disk_full, may_abandon: true)], :gives_up_quietly) == 1
  expect printed_lines()
    == ["x: FAIL: 1000 was never written; A3 was silently lost", "1 checked, 1 bad"]
}

test "the lowest fault that never struck gets a warning, which isn't bad" {
  late = [drop, Fault {}, Fault {}, drop, drop]
  expect run([scenario(late), scenario([drop, drop, drop]), scenario([drop, Fault {}])], none) == 0
  expect printed_lines()
    == ["x: PASS (fault 4 never struck)", "x: PASS", "x: PASS", "3 checked, 0 bad"]
}

test "the warning follows an ABANDONED too" {
  expect run([scenario(disk_full + [drop])], none) == 1
  expect printed_lines()[0] == "x: ABANDONED, not allowed (fault 4 never struck)"
}

test "in the library, just the three until-abandoned scenarios may abandon" {
  expect library.scenarios.filter(each => each.may_abandon).map(each => copy each.name)
    == ["zero-bytes-until-abandoned", "drop-until-abandoned", "stall-until-abandoned"]
}

import ./bench
import ./format { Tag }
import ./library
import ./verdict { Verdict }

fn judged(bug: Bug, name: Str) -> Verdict {
  scenario = library.scenarios.first_where(each => each.name == name) else panic("no {name}")
  steps = bench.run(scenario.requests(), scenario.script, bug)
  storage = steps[steps.size - 1].ring.storage
  verdict.judge(scenario.requests(), steps.map(step => step.event), storage)
}

const a2 = Tag { request: 0, attempt: 1 }

test "no bug shows on a healthy ring" {
  expect judged(each(Bug.all), "clean-run").outcome() == :passed
}

test "a short write catches a client that resumes at the wrong place" {
  restarted = judged(:restarts, "short-write")
  expect restarted.offsets == :wrong_offset(a2, 1000, 1005) and restarted.bytes == :duplicate(1000)
  skipped = judged(:skips_a_byte, "short-write")
  expect skipped.offsets == :wrong_offset(a2, 1006, 1005) and skipped.bytes == :gap(1005)
  expect judged(:ignores_count, "short-write").bytes == :gap(1005)
}

test "a drop or a stall catches a blind retry" {
  expect judged(:retries_blindly, "drop-completion").bytes == :duplicate(1000)
  expect judged(:retries_blindly, "short-write-then-stall").bytes == :duplicate(1005)
}

test "reordering catches a client that assumes order" {
  expect judged(:assumes_order, "reorder-after-wrap").offsets
    == :wrong_offset(Tag { request: 4, attempt: 1 }, 1036, 1033)
}

test "a client that gives up quietly loses a submission" {
  expect judged(:gives_up_quietly, "stall-until-abandoned").lost == :lost(a2)
}

import ./format { Tag }
import ./helpers { bad_byte, replayed, story }
import ./narration
import ./verdict { Rule, Verdict }

fn judged(bug: Bug, name: Str) -> Verdict { replayed(bug, name).verdict }

// The verdict's words for each of the four rules, which are "" if it was kept.
fn breaches(bug: Bug, name: Str) -> List<Text> {
  found = judged(bug, name)
  Rule.all.map(rule => found.breach_of(rule).map(each => narration.describe_breach(each)) else "")
}

const a2 = Tag { request: 0, attempt: 1 }

test "no bug shows on a healthy ring" {
  expect judged(each(Bug.all), "clean-run").outcome() == :passed
}

test "a short write catches a client that resumes at the wrong place" {
  restarted = judged(:restarts, "short-write")
  expect restarted.exact_offsets == :wrong_offset(a2, 1000, 1005)
    and restarted.exact_bytes == bad_byte(:duplicate, 1000)
  skipped = judged(:skips_a_byte, "short-write")
  expect skipped.exact_offsets == :wrong_offset(a2, 1006, 1005)
    and skipped.exact_bytes == bad_byte(:gap, 1005)
  expect judged(:ignores_count, "short-write").exact_bytes == bad_byte(:gap, 1005)
}

test "a drop or a stall catches a blind retry" {
  expect judged(:retries_blindly, "drop-completion").exact_bytes == bad_byte(:duplicate, 1000)
  expect judged(:retries_blindly, "short-write-then-stall").exact_bytes
    == bad_byte(:duplicate, 1005)
}

test "reordering catches a client that assumes order" {
  expect judged(:assumes_order, "reorder-after-wrap").exact_offsets
    == :wrong_offset(Tag { request: 4, attempt: 1 }, 1036, 1033)
}

test "a client that gives up quietly loses a submission" {
  expect judged(:gives_up_quietly, "stall-until-abandoned").full_accounting == :lost(a2)
}

test "a run that's cut off is judged on what had happened by then" {
  expect story(replayed(:waits_forever, "short-write-then-drop").steps)
    .ends_with("run cut off: the client never finished")
  expect breaches(:waits_forever, "short-write-then-drop")
    == ["", "1006 was never written", "", "A1 was silently lost"]
}

test "a client that waits out a stall is slow, but isn't cut off" {
  expect story(replayed(:waits_forever, "stall-until-abandoned").steps)
    .ends_with("\n41 client reports A completed")
  expect judged(:waits_forever, "stall-until-abandoned").outcome() == :passed
}

test "a late completion catches a client that reports again" {
  reports = story(replayed(:reports_again, "stall-until-abandoned").steps)
    .lines()
    .filter(line => { line.contains("abandons") or line.contains("reports") })

  expect reports.join("\n") == """
    33 client abandons A2: no answer came
    41 client reports A completed
    42 client reports A completed
    43 client reports A completed
    44 client reports A completed
    """
  expect judged(:reports_again, "stall-until-abandoned").outcome() == :failed
  expect breaches(:reports_again, "stall-until-abandoned")
    == ["", "", "", "A was reported more than once"]
}

test "the earliest report too many is named" {
  expect story(replayed(:reports_again, "stall-with-full-ring").steps).count("reports E completed")
    == 2
  expect breaches(:reports_again, "stall-with-full-ring")
    == ["", "", "", "D was reported more than once"]
}

test "a client that reports again passes if no completion is late or repeated" {
  expect judged(:reports_again, each("clean-run", "drop-completion")).outcome() == :passed
}

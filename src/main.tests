// Taking over the terminal and putting it back, and the --client option.
import ./helpers { torn }

with main

test "Escape quits, and the terminal is put back" {
  // If the key were lost, the program would rightly keep running.
  run_as_written()
  Stdin.after(1s, "\x1b")
  expect main() == 0 and Terminal.mode is :normal
  expect Stdout.out.contains("clean-run")
}

test "Ctrl-C isn't a success" {
  run_as_written()
  Stdin.after(1s, "\x03")
  expect main() == 130
}

test "Ctrl-C still quits after a run that was cut off" {
  run_as_written()
  Stdin.after(1s, "drop-completion" + "\t".repeat(7) + "\rv")
  Stdin.after(2s, "\x1b")
  Stdin.after(3s, "\x03")
  expect main() == 130 and Stdout.out.contains("never finished")
}

test "the terminal is put back after SIGTERM" {
  run_as_written()  // If the signal were lost, the program would rightly keep running.
  Signals.after(1s, :term)
  _ = main()
  expect Terminal.mode is :normal and Signals.exit_signal == :term
}

test "it says so if there's no terminal" {
  Terminal.attached = false
  expect main() == 1 and Log.lines.any(line => line.contains("can't use the terminal"))
}

test "the screen starts with the client that's named" {
  run_as_written()
  bug = each(Bug.all)
  Env.arguments = ["--client", bug.title]
  Stdin.after(1s, "\x1b")
  expect main() == 0 and last_screen().contains("Client: {bug.title}.")
}

test "the screen starts a file's scenario with the named client, and Tab goes on from there" {
  Fs.write_file("torn.txt", torn)
  (keys, expected) = each(("\rv", "A2 is at 1007, not 1006"), ("\rv\t", "client: ignores-count"))
  screen = screen_after("--client skips-a-byte torn.txt", keys)
  expect screen.contains(expected) and screen.contains("FAIL:")
}

test "any other client is refused, with the nine names, before any file is read" {
  name = each("nobody", "skips_a_byte", "Correct")
  ran = command(each("--check ", "") + "--client {name}" + each("", " missing.txt"))
  expect ran.exit_code == 2 and ran.lines.is_empty() and not ran.error.contains("missing.txt")
  expect ran.error.contains(
    "correct, restarts, skips-a-byte, ignores-count, retries-blindly, assumes-order, "
      + "gives-up-quietly, waits-forever, reports-again"
  )
}

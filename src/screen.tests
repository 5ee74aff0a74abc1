// What the real main draws for a file's scenarios. app.tests has the keys and the library.
import ./helpers { header, page, torn, two }
import ./main { screen_after }

with main

test "the picker lists the files' scenarios in order, ahead of the library's" {
  Fs.write_file("torn.txt", torn)
  Fs.write_file("two.txt", two)
  screen = screen_after("torn.txt two.txt", "\t", quit: "\x1b")
  expect screen.contains("Scenarios 20/20") and screen.contains("entry #4: delay 5, stall 2")
  rows = screen.lines()[3..7].map(row => row.trim_prefix("│").words().first() else "")
  expect rows == ["torn-journal", "disk-full", "typo", "clean-run"]
}

test "a file's scenario is searched and run like any other" {
  Fs.write_file("torn.txt", torn)
  screen = screen_after("torn.txt", "tornj\rv")
  expect screen.contains("step 13/13") and screen.contains("PASS:")
  expect screen.contains("t14      client reports A completed")
}

test "the log and the Ring panel use a request's own offset" {
  Fs.write_file("page.txt", page)
  screen = screen_after("page.txt", "\r" + " ".repeat(5))
  expect screen.contains("step 5/11") and screen.contains("2 A2 7 at 4096")
  expect screen.contains("client submits A1: 13 bytes at 4090")
  expect screen.contains("client submits B1: 11 bytes at 4103")
  expect screen.contains("client resubmits A2: 7 bytes at 4096")
}

test "requests are named and submitted in the order of their lines" {
  Fs.write_file("header.txt", header)
  screen = screen_after("header.txt", "\r   ")
  expect screen.contains("#1  client submits A1: 7 bytes at 8192")
  expect screen.contains("#2  client submits B1: 6 bytes at 0 ")
  expect screen.contains("#3  client submits C1: 3 bytes at 6 ")
}

test "the Storage panel's columns stay lined up when offsets differ in length" {
  Fs.write_file("header.txt", header)
  screen = screen_after("header.txt", "\rv")
  expect screen.contains("step 18/18") and screen.contains("PASS:")
  expect screen.lines()[2..6].map(row => row.split_text("│")[1].trim_end()).join("\n") == """
       at    asked    stored
     A 8192  payload  payload  completed
     B 0     header   header   completed
     C 6     crc      crc      completed
    """
}

test "the highest offsets leave room for each request's ending" {
  Fs.write_file(
    "far.txt",
    "scenario far\nwrite abcdefghijklmn at 9000\n" + "write abcdefghijklmn\n".repeat(8),
  )
  screen = screen_after("far.txt", "\rv")
  expect screen.contains("I 9112  abcdefghijklmn") and screen.contains("PASS:")
  expect screen.count("abcdefghijklmn  completed │") == 9 and screen.count("✓") == 4
}

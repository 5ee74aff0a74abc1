// A Session runs the screens with no terminal.
import extra/tui { Frame }

const down = "\x1b[B"
const escape = "\x1b"

type User { app: App = App.new(), session: ui.Session = ui.Session.new((80, 24)) }

fn User.frame(edit self) -> Frame {
  edit app = @app
  @session.render((edit provider) => with ui.View = edit provider { show(edit app) })
}

// Returns the text on the screen after these keys.
fn User.press(edit self, keys: Str) -> Text {
  @session.send_keys(keys)
  @frame().text()
}

fn User.selection(edit self) -> Text { ui.highlighted_text(@frame()).trim() }

test "typing narrows the list, and shows the best match's script" {
  var user = User {}
  expect user.press("").contains("Scenarios 17/17")
  screen = user.press("wrap")
  expect screen.contains("Scenarios 1/17") and not screen.contains("clean-run")
  expect screen.contains("entry #5: cut to 2 bytes, reorder")
  expect user.selection() == "reorder-after-wrap"
}

test "Down moves the selection, and typing puts it back on the best match" {
  var user = User {}
  _ = user.press(down + down)
  expect user.selection() == "short-write-thrice"
  _ = user.press("short")
  expect user.selection() == "short-write"
}

test "Escape clears the search, and then quits" {
  var user = User {}
  expect user.press("qqq\r").contains("No scenario's name has those letters.")
  expect user.press(escape).contains("Scenarios 17/17") and not user.session.has_quit()
  _ = user.press(escape)
  expect user.session.has_quit()
}

test "Tab goes through the planted bugs, and back to the correct client" {
  var user = User {}
  for bug in Bug.all {
    expect user.press("\t").contains("Client: {bug.title}. {bug.summary}")
  }

  expect user.press("\t").contains("Client: correct")
}

// ring-faults
//
// Takes over the terminal, and shows the runner until the user quits. With --check, it prints
// each scenario's verdict instead.
import cli
import io
import screen_io { ScreenIo }
import system
import terminal
import extra/term_ui as ui
import ./app { App, show }
import ./bugs { Bug, all_clients, client_name, correct_client_name }
import ./check
import ./library
import ./loading

// Picks a fault script by name, and steps through it on a simulated submission ring.
data Options {
  files: List<cli.File>,               // scenario files
  check: Bool,                         // print a line for each scenario, without the screen
  client: Text = correct_client_name,  // the client to run, which may be a planted bug
}

Options is cli.Cli { files as "FILE", client as "--client NAME" }

// Returns none for the correct client.
fn bug_named(name: Str) -> Bug? {
  for bug in all_clients {
    if client_name(bug) == name { return bug }
  }

  names = system.unquoted_line(all_clients.map(bug => client_name(bug)).join(", "))
  fail cli.invalid("ring-faults", "--client has to be one of {names}")
}

// How long the program has to finish after a signal such as SIGTERM.
const time_to_stop = 5s

// Takes over the terminal, runs the view until it ends, and then puts the terminal back.
fn run_on_screen(edit app: App) -> ui.Ending {
  (ending, received) = terminal.full_screen(time_to_stop, screen => with ScreenIo = screen.io() {
    ui.run(edit app, (edit draft, edit provider) => with ui.View = edit provider {
      show(edit draft)
    })
  })

  // If a signal stopped the program, it exits by that signal once main has returned.
  if received is some(signal) { Signals.exit_with_signal(signal) }
  ending
}

fn main() -> u8 {
  // Nothing runs until every file has been accepted.
  claim before check.run(_, _) { loading.load returned _ }
  claim before run_on_screen(_) { loading.load returned _ }

  options = cli.read<Options>("ring-faults") catch e { return cli.report(e) }
  bug = bug_named(options.client) catch e { return cli.report(e) }
  from_files = loading.load(options.files) catch refusal {
    io.print_error(refusal.message)
    return 2
  }

  if options.check {
    return check.run(if options.files.is_empty() { library.scenarios } else { from_files }, bug)
  }

  var app = App.new(from_files, bug)
  ending = run_on_screen(edit app) catch e {
    return io.report(1, "ring-faults: can't use the terminal: {e}")
  }

  match ending {
    :quit => 0
    :interrupted => 130  // as a shell reports Ctrl-C
  }
}

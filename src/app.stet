// The state of the interface, and the keys that lead from one screen or run to another.
import extra/term_ui as ui
import ./bugs { Bug }
import ./picker { Picker }
import ./replay { Replay }
import ./runner
import ./scenario { Scenario }

pub type App {
  picker: Picker,
  bug: Bug? = none,
  // The picker is shown while this is none.
  replay: Replay? = none,
}
  // The run on screen is by the client that's chosen.
  claim if @replay is some(current) { current.bug == @bug }

pub fn App.new(from_files: [Scenario], bug: Bug?) -> App {
  App { picker: Picker.new(from_files), bug }
}

// This runs again after every key or timer, so change the state only inside a handler.
pub fn show(edit app: App) {
  if edit app.replay is some(current) {
    runner.show(edit current)
    if ui.is_pressed(:escape, help: "pick") { app.replay = none }
    if ui.is_pressed(:char('q'), help: "quit") { ui.quit() }
  } else {
    ui.label("Ring Fault Scenario Runner: type a few letters, and press Enter to run")
    if picker.show(edit app.picker, app.bug) is some(chosen) {
      app.replay = Replay.new(chosen, app.bug)
    }
  }

  if ui.is_pressed(:tab, help: "client") { app.change_client() }
  ui.key_help()
}

// A run that's on screen starts again. If its verdict was showing, the new verdict is.
fn App.change_client(edit self) {
  @bug = next_bug(@bug)
  edit current = @replay else return
  was_at_end = current.is_at_end()
  current = Replay.new(current.scenario, @bug)
  if was_at_end { current.go_to(current.steps.size) }
}

// Goes through each bug in turn, and then back to the correct client.
fn next_bug(bug: Bug?) -> Bug? {
  Bug.all.get(if bug is some(current) { Int(current) + 1 } else { 0 })
}

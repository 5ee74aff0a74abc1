// The state of the interface, and the keys that work on every screen.
import extra/term_ui as ui
import ./bugs { Bug }
import ./picker { Picker }

pub type App { picker: Picker = Picker.new(), bug: Bug? = none }

pub fn App.new() -> App { App {} }

// This runs again after every key or timer, so change the state only inside a handler.
pub fn show(edit app: App) {
  ui.label("Ring Fault Scenario Runner")
  _ = picker.show(edit app.picker, app.bug)
  if ui.is_pressed(:tab, help: "next client") { app.bug = next_bug(app.bug) }
  ui.key_help()
}

// Goes through each bug in turn, and then back to the correct client.
fn next_bug(bug: Bug?) -> Bug? {
  Bug.all.get(if bug is some(current) { Int(current) + 1 } else { 0 })
}

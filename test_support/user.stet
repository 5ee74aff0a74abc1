// Types into the program's screens, with no terminal.
import extra/term_ui as ui
import /src/app { App, show }

pub type User { app: App, session: ui.Session }

pub fn User.new(take app: App, size: (Size, Size)) -> User {
  User { app, session: ui.Session.new(size) }
}

// Returns the text on the screen after these keys.
pub fn User.press(edit self, keys: Str) -> Text {
  @session.send_keys(keys)
  edit app = @app
  @session.render((edit provider) => with ui.View = edit provider { show(edit app) }).text()
}

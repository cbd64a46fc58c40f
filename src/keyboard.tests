// Plays the game with no terminal: presses keys, and returns the state or the screen.
import extra/term_ui as ui
import extra/tui { Frame }
import ./app { App }
import ./reader { Sheet }
import ./view

// What a terminal sends for these keys.
pub const up = "\x1b[A"
pub const down = "\x1b[B"
pub const right = "\x1b[C"
pub const left = "\x1b[D"
pub const escape = "\x1b"

// Runs a test in both the compact layout and the roomy one.
pub fn each_layout() -> (Int, Int) { (80, each(24, 35)) }

pub fn render(edit session: ui.Session, edit app: App) -> Frame {
  session.render((edit provider) => with ui.View = edit provider { view.show(edit app) })
}

pub fn after(keys: Str, from: App = App.new(1)) -> App {
  var app = from, session = ui.Session.new((80, 24))
  _ = render(edit session, edit app)
  session.send_keys(keys)
  _ = render(edit session, edit app)
  app
}

fn frame_of(take app: App, size: (Int, Int)) -> Frame {
  var session = ui.Session.new(size)
  render(edit session, edit app)
}

pub fn screen_of(take app: App, size: (Int, Int) = (80, 24)) -> Text { frame_of(app, size).text() }

pub fn sheet_of(take app: App, size: (Int, Int) = (80, 24)) -> Sheet { Sheet(frame_of(app, size)) }

// One moment in a game, from which a test goes on by the fossils' names. It wraps an App because
// test modules can't share methods on the program's own types.
pub data Scene { app: App }

// The help has just been closed.
pub fn start(number: u64 = 1) -> Scene { Scene { app: after("?\r", App.new(number)) } }

pub fn Scene.pressing(self, keys: Str) -> Scene { Scene { app: after(keys, @app) } }

// Selects just this fossil.
pub fn Scene.pointing_at(self, name: Str) -> Scene {
  var next = @pressing(down)
  while next.app.game.fossils()[next.app.cursor.fossil].name != name { next = next.pressing(down) }
  next
}

pub fn Scene.moving(self, name: Str, beside: Str) -> Scene {
  @pointing_at(name).pressing("\r").pointing_at(beside).pressing("\r")
}

pub fn Scene.digging(self, name: Str) -> Scene { @pointing_at(name).pressing("d") }

pub fn Scene.sheet(self, size: (Int, Int) = (80, 24)) -> Sheet { sheet_of(@app, size) }

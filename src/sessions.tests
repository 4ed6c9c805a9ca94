// Types into the view with no terminal, for the tests of the screen.
import extra/term_ui as ui
import ./app { App }
import ./game { Game }
import ./loads { Load }
import ./samples { fair_season }
import ./screen_audit { check_app }
import ./screens { BoxColumn, box_column }
import ./season { Season }
import ./strips { Strip }
import ./view

pub const up = "\x1b[A"
pub const down = "\x1b[B"
pub const escape = "\x1b"

pub fn waits(days: Size) -> Text { "w".repeat(days) }

// The app, on a terminal that isn't real.
pub data Session { app: App, terminal: ui.Session }

pub fn Session.new(take app: App, columns: Size = 80, rows: Size = 24) -> Session {
  Session { app, terminal: ui.Session.new((columns, rows)) }
}

// Handles any keys that are waiting, and returns the text on the screen.
pub fn Session.screen(edit self) -> Text {
  @terminal.render((edit provider) => with ui.View = edit provider { view.show(edit @app) }).text()
}

// Types the keys, and returns the text on the screen.
pub fn Session.press(edit self, keys: Str) -> Text {
  @terminal.send_keys(keys, uses_alt: false)
  @screen()
}

// The screen after these keys are typed, with these offers waiting.
pub fn screen_after(keys: Str, offers: [Load] = [], season: Season = fair_season()) -> Text {
  var session = Session(App { game: Game.from(1, season, offers) })
  session.press(keys)
}

// The screen after these keys are typed on the first day of a season, with the rules closed.
// It has to pass the audit too.
pub fn screen_in_season(seed: Int, keys: Str) -> Text {
  var session = Session(App { game: Game(seed) })
  screen = session.press(keys)
  check_app(screen, session.app)
  screen
}

// One column of the cans box, when it's opened after these keys.
pub fn box_after(seed: Int, keys: Str, column: BoxColumn) -> List<(Strip, Int)> {
  box_column(screen_in_season(seed, keys + "c"), column)
}

// What each key that the screen listens for would do.
pub fn after_each_key(start: App) -> List<App> {
  var first = Session(start)
  _ = first.screen()
  first.terminal.active_events().map(event => {
    var session = Session(start)
    session.terminal.send_event(event)
    _ = session.screen()
    session.app
  })
}

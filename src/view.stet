// How the screen is laid out, and what each key does.
import extra/term_ui as ui
import extra/tui { Run }
import ./app { App, can_pounds }
import ./chart
import ./dialogs
import ./panels { side_columns }
import ./styles { styled }

const key_hints: List<(Text, Text)> = [
  ("+/-", "fuel"),
  ("f", "fill"),
  ("e", "empty"),
  ("1-4", "fly"),
  ("w", "wait"),
  ("l", "loads"),
  ("r", "radio"),
  ("?", "help"),
  ("q", "quit"),
]

const least_columns = 80
const least_rows = 24

pub fn show(edit app: App) {
  ui.with_size((columns, rows) => {
    if columns < least_columns or rows < least_rows {
      ui.text("Make the terminal at least {least_columns} by {least_rows}, or press q to quit.")
      if ui.is_pressed(:char('q')) { ui.quit() }
      return
    }

    main_screen(app)
    handle_keys(edit app)
    dialogs.show(edit app)
  })
}

fn main_screen(app: App) {
  game = app.game
  panels.header(game.season)
  ui.row(height: :fill, gap: 1, () => {
    ui.column(width: :fill, () => {
      panels.legend()
      ui.canvas((edit frame) => chart.draw(edit frame, game))
    })

    ui.column(width: :fixed(side_columns), () => panels.strip_table(game.season))
  })

  ui.row(height: :fixed(6), gap: 1, () => {
    ui.column(width: :fill, () => panels.offer(game))
    ui.column(width: :fixed(side_columns), () => panels.plane(game.season))
  })

  ui.column(height: :fixed(2), () => panels.plan(game))
  match app.notice {
    :news(text) => ui.label(text)
    :problem(text) => ui.label(text, style: styles.bad)
  }

  var hints = List<Run>()
  for (key, effect) in key_hints {
    hints.extend([styled(key, styles.key), styled(" {effect}  ", styles.muted)])
  }

  ui.styled_text(hints, wraps: false)
}

fn handle_keys(edit app: App) {
  if ui.is_pressed(:char('y')) { app.attempt(:accept) }
  if ui.is_pressed(:char('n')) { app.attempt(:refuse) }

  if ui.is_pressed(:char('+')) or ui.is_pressed(:char('=')) or ui.is_pressed(:up) {
    app.load_fuel(can_pounds)
  }

  if ui.is_pressed(:char('-')) or ui.is_pressed(:down) { app.unload_fuel(can_pounds) }
  if ui.is_pressed(:char('f')) { app.load_fuel(app.game.season.at.limit) }
  if ui.is_pressed(:char('e')) { app.unload_fuel(app.game.season.fuel.aboard) }

  if ui.is_pressed(:enter) { app.attempt(:follow_plan) }
  for index, strip in app.game.season.at.neighbors() {
    if ui.is_pressed(:char(Char(u8('1' + index)))) { app.attempt(:fly(strip)) }
  }

  if ui.is_pressed(:char('w')) { app.attempt(:wait) }
  if ui.is_pressed(:char('l')) { app.dialog = :manifest(0) }
  if ui.is_pressed(:char('c')) { app.dialog = :cans(0) }
  if ui.is_pressed(:char('r')) { app.dialog = :radio }
  if ui.is_pressed(:char('?')) { app.dialog = :help }
  if ui.is_pressed(:char('q')) { app.dialog = :quit }
}

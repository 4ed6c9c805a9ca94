// How the screen is laid out, and what each key does.
import extra/term_ui as ui
import extra/tui { Run }
import ./app { App, can_pounds }
import ./chart
import ./dialogs
import ./panels { side_columns }
import ./styles { styled }

// There's only room for a wide gap between groups of keys.
const key_hints: List<List<(Text, Text)>> = [
  [("+/-", "fuel"), ("f", "fill"), ("e", "empty")],
  [("1-4", "fly"), ("w", "wait")],
  [("l", "loads"), ("c", "cans"), ("r", "radio")],
  [("?", "help")],
  [("q", "quit")],
]

const least_columns = 80
const least_rows = 24

// What's said on the notice's line, in the plane's heading, and in two places for overflow.
data Messages { notice: Text, in_heading: Text, after_route: Text = "", above_chart: Text = "" }

pub fn show(edit app: App) {
  ui.with_size((columns, rows) => {
    if columns < least_columns or rows < least_rows {
      ui.text("Make the terminal at least {least_columns} by {least_rows}, or press q to quit.")
      if ui.is_pressed(:char('q')) { ui.quit() }
      return
    }

    main_screen(app, columns)
    handle_keys(edit app)
    dialogs.show(edit app)
  })
}

fn main_screen(app: App, columns: Int) {
  game = app.game
  messages = place_messages(app, columns)
  panels.header(game.season)
  ui.row(height: :fill, gap: 1, () => {
    ui.column(width: :fill, () => {
      panels.legend()
      if not messages.above_chart.is_empty() { ui.label(messages.above_chart) }
      ui.canvas((edit frame) => chart.draw(edit frame, game))
    })

    ui.column(width: :fixed(side_columns), () => panels.strip_table(game.season))
  })

  ui.row(height: :fixed(6), gap: 1, () => {
    ui.column(width: :fill, () => panels.offer(game))
    ui.column(width: :fixed(side_columns), () => panels.plane(game.season, messages.in_heading))
  })

  ui.column(height: :fixed(2), () => panels.plan(game, messages.after_route))
  ui.label(
    messages.notice,
    style: if app.notice is :problem(_) { styles.bad } else { styles.plain },
  )

  var hints = List<Run>()
  for index, group in key_hints {
    if index > 0 { hints.push(styled(" ")) }
    for (key, effect) in group {
      hints.extend([styled(key, styles.key), styled(" {effect} ", styles.muted)])
    }
  }

  ui.styled_text(hints, wraps: false)
}

// The report of a delivery may fill the notice's line, so other news goes wherever there's room.
fn place_messages(app: App, columns: Int) -> Messages {
  in_heading = app.game.orders.run.map(to => "Run to {to.initial()}.") else ""
  news = match app.notice {
    :problem(text) => return Messages { notice: text, in_heading }
    :news(latest) => latest
  }

  var messages = Messages { notice: news.report, in_heading }
  if news.run_off is some(to) {
    off = "The run to {to.initial()} is off."
    if messages.notice.size + 1 + off.size <= least_columns {
      messages.notice += " {off}"
    } else {
      messages.in_heading = off
    }
  }

  if news.are_stocks_cleared {
    cleared = "Winter clears the stocks."
    if messages.notice.size + 1 + cleared.size <= columns {
      messages.notice += " {cleared}"
    } else if panels.route_columns(app.game) + 1 + cleared.size <= columns {
      messages.after_route = cleared
    } else {
      // The chart is the only panel that can give up a row and still show everything.
      messages.above_chart = cleared
    }
  }

  messages
}

fn handle_keys(edit app: App) {
  if ui.is_pressed(:char('y')) { app.attempt(:accept) }
  if ui.is_pressed(:char('n')) { app.attempt(:refuse) }

  if ui.is_pressed(:char('+')) or ui.is_pressed(:char('=')) or ui.is_pressed(:up) {
    app.load_fuel(can_pounds)
  }

  if ui.is_pressed(:char('-')) or ui.is_pressed(:down) { app.unload_fuel(can_pounds) }
  if ui.is_pressed(:char('f')) { app.load_fuel(app.game.season.at.limit) }
  if ui.is_pressed(:char('e')) { app.unload_fuel(app.game.season.fuel.aboard) }

  if ui.is_pressed(:enter) { app.attempt(:follow_plan) }
  for index, strip in app.game.season.at.neighbors() {
    if ui.is_pressed(:char(Char(u8('1' + index)))) { app.attempt(:fly(strip)) }
  }

  if ui.is_pressed(:char('w')) { app.attempt(:wait) }
  if ui.is_pressed(:char('l')) { app.dialog = :manifest(0) }
  if ui.is_pressed(:char('c')) { app.dialog = :cans(0) }
  if ui.is_pressed(:char('r')) { app.dialog = :radio }
  if ui.is_pressed(:char('?')) { app.dialog = :help }
  if ui.is_pressed(:char('q')) { app.dialog = :quit }
}

// The boxes that open over the main screen. While one is open, only its own keys work.
import extra/term_ui as ui
import ./app { App, can_pounds, stock_step }
import ./orders { clearing_day }
import ./outlook
import ./panels
import ./season { broken_penalty, drop_days, drop_pounds, drop_price, kept_bonus, recovery_fee }
import ./strips { bush }
import ./styles { styled }
import ./weather { forecast_days, last_day }
import ./wording { dollars }

pub fn show(edit app: App) {
  if app.game.season.is_over() { return summary(edit app) }

  dialog = app.dialog else return
  match dialog {
    :warning(_, risk) => if confirm(edit app, "Are you sure?", risk.warning) { app.go_ahead() }
    :manifest(selected) => manifest(edit app, selected)
    :cans(selected) => cans(edit app, selected)
    :help => help(edit app)
    :quit => quit(edit app)
    :radio => {
      terms = "Another pilot will drop {drop_pounds} lb of fuel here for {dollars(drop_price)}. You'll wait {drop_days} days."
      if confirm(edit app, "Radio for fuel", terms) { app.attempt(:call_for_fuel) }
    }
  }
}

// Enter confirms, and y doesn't, since y is pressed over and over to accept offers.
fn confirm(edit app: App, title: Str, question: Str) -> Bool {
  var is_confirmed = false
  ui.dialog("confirm", title, gap: 1, () => {
    ui.text(question)
    is_confirmed = ui.is_pressed(:enter, help: "go ahead")
    if ui.is_pressed(:escape, help: "go back") { app.dialog = none }
    ui.key_help()
  })

  is_confirmed
}

fn manifest(edit app: App, selected: Size) {
  season = app.game.season
  loads = season.loads
  ui.dialog("manifest", "Loads aboard", width: :fixed(56), gap: 1, () => {
    if loads.is_empty() {
      ui.label("There are none.")
    } else {
      chosen = ui.list("loads", loads.size, selected, height: :at_most(12), index => {
        load = loads[index]
        panels.manifest_line(load, season.day, outlook.is_left_out(app.game, load))
      })

      app.dialog = :manifest(chosen)
      ui.text("A load that's left behind pays nothing, and costs {broken_penalty} points.")
      if ui.is_pressed(:char('x'), help: "leave it behind") { app.abandon(chosen) }
    }

    if ui.is_pressed(:escape, help: "go back") { app.dialog = none }
    ui.key_help()
  })
}

fn cans(edit app: App, selected: Size) {
  (now, ending, orders) = (app.game.season, app.game.ending(), app.game.orders)
  ui.dialog("cans", "Cans", width: :fixed(64), gap: 1, () => {
    var chosen = selected
    ui.column(() => {
      ui.label("  Strip            Now   Wanted   At end", style: styles.muted)
      chosen = ui.list("strips", bush.size, selected, height: :fixed(bush.size), index => {
        strip = bush[index]
        ui.styled_text([
          styled("{strip.initial().lower_ascii()} ", styles.key),
          styled(strip.title.pad_end(12)),
          styled("{now.fuel.stored_at(strip)}".pad_start(8), styles.fuel),
          styled("{orders.stock_at(strip)}".pad_start(9), styles.strong),
          styled("{ending.fuel.stored_at(strip)}".pad_start(9), styles.fuel),
        ])
      })
    })

    for index, strip in bush {
      letter = Char(strip.initial()[0])
      if ui.is_pressed(:char(letter.lower_ascii())) or ui.is_pressed(:char(letter)) {
        chosen = index
      }
    }

    app.dialog = :cans(chosen)
    ui.label("The route will still spend {dollars(ending.spent - now.spent)} on fuel.")
    strip = bush[chosen]
    if ui.is_pressed(:char('+'), help: "more") or ui.is_pressed(:char('=')) {
      app.change_stock(strip, stock_step)
    }

    if ui.is_pressed(:char('-'), help: "less") { app.change_stock(strip, -stock_step) }
    if ui.is_pressed(:enter, help: "run there") { app.attempt(:order_run(strip)) }
    if ui.is_pressed(:char('x'), help: "call off") { app.attempt(:call_off_run) }
    if ui.is_pressed(:escape, help: "close") { app.dialog = none }
    ui.key_help()
  })
}

const rules: List<Text> = [
  "You have a small plane and {last_day} days. A flight takes a day, and burns a pound of fuel a mile. Fuel and freight together must fit the limit of the strip that you take off from.",
  "Only two towns ($) sell fuel, and the best jobs are too far for one tank. So when you're light, fill up and leave cans in the bush. Fiddler Bar is a good place to start. Press c to have routes lay them for you.",
  "Each strip's row ends in a {forecast_days}-day forecast. On day {clearing_day}, winter shows there and clears the stocks. Be in a town when winter comes. You score your profit, +{kept_bonus} for each promise kept and -{broken_penalty} for each one broken.",
]

const keys: List<(Text, Text)> = [
  ("y n", "accept or refuse the offer; the next is hidden until you do"),
  ("Enter", "take the route's next step, loading any fuel that it needs"),
  ("+ -", "load or leave a {can_pounds} lb can"),
  ("f e", "fill up, or empty the tanks into cans here"),
  ("c", "set the stocks of cans that you want, or order a run to lay one"),
  ("1-4 w", "fly to the numbered strip, or wait a day"),
  ("l r", "list or abandon loads, or radio for costly fuel"),
]

fn help(edit app: App) {
  ui.dialog("help", "Freight or Fuel: season {app.game.seed}", width: :fixed(76), gap: 1, () => {
    for rule in rules { ui.text(rule) }
    ui.column(() => {
      for (key, effect) in keys {
        ui.styled_text([styled(key.pad_end(7), styles.key), styled(effect)])
      }
    })

    if ui.is_pressed(:enter, help: "play") or ui.is_pressed(:escape) { app.dialog = none }
    if ui.is_pressed(:char('q'), help: "quit") { app.dialog = :quit }
    ui.key_help()
  })
}

fn quit(edit app: App) {
  ui.dialog("quit", "Quit?", gap: 1, () => {
    ui.text("The season won't be saved.")
    if ui.is_pressed(:char('q'), help: "quit") { ui.quit() }
    if ui.is_pressed(:escape, help: "keep flying") { app.dialog = none }
    ui.key_help()
  })
}

// Plain hauling scores about 9,000, so the better names call for a chain of cans.
fn reputation(score: Int) -> Str {
  if score < 4_000 { return "a cheechako" }
  if score < 8_000 { return "a steady hand" }
  if score < 12_000 { return "a real bush pilot" }
  if score < 20_000 { "a sourdough" } else { "a legend of the north" }
}

fn summary(edit app: App) {
  season = app.game.season
  fuel = season.fuel
  ui.dialog("summary", "Season {app.game.seed} is over", width: :fixed(52), gap: 1, () => {
    if season.at.has_pump() {
      ui.text("You tie down at {season.at.title} for the winter.")
    } else {
      ui.text(
        "Winter caught you at {season.at.title}. Your costs include {dollars(recovery_fee)} to haul the plane out."
      )
    }

    ui.column(() => {
      score_line("Earnings", season.earned)
      score_line("Costs", -season.spent)
      score_line("{season.kept.with_noun("promise", "promises")} kept", kept_bonus * season.kept)
      score_line(
        "{season.broken.with_noun("promise", "promises")} broken",
        -broken_penalty * season.broken,
      )
      ui.separator()
      score_line("Score", season.score())
    })

    ui.label("They call you {reputation(season.score())}.", style: styles.good)
    ui.text(
      "Of {fuel.bought.with_commas()} lb of fuel, you burned {fuel.burned.with_commas()}, left {fuel.cans.sum().with_commas()} in cans and have {fuel.aboard} aboard.",
      style: styles.fuel,
    )
    if ui.is_pressed(:char('p'), help: "play the next season") { app.play_again() }
    if ui.is_pressed(:char('q'), help: "quit") { ui.quit() }
    ui.key_help()
  })
}

fn score_line(title: Str, points: Int) {
  ui.row(() => {
    ui.label(title, width: :fill)
    ui.label(points.with_commas())
  })
}

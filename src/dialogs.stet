// The boxes that open over the main screen. While one is open, only its own keys work.
import extra/term_ui as ui
import ./app { App }
import ./game { Action }
import ./panels
import ./season { broken_penalty, drop_days, drop_pounds, drop_price }
import ./wording { dollars }

pub fn show(edit app: App) {
  dialog = app.dialog else return
  match dialog {
    :warning(action, risk) => confirm(edit app, "Are you sure?", risk.warning, action)
    :manifest(selected) => manifest(edit app, selected)
    :radio => {
      terms = "Another pilot will drop {drop_pounds} lb of fuel here for {dollars(drop_price)}. You'll wait {drop_days} days."
      confirm(edit app, "Radio for fuel", terms, :call_for_fuel)
    }
  }
}

// Enter confirms, and y doesn't, since y is pressed over and over to accept offers.
fn confirm(edit app: App, title: Str, question: Str, action: Action) {
  ui.dialog("confirm", title, gap: 1, () => {
    ui.text(question)
    if ui.is_pressed(:enter, help: "go ahead") { app.act(action) }
    if ui.is_pressed(:escape, help: "go back") { app.dialog = none }
    ui.key_help()
  })
}

fn manifest(edit app: App, selected: Size) {
  season = app.game.season
  loads = season.loads
  ui.dialog("manifest", "Loads aboard", width: :fixed(56), gap: 1, () => {
    if loads.is_empty() {
      ui.label("There are none.")
    } else {
      chosen = ui.list("loads", loads.size, selected, height: :at_most(12), index => {
        panels.manifest_line(loads[index], season.day)
      })

      app.dialog = :manifest(chosen)
      ui.text("A load that's left behind pays nothing, and costs {broken_penalty} points.")
      if ui.is_pressed(:char('x'), help: "leave it behind") { app.act(:abandon(chosen)) }
    }

    if ui.is_pressed(:escape, help: "go back") { app.dialog = none }
    ui.key_help()
  })
}

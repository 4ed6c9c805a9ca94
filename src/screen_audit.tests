// Checks a screen against the game that it shows. It works the figures out for itself, and mustn't
// call `outlook` or the panels.
import ./app { App }
import ./game { Game }
import ./routes { Step, follow }
import ./samples { carrying }
import ./screens { Line, box_row, line_of, winter_news }
import ./season { Season }
import ./strips { Strip, bush }

// Checks whichever of the main screen and the cans box is showing.
pub fn check_app(screen: Str, app: App) {
  if app.dialog is some(:cans(_)) and not app.game.season.is_over() { check_box(screen, app.game) }
  if app.dialog is not none { return }
  expect screen.contains("Reachable") == (app.game.offer?.verdict is some(:reachable(_)))
  expect not screen.contains("…")

  // Once the season is over, its summary covers the screen.
  if not app.game.season.is_over() { check_screen(screen, app.game) }
}

// Checks the figures that a pilot decides by against the game itself.
pub fn check_screen(screen: Str, game: Game) {
  season = game.season
  freight = season.loads.sum(load => load.weight)
  expect line_of(screen, :header).contains("Day {season.day}/60")
  expect line_of(screen, :header).contains("Kept {season.kept}  Broken {season.broken} ")
  expect screen.contains("Plane: {freight + season.fuel.aboard} of {season.at.limit} lb")
  expect screen.contains("freight {freight}  ▒ fuel {season.fuel.aboard} ")

  for strip in Strip.all {
    row = screen.lines()[Line.first_strip.row + Int(Strip.last_lantern) - Int(strip)]
        .cut_text(strip.title).1
      else panic("{strip.title} has no row")
    [limit, cans, .., forecast] = row.words().list() else panic("a row is too short")
    expect limit.to_int() == strip.limit
    stored = season.fuel.cans[Int(strip)]
    rounding = if stored < 10_000 { 0 } else { stored % 1000 }
    expect cans.replace("-", "0").replace("k", "000").to_int() == stored - rounding
    skies = List.filled_by(12, ahead => season.weather.sky(strip, season.day + ahead))
    expect forecast == skies.map(sky => ["·", "≡", "#", "*"][Int(sky)]).join("")
  }

  run = game.orders.run
  expect screen.contains("Run to") == (run is not none)
  if run is some(strip) {
    expect line_of(screen, :headings).ends_with(" Run to {strip.initial()}.")
  }

  cans_at_end = cans_in_bush(after_route(season, game.route()))
  expect change_shown(line_of(screen, :step), "Cans ") == cans_at_end - cans_in_bush(season)
  if game.offer is some(offer) and offer.verdict is :reachable(route) {
    expect stops_shown(line_of(screen, :offer_route)) == stops_flown(season, route)
    loaded = after_route(carrying(season, [offer.load]), route)
    expect change_shown(line_of(screen, :offer_route), " cans ")
      == cans_in_bush(loaded) - cans_at_end
    calls_off = run is some(strip) and not stops_flown(season, route).contains(strip.initial())
    expect line_of(screen, :detour).starts_with("Calls off the run.") == calls_off
  }

  if game.plan is some(plan) and not game.route().is_empty() {
    expect stops_shown(line_of(screen, :route).trim_prefix("Route "))
      == stops_flown(season, game.route())
  }

  if game.plan is some(plan) {
    visited = stops_flown(season, game.route())
    left_out = season.loads.filter(load => not visited.contains(load.to.initial()))
    missed = season.promised - broken_or_overdue(season) - kept_in_the_end(game)
    late = missed - left_out.count(load => season.day <= load.due)
    expect line_of(screen, :route).contains("late") == (late > 0)
    expect late == 0
      or line_of(screen, :route)
        .contains(if late == 1 { " A load will" } else { " {late} loads will" })
    var initials = left_out.map(load => load.to.initial()).sorted()
    initials.dedup()
    about_route = line_of(screen, :route).trim_suffix(" {winter_news}").trim_end()
    expect (about_route.cut_text("Leaves out ").1 else "") == match initials.size {
      0 => ""
      1..=4 => "{initials.join(", ")}."
      else => "{initials.size} strips."
    }
  }
}

fn check_box(screen: Str, game: Game) {
  (now, after) = (game.season, after_route(game.season, game.route()))
  for strip in bush {
    index = Int(strip)
    expect box_row(screen, strip)
      == [now.fuel.cans[index], game.orders.stocks[index], after.fuel.cans[index]]
  }

  expect screen.contains("spend ${(after.spent - now.spent).with_commas()} on fuel.")
}

// Reads a route such as A··›B›A, and returns where the plane is each morning.
fn stops_shown(line: Str) -> Text {
  var stops = ""
  for leg in line.cut(' ').0.split_text("›") {
    stops.add(leg.first_bytes(1).repeat(leg.char_count()))
  }

  stops
}

// Where the plane is each morning, found by flying the route.
pub fn stops_flown(take season: Season, route: [Step]) -> Text {
  var stops: Text = season.at.initial()
  for step in route {
    follow(edit season, step)
    stops.add(season.at.initial())
  }

  stops
}

// Reads an amount such as "Cans +500.", which always has a sign, and is left out if it's 0.
fn change_shown(line: Str, label: Str) -> Int {
  amount = (line.cut_text(label).1 else return 0).cut(' ').0.trim_suffix(".")
  expect amount[0] is '+' | '-' and amount.to_int() != 0
  amount.to_int() else panic("{amount} isn't a number")
}

fn cans_in_bush(season: Season) -> Int {
  season.fuel.cans.sum() - season.fuel.stored_at(:anvil_bay) - season.fuel.stored_at(:cinder_town)
}

// The audit flies a route for itself, and doesn't trust `routes.ending`.
fn after_route(take season: Season, route: [Step]) -> Season {
  for step in route { follow(edit season, step) }
  season
}

// How many promises a pilot has kept by the end of the route.
pub fn kept_in_the_end(game: Game) -> Int { after_route(game.season, game.route()).kept }

pub fn broken_or_overdue(season: Season) -> Int {
  season.broken + season.loads.count(load => load.due < season.day)
}

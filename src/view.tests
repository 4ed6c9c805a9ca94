// A Session runs the view with no terminal.
import ./game { Game }
import ./loads { Load }
import ./samples { fair_season, flour, stormy_season }
import ./season { Season }

fn render(edit session: ui.Session, edit app: App) -> Text {
  session.render((edit provider) => with ui.View = edit provider { show(edit app) }).text()
}

// The text on the screen after these keys are typed.
fn screen_after(keys: Str, offers: [Load] = [], season: Season = fair_season()) -> Text {
  var app = App { game: Game.from(1, season, offers) }, session = ui.Session.new((80, 24))
  session.send_keys(keys, uses_alt: false)
  render(edit session, edit app)
}

test "an offer is shown with its route, or with what it lacks" {
  offers = [flour(200, :fiddler_bar, due: 3), flour(240, :kettle_ridge, due: 9)]
  first = screen_after("", offers)
  expect first.contains("Groceries: Sacks of flour, 200 lb")
  expect first.contains("To Fiddler Bar by day 3: $500")
  expect first.contains("Reachable") and first.contains("A›D›F›D›A")
  expect first.contains("Adds 4 days and 400 lb of fuel.")

  second = screen_after("n", offers)
  expect second.contains("Out of reach") and not second.contains("Reachable")
  expect second.contains("It needs more fuel: 100 at D")
}

test "Enter flies the route that it describes" {
  offers = [flour(200, :dogleg, due: 3)]
  expect screen_after("y", offers).contains("Enter load 200 lb of fuel for $200, and fly to Dogleg")
  landed = screen_after("y\r", offers)
  expect landed.contains("Landed at Dogleg. Sacks of flour delivered on time, for $500.")
  expect landed.contains("$300  Kept 1  Broken 0  Score 400")
}

test "freight takes the place of fuel" {
  offers = [flour(200, :dogleg, due: 3)]
  expect screen_after("yf", offers).contains("fuel 700")
  expect screen_after("fy3", offers).contains("That's 200 lb over this strip's limit.")
  expect screen_after("fy", offers).contains("leave 200 lb of fuel here")
}

test "fuel is moved by the can, or all at once" {
  expect screen_after("++-").contains("fuel 30 ")
  expect screen_after("f3e").contains("> Dogleg       850  800")
  expect screen_after("f3e+").contains("> Dogleg       850  770")
  expect screen_after("f3f").contains("There's no fuel at Dogleg.")
  expect screen_after("e").contains("The tanks are empty.")
}

test "the forecast shows a storm coming, and the storm stops a flight" {
  season = stormy_season(:dogleg, 2, 2)
  expect screen_after("", [], season).contains("3 Dogleg       850    -    100 ·##·········")
  expect screen_after("fw3", [], season).contains("Dogleg is closed today.")
}

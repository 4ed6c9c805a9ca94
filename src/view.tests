// The layout, the keys, and whether the screen is true whatever is pressed.
import ./game { Game }
import ./loads { Load }
import ./samples { busy_game, carrying, drawn_game, fair_season, flour, stormy_season }
import ./screen_audit { check_app, check_screen }
import ./screens { expect_texts }
import ./sessions { Session, down, screen_after, up }

// Presses the keys that `choices` picks, and checks each screen.
fn explore(take app: App, choices: [u8]) {
  var session = Session(app)
  for choice in choices {
    screen = session.screen()
    if session.terminal.has_quit() { break }
    check_app(screen, session.app)
    events = session.terminal.active_events()
    session.terminal.send_event(events[choice % events.size])
  }
}

// The layout.

test "a terminal that's too small is told so" {
  (columns, rows) = each((79, 24), (80, 23))
  var session = Session(App(1), columns, rows)
  expect session.screen().contains("at least 80 by 24")
}

test "there's room to say that a run is off, after the longest report of a landing" {
  load = Load { ..flour(10, :cinder_town, due: 9), cargo: :coffee, pay: 12_345 }
  season = carrying(stormy_season(:brant_spit, 3, 20), [load])
  expect_texts(screen_after("cb\r+++++2", [], season), [
    "Landed at Cinder Town. Coffee and sugar delivered on time, for $12,345.",
    "Plane: 30 of 750 lb",
    "The run to B is off.",
  ])
}

// The keys.

test "Enter flies the route that it describes" {
  offers = [flour(200, :dogleg, due: 3)]
  expect screen_after("y", offers).contains("Enter load 200 lb of fuel for $200, and fly to Dogleg")
  landed = screen_after("y\r", offers)
  expect landed.contains("Landed at Dogleg. Sacks of flour delivered on time, for $500.")
  expect landed.contains("$300  Kept 1  Broken 0  Score 400")
}

test "a landing reports every load that it delivers, and which were late" {
  (first_due, second_due, report) = each(
    (2, 2, "2 loads delivered on time, for $1,000."),
    (2, 1, "2 loads delivered (1 late), for $750."),
    (1, 1, "2 loads delivered late, for $500."),
  )
  var season =
    carrying(fair_season(), [flour(10, :dogleg, first_due), flour(20, :dogleg, second_due)])
  season.wait()
  expect screen_after("\r", [], season).contains(report)
}

test "each price that's quoted is what's then charged" {
  // The plane is at Cinder Town, with 30 lb in cans there and 200 miles to fly.
  var season = carrying(fair_season(), [flour(100, :dogleg, due: 9)])
  season.set_fuel(150)
  season.fly(:cinder_town)
  season.set_fuel(0)
  expect screen_after("", [], season).contains("> Cinder Town  750   30 $2")
  expect screen_after("", [], season).contains("load 200 lb of fuel for $340,")
  expect screen_after("\r", [], season).contains(" ${500 - 150 - 340}  Kept 1")
  expect screen_after("r", [], season).contains("$750.")
  expect screen_after("r\r", [], season).contains(" -${150 + 750}  Kept 0")
}

test "freight takes the place of fuel" {
  offers = [flour(200, :dogleg, due: 3)]
  expect screen_after("yf", offers).contains("fuel 700")
  expect screen_after("fy3", offers).contains("That's 200 lb over this strip's limit.")
  expect screen_after("fy", offers).contains("leave 200 lb of fuel here")
}

test "fuel is moved by the can, or all at once" {
  expect screen_after("++-").contains("fuel 30 ")
  expect screen_after("f3e").contains("> Dogleg       850  800")
  expect screen_after("f3e+").contains("> Dogleg       850  770")
  expect screen_after("f3f").contains("There's no fuel at Dogleg.")
  expect screen_after("e").contains("The tanks are empty.")
}

test "+ loads only as much of a can as the strip can lift" {
  (spare, key) = (each(0, 1, 29, 30, 31), each("+", "=", up))
  fuel = min(spare, 30)
  screen = screen_after(key, [], carrying(fair_season(), [flour(900 - spare, :dogleg, due: 3)]))
  expect screen.contains("fuel {fuel}  · spare {spare - fuel}\n")
  expect screen.contains("Anvil Bay is too short to lift any more.") == (spare == 0)
}

test "in the bush, + and f stop at the limit, or when the cans run out" {
  // The plane lands at Brant Spit with 810 lb, and can lift 750 from there.
  expect screen_after("f1{each("+", "f")}").contains("fuel 810  60 over!")
  expect screen_after("f1ef").contains("> Brant Spit   750   60")

  // It lands at Dogleg with 110 lb, so the fourth can has only 20.
  expect screen_after("+++++++3e++++").contains("Loaded 20 lb from the cans.")
  expect screen_after("+++++++3---{each("-", down)}")
    .contains("Left 20 lb of fuel in cans at Dogleg.")
}

// The screen is true.

test "whatever is pressed, only a reachable offer is marked so" (seed: Int, choices: List<u8>) {
  set_time_limit(120s)
  explore(App(seed), choices)
}

test "the screen and the box are true with stocks and a run" (seed: Int, choices: List<u8>) {
  set_time_limit(120s)
  explore(App { game: busy_game(seed), dialog: :cans(0) }, choices)
}

test "the screen is true in the middle of a season" (seed: Int) {
  set_time_limit(120s)
  var session = Session(App { game: drawn_game(seed) })
  screen = session.screen()
  expect not screen.contains("…")
  check_screen(screen, session.app.game)
}

test "the screen is true for as many cans as a season can pile up" {
  set_time_limit(120s)
  var season = fair_season()
  while not season.is_over() {
    season.set_fuel(900)
    season.fly(:brant_spit)
    season.set_fuel(90)
    var session = Session(App { game: Game.from(1, season, []) })
    check_screen(session.screen(), session.app.game)
    season.fly(:anvil_bay)
  }
}

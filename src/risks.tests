// Which keys ask before they act, as the pilot sees it on the screen.
import ./app { App }
import ./fueling
import ./samples { busy_game, carrying, drawn_game, fair_season, flour, stormy_season }
import ./screen_audit { broken_or_overdue, kept_in_the_end, stops_flown }
import ./screens { line_of }
import ./season { Season }
import ./sessions { after_each_key, escape, screen_after, screen_in_season, waits }
import ./strips { bush }
import ./weather { Weather }

fn is_on_time(game: Game, load: Load) -> Bool {
  mornings = stops_flown(game.season, game.route())
  mornings.find_bytes(load.to.initial()) is some(days) and game.season.day + days - 1 <= load.due
}

// Whether the plane has taken the route's next step, by Enter or by hand, with fuel for the rest.
fn is_next_step(before: Game, after: Game) -> Bool {
  stops = routes.stops(before.season.at, before.route())
  stops.first() == after.season.at
    and after.season.day == before.season.day + 1
    and fueling.fuel(after.season, stops[1..]) is :enough(_)
}

fn check_no_harm(before: Game, after: Game) {
  for load in before.season.loads {
    // After its own step, the route may find a better one that keeps other promises.
    if is_on_time(before, load) {
      expect is_on_time(after, load) or is_next_step(before, after)
    }
  }

  expect kept_in_the_end(after) >= kept_in_the_end(before)
  expect before.plan is none or after.plan is not none
  expect after.season.at.has_pump() or not after.season.is_over()

  // A route that falls short has said all along that it gives up some deadlines.
  if broken_or_overdue(after.season) != broken_or_overdue(before.season) {
    expect before.plan?.aim == :salvage and is_next_step(before, after)
  }
}

// Keys that ask.

test "an offer that's out of reach is accepted only after a warning" {
  offers = [flour(240, :kettle_ridge, due: 9)]
  expect screen_after("yy", offers).contains("No route was found for this load.")
  expect screen_after("y{escape}", offers).contains("freight 0")
  expect screen_after("y\r", offers).contains("Route none  Leaves out K.")
}

test "there's a warning before a promise is lost, on its last day or earlier" {
  load = each(flour(200, :dogleg, due: 1), flour(200, :fiddler_bar, due: 2))
  expect screen_after("yw", [load]).contains("Are you sure?")
  expect screen_after("yw\r", [load]).contains("Day 2/60")
  expect not screen_after("yw", [Load { ..load, due: 9 }]).contains("Are you sure?")
}

test "there's a warning before the season's end breaks a promise" {
  var season = carrying(fair_season(), [flour(200, :cinder_town, due: 60)])
  while season.day < 60 { season.wait() }
  expect screen_after("w", [], season).contains("Are you sure?")
  expect screen_after("\r", [], season).contains("1 promise kept")
}

test "there's a warning if waiting for a fuel drop would cost a promise" {
  due = each(2, 3)
  offers = [flour(200, :dogleg, due)]
  expect screen_after("yr\r", offers).contains("Are you sure?") == (due == 2)
  expect screen_after("yr\r{escape}", offers).contains("Day 1/60") == (due == 2)
  if due == 2 {
    expect screen_after("yr\r\r", offers).contains("A passing Cub")
  }
}

test "a pilot who flies on past a warning can radio for fuel" {
  expect screen_after("+++1").contains("no route to a pump")
  expect screen_after("+++1\r").contains("No route to a pump was found.")
  expect screen_after("+++1\rr\r").contains("load 90 lb from the cans here, and fly to Anvil Bay")
}

test "a stranded pilot is warned before winter takes the plane" {
  var weather = Weather.fair()
  weather.close(:dogleg, 4, 60, :winter)
  var season = Season(weather)
  season.set_fuel(100)
  season.fly(:dogleg)
  expect not screen_after("w", [], season).contains("Are you sure?")
  expect screen_after(each("ww", "r\r"), [], season).contains("Are you sure?")
}

test "a pilot with one doomed load is warned before dooming another" {
  loads = [flour(10, :icebox_pass, due: 2), flour(10, :eider_lake, due: 2)]
  expect screen_after("w", [], carrying(fair_season(), loads)).contains("Are you sure?")
}

test "beside a hopeless load, Enter meets a deadline, and flying past it asks first" {
  var season = fair_season()
  season.set_fuel(500)
  season.fly(:dogleg)
  loads = [flour(10, :brant_spit, due: 2), flour(440, :last_lantern, due: 9)]
  expect screen_after("1", [], carrying(season, loads)).contains("Are you sure?")
  expect screen_after("\r", [], carrying(season, loads)).contains("Kept 1  Broken 0")
}

test "beside a load that's left out, waiting asks only when it would cost the letters" {
  expect screen_in_season(19, "y\ry\rww").contains("Day 3/60")
  third = screen_in_season(19, "y\ry\rwww")
  expect third.contains("Day 3/60") and third.contains("Are you sure?")
}

test "there's a warning before a flight trades the route's promise for another" {
  season = carrying(fair_season(), [flour(10, :eider_lake, due: 2), flour(10, :grubstake, due: 2)])
  expect screen_after("", [], season).contains("Route A›B›E›")
  expect screen_after("f1", [], season).contains("Landed at Brant Spit.")
  expect screen_after("f2", [], season).contains("Are you sure?")
}

test "there's a warning before ordering a run, or calling it off, trades a promise for another" {
  loads = [flour(10, :brant_spit, due: 1), flour(10, :dogleg, due: 1)]
  season = carrying(stormy_season(:eider_lake, 1, 2), loads)
  expect screen_after("", [], season).contains("Route A›B›D›A ")
  expect screen_after("ce\r", [], season).contains("Are you sure?")
  expect screen_after("ce\r{escape}", [], season).contains("Route A›B›D›A ")
  expect screen_after("ce\r\r", [], season).contains("Route A›D›F›E›B›A ")
  expect screen_after("ce\r\rcx", [], season).contains("Are you sure?")
}

// Following the route, by Enter or by hand.

test "Enter follows a route that's known to be late without asking" {
  season = carrying(fair_season(), [flour(10, :fiddler_bar, due: 1)])
  expect screen_after("\r", [], season).contains("Landed at Dogleg.")
}

test "Enter doesn't ask as the deadline of a load that's left out goes by" {
  keys = "yny\r"
  expect line_of(screen_in_season(17, keys), :route) == "Route A›B›E›H›E›B›A  Leaves out L."
  ended = screen_in_season(17, keys + "\r".repeat(6))
  expect ended.contains("Day 7/60") and ended.contains("Kept 1  Broken 0  Score -285")
}

test "Enter never asks before it takes the route's next step" (seed: Int) {
  set_time_limit(120s)
  var app = App { game: drawn_game(seed) }
  while not app.game.route().is_empty() {
    app.attempt(:follow_plan)
    expect app.dialog is none
  }
}

test "waiting by hand, as the route would, asks nothing and keeps a route that doubles back" {
  screen = screen_in_season(1, waits(5) + "cg\rycxw")
  expect not screen.contains("Are you sure?")
  expect line_of(screen, :route) == "Route A›C›G›C›G›J›G·›C"
}

test "flying by number, as the route would, asks nothing and keeps a route that doubles back" {
  screen = screen_in_season(21, "cg\rycxf2")
  expect not screen.contains("Are you sure?")
  expect line_of(screen, :route) == "Route C›G›C›G›J·›G›C"
}

test "the route's own step by number needs only fuel enough for its stops, and asks if it has less" {
  season = carrying(fair_season(), [flour(10, :dogleg, due: 1), flour(10, :fiddler_bar, due: 9)])
  enough = screen_after("{"+".repeat(14)}3", [], season)
  expect not enough.contains("Are you sure?") and line_of(enough, :route) == "Route D›F›D›A"
  expect screen_after("{"+".repeat(4)}3", [], season).contains("Are you sure?")
}

test "the route's own step by hand doesn't ask as the deadline of a load that's left out goes by" {
  loads = [flour(10, :dogleg, due: 9), flour(440, :last_lantern, due: 1)]
  expect screen_after("f3", [], carrying(fair_season(), loads)).contains("Landed at Dogleg.")
  expect screen_after("f1", [], carrying(fair_season(), loads)).contains("Are you sure?")
}

// Every key, in drawn games.

test "no key costs a promise or the plane without a warning" (seed: Int) {
  set_time_limit(120s)
  game = drawn_game(seed)
  for pressed in after_each_key(App { game }) {
    check_no_harm(game, pressed.game)

    // A warning and the manifest both say what their keys will cost.
    if pressed.dialog is none | some(:warning(_, _) | :manifest(_)) { continue }
    for answered in after_each_key(pressed) { check_no_harm(game, answered.game) }
  }
}

test "with stocks and a run, no key costs a promise or the plane without a warning" (seed: Int) {
  set_time_limit(120s)
  game = busy_game(seed)
  box = App { game, dialog: :cans(seed.floor_mod(bush.size)) }
  for pressed in after_each_key(App { game }) + after_each_key(box) {
    check_no_harm(game, pressed.game)
  }
}

// A careless pilot plays whole seasons, while plain arithmetic checks the spec's rules from
// outside.
import random
import ./game { Action, Game }
import ./loads { Load }
import ./routes { Step }
import ./season { Season }
import ./strips { Strip, bush }

fn careless_action(game: Game, edit rng: random.Rng) -> Action {
  season = game.season
  room = max(season.at.limit - season.freight(), 0)
  match rng.below(30) {
    0 => :accept
    1 => :wait
    2 => :abandon(0)
    3 => if game.plan is none { :call_for_fuel } else { :set_fuel(0) }
    4 | 5 => :set_fuel(rng.below(1000))
    6..=9 => :set_fuel(if season.at.has_pump() { room } else { min(room, season.fuel_at_hand()) })
    10..=14 => :fly(Strip.all[rng.below(Strip.all.size)])
    15..=18 => :follow_plan
    else => if game.offer?.verdict is some(:reachable(_)) { :accept } else { :refuse }
  }
}

// One action in four has to do with stocks or runs.
fn careless_order(game: Game, edit rng: random.Rng) -> Action {
  strip = bush[rng.below(bush.size)]
  match rng.below(20) {
    0 | 1 => :set_stock(strip, 100 * rng.below(21))
    2 | 3 => :order_run(strip)
    4 => :call_off_run
    else => careless_action(game, edit rng)
  }
}

// Flies a route on paper, without the season's or the planner's rules.
fn audit_route(season: Season, offer: Load, route: [Step]) {
  var at = season.at, aboard: Int = season.fuel.aboard, loads = season.loads + [offer]
  var cans: List<Int> = season.fuel.cans.map(pounds => Int(pounds))
  for days_gone, step in route {
    :fly(to, takeoff_fuel) = step else continue
    day = season.day + days_gone
    expect season.weather.is_open(at, day) and season.weather.is_open(to, day)
    expect takeoff_fuel + loads.sum(load => load.weight) <= at.limit

    cans[Int(at)] += aboard - takeoff_fuel
    aboard = takeoff_fuel - (at.miles_to(to) else panic("no lane"))
    expect aboard >= 0 and (at.has_pump() or cans[Int(at)] >= 0)

    at = to
    expect loads.all(load => load.to != to or day <= load.due or load.due < season.day)
    loads.retain(load => load.to != to)
  }

  expect loads.is_empty() and at.has_pump()
}

// The plan is made again each day, so this checks that it doesn't lose the way.
fn accept_and_follow(take game: Game) {
  game.act(:accept)
  start = game.season
  while not game.route().is_empty() { game.act(:follow_plan) }
  expect game.season.at.has_pump() and game.season.loads.is_empty()
  expect game.season.broken == start.broken + start.loads.count(load => load.due < start.day)
}

fn audit_season(seed: Int, pilot: fn(Game, edit random.Rng) -> Action) {
  var game = Game(seed), rng = random.new(seed), miles_flown = 0
  while not game.season.is_over() {
    before = game.season
    game.act(pilot(game, edit rng)) catch _ { continue }

    season = game.season
    if season.at != before.at {
      miles = before.at.miles_to(season.at) else panic("no lane")
      miles_flown += miles
      expect season.fuel.aboard + miles + before.loads.sum(load => load.weight) <= before.at.limit
    }

    expect season.fuel.bought == season.fuel.aboard + season.fuel.cans.sum() + miles_flown
    if game.offer is some(offer) and offer.verdict is :reachable(route) {
      expect season.day <= offer.load.due
      audit_route(season, offer.load, route)
      accept_and_follow(copy game)
    }
  }
}

test "whatever the pilot does, the rules hold and a reachable offer can be delivered" (seed: Int) {
  set_time_limit(120s)
  audit_season(seed, careless_action)
}

test "with stocks and runs, the rules hold and a reachable offer can be delivered" (seed: Int) {
  set_time_limit(120s)
  audit_season(seed, careless_order)
}

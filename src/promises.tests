// Holds the game's route to a slow model, however many of the loads are in trouble.
import random
import ./fueling
import ./game { Game }
import ./orders { Orders }
import ./routes { Step }
import ./samples { carrying, drawn_loads, drawn_season, drawn_stocks, fickle_games }
import ./season { Season }
import ./strips { Strip, bush }

// In these helpers, `stops` has where the plane is at the end of each day. This one is the model's
// own, so that a slip in `routes.stops` can't hide.
fn model_stops(season: Season, route: [Step]) -> List<Strip> {
  var stops = List<Strip>()
  for step in route {
    stops.push(if step is :fly(to, _) { to } else { stops.last() else season.at })
  }

  stops
}

// Less is better: the most promises, the most loads, the run, and the fewest days and miles. A tie
// goes to a way that never waits when it could fly on, and then to the stops that come first in the
// alphabet.
type Rank = (Int, Int, Bool, Int, Int, Bool, Text)

fn rank(season: Season, stops: [Strip], run: Strip? = none) -> Rank {
  kept =
    season.loads.count(load => stops.find(load.to) is some(days) and season.day + days <= load.due)
  delivered = season.loads.count(load => stops.has(load.to))
  var at = season.at, since = season.day, miles = 0, dawdles = false
  for days, to in stops {
    if to == at { continue }
    miles += at.miles_to(to) else panic("no lane")
    for day in since..season.day + days {
      if season.weather.is_open(at, day) and season.weather.is_open(to, day) { dawdles = true }
    }

    (at, since) = (to, season.day + days + 1)
  }

  misses_run = run is some(strip) and not stops.has(strip)
  (
    -kept,
    -delivered,
    misses_run,
    stops.size,
    miles,
    dawdles,
    stops.map(stop => stop.initial()).join(""),
  )
}

// Tries every flight and wait that could follow `stops`, up to `days` in all. `recent` is where the
// plane has been since the last delivery, and making the run counts as one.
fn best_way(season: Season, run: Strip?, days: Int, stops: [Strip], recent: [Strip]) -> Rank? {
  if fueling.fuel(season, stops) is :short(_) { return none }

  (at, day) = (stops.last() else season.at, season.day + stops.size)
  aboard = season.loads.filter(load => not stops.has(load.to))
  var ranks = List<Rank>()
  if at.has_pump() { ranks.push(rank(season, stops, run)) }
  if stops.size == days { return ranks.min() }

  if best_way(season, run, days, stops + [at], recent) is some(best) { ranks.push(best) }
  for to in Strip.all {
    miles = at.miles_to(to) else continue
    is_open = season.weather.is_open(at, day) and season.weather.is_open(to, day)
    is_shuttling =
      recent.find_where(strip => strip.has_pump()) is some(pump) and recent[pump..].has(to)
    if is_open and miles + aboard.sum(load => load.weight) <= at.limit and not is_shuttling {
      delivers = aboard.any(load => load.to == to) or (run == to and not stops.has(to))
      since: List<Strip> = if delivers { [to] } else { recent + [to] }
      if best_way(season, run, days, stops + [to], since) is some(best) { ranks.push(best) }
    }
  }

  ranks.min()
}

// Some of the loads are overdue, and some are too far or too heavy. One time in four, winter is
// near.
fn troubled_game(seed: Int) -> Game {
  var rng = random.new(seed)
  var season = drawn_season(edit rng)
  today = if rng.below(4) == 0 { rng.between(49, 60) } else { season.day }
  while season.day < today and season.weather.sky(season.at, season.day + 1) is not :winter {
    season.wait()
  }

  var loads = drawn_loads(season, rng.between(1, 5), edit rng)
  for edit load in loads { load.due += [-9, 0, 0, 2, 5][rng.below(5)] }
  loads[0].weight += rng.between(0, season.at.limit - loads.sum(load => load.weight)) / 2
  Game.from(seed, carrying(season, loads), [])
}

fn check_route(game: Game, run: Strip?) {
  season = game.season
  best = best_way(season, run, 7, [], [season.at])
  plan = game.plan else {
    expect best is none
    return
  }

  given = rank(season, model_stops(season, game.route()), run)
  if game.route().size <= 7 { expect best == given }
  if best is some(other) { expect given <= other }
}

test "no way to spend a week keeps more promises, delivers more or is shorter" (seed: Int) {
  set_time_limit(120s)
  check_route(troubled_game(seed), none)
}

// Stocks, and a run that may not be possible.
fn drawn_orders(season: Season, edit rng: random.Rng) -> Orders {
  others = bush.filter(strip => strip != season.at)
  Orders {
    ..drawn_stocks(edit rng),
    run: others[max(rng.below(others.size), rng.below(others.size))],
  }
}

test "no way to spend a week beats the route for a run" (seed: Int) {
  set_time_limit(120s)
  var rng = random.new(seed)
  season = troubled_game(seed).season
  orders = drawn_orders(season, edit rng)
  check_route(Game.from(seed, season, [], orders: orders), orders.run)
}

test "stocks and a run cost no promise, and put no offer out of reach" (seed: Int) {
  set_time_limit(120s)
  var rng = random.new(seed)
  season = troubled_game(seed).season
  offers = drawn_loads(season, 3, edit rng)
  orders = drawn_orders(season, edit rng)
  (plain, busy) = (Game.from(seed, season, offers), Game.from(seed, season, offers, orders: orders))
  expect (plain.plan is none) == (busy.plan is none)
  expect rank(season, model_stops(season, busy.route())).0
    <= rank(season, model_stops(season, plain.route())).0

  // An offer that's still out of reach is so for the same reason.
  if busy.offer?.verdict is not some(:reachable(_)) { expect busy.offer == plain.offer }
}

test "following the route keeps as many promises as it showed on any day" (seed: Int) {
  set_time_limit(120s)
  var game = troubled_game(seed), shown = 0
  while game.plan is some(plan) and not game.route().is_empty() {
    shown =
      max(shown, game.season.kept - rank(game.season, model_stops(game.season, game.route())).0)
    game.act(:follow_plan)
  }

  expect game.season.kept >= shown
}

test "a route in hand gives way as soon as another would keep more promises" (seed: Int) {
  set_time_limit(120s)
  for game in fickle_games(seed) {
    season = game.season
    fresh = Game.from(seed, season, [])
    expect rank(season, model_stops(season, game.route())).0
      <= rank(season, model_stops(season, fresh.route())).0
  }
}

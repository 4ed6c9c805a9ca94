// Situations that the tests of several modules start from, and helpers that they share.
import random
import ./game { Action, Game }
import ./loads { Load }
import ./orders { Orders }
import ./routes
import ./season { Season, season_after_tour, with_conjured_cans }
import ./strips { Pounds, Strip, bush }
import ./weather { Weather }

pub fn flour(weight: Pounds, to: Strip, due: Int) -> Load {
  Load { cargo: :flour, weight, to, due, pay: 500 }
}

pub fn fair_season() -> Season { Season(Weather.fair()) }

// A season that's fair apart from one storm.
pub fn stormy_season(strip: Strip, first_day: Int, length: Int) -> Season {
  var weather = Weather.fair()
  weather.close(strip, first_day, length, :storm)
  Season(weather)
}

// Day 5 at Anvil Bay, after a round trip that left `pounds` of fuel at Fiddler Bar.
pub fn stocked_season(pounds: Pounds = 500) -> Season {
  var season = fair_season()
  season.set_fuel(400 + pounds)
  season.fly(:dogleg)
  season.fly(:fiddler_bar)
  season.set_fuel(200)
  season.fly(:dogleg)
  season.fly(:anvil_bay)
  season
}

pub fn on_day(day: Int, take season: Season) -> Season {
  while season.day < day { season.wait() }
  season
}

pub fn carrying(take season: Season, loads: [Load]) -> Season {
  for load in loads { season.accept(load) }
  season
}

// Where the route has the plane at the end of each day, or none if no route was found.
pub fn stops_of(game: Game) -> List<Strip>? {
  game.plan.map(_ => routes.stops(game.season.at, game.route()))
}

// The load aboard takes 9 days, waiting for the cans at Fiddler Bar. The offer is a reason to fly
// to Grubstake and leave fuel there first, and that way takes 7.
pub fn offer_with_shortcut() -> (Season, Load) {
  var weather = Weather.fair()
  weather.close(:fiddler_bar, 49, 4, :storm)
  season = season_after_tour(weather, [(:fiddler_bar, 200)])
  (carrying(season, [flour(200, :jawbone, due: 60)]), flour(10, :grubstake, due: 60))
}

// Some day before winter, after a pilot has wandered about and left cans here and there.
pub fn drawn_season(edit rng: random.Rng, day: Int? = none) -> Season {
  var season = Season(Weather.generate(edit rng))

  // A radio call may take the pilot two days past this.
  today = if day is some(chosen) { chosen - 2 } else { rng.between(1, 48) }
  while season.day < today {
    if season.at.has_pump() {
      season.set_fuel(season.at.limit)
    } else {
      if season.fuel_at_hand() < 150 { season.call_for_fuel() }
      most = min(season.fuel_at_hand(), season.at.limit)
      season.set_fuel(10 * rng.between(15, most / 10))
    }

    neighbors = season.at.neighbors()
    season.fly(neighbors[rng.below(neighbors.size)]) catch _ { season.wait() }
  }

  season.set_fuel(10 * rng.between(0, season.fuel.aboard / 10))
  on_day(day else today, season)
}

// Loads that fit aboard together. Their deadlines are tight, and some can't be met.
pub fn drawn_loads(season: Season, count: Size, edit rng: random.Rng) -> List<Load> {
  others = Strip.all.filter(strip => strip != season.at)
  List.filled_by(count, _ => {
    to = others[min(rng.below(others.size), rng.below(others.size))]
    due = season.day + max(season.at.flights_to(to) + rng.between(-2, 3), 0)
    flour(10 * rng.between(1, 45 / count), to, due)
  })
}

// Stocks at about half of the strips. Most are small enough for a route to fill.
pub fn drawn_stocks(edit rng: random.Rng) -> Orders {
  var orders = Orders {}
  for strip in bush {
    orders.stocks[Int(strip)] = [0, 0, 0, 0, 100, 100, 200, 500, 2000][rng.below(9)]
  }

  orders
}

// A season with loads aboard, and often with cans on the way, and the stocks that the pilot wants.
pub fn drawn_job(edit rng: random.Rng, day: Int? = none) -> (Season, Orders) {
  empty = with_conjured_cans(
    drawn_season(edit rng, day),
    Strip.all.map(_ => 10 * max(rng.between(-30, 30), 0)),
  )
  season = carrying(empty, drawn_loads(empty, rng.between(1, 4), edit rng))
  (season, drawn_stocks(edit rng))
}

// The middle of a season, with an offer waiting, and often with a promise in trouble.
pub fn drawn_game(seed: Int, day: Int? = none) -> Game {
  var rng = random.new(seed)
  season = drawn_season(edit rng, day)
  loads = drawn_loads(season, rng.between(1, 4), edit rng)
  Game.from(seed, carrying(season, loads[1..]), [loads[0]])
}

// The same as `drawn_game`, with stocks, and with a run if the route would make it.
pub fn busy_game(seed: Int, day: Int? = none) -> Game {
  var game = drawn_game(seed, day), rng = random.new(seed)
  stocks = drawn_stocks(edit rng)
  for strip in bush { game.act(:set_stock(strip, stocks.stock_at(strip))) }
  game.act(:order_run(bush[rng.below(bush.size)])) catch _ {}
  game
}

// The route goes a long way for one load, and only has the fuel because it first doubles back for
// another, which is listed first. The search won't find that route again once the errand is over.
fn game_with_errand(seed: Int, edit rng: random.Rng) -> Game {
  loop {
    cans = Strip.all.map(_ => 10 * max(rng.between(-40, 20), 0))
    season =
      with_conjured_cans(on_day(rng.between(1, 45), Season(Weather.generate(edit rng))), cans)
    due = season.day + 11
    far = flour(10 * rng.between(10, 30), bush[rng.below(5)], due)
    errand = flour(10 * rng.between(1, 15), bush[rng.between(5, 9)], due)
    if Game.from(seed, carrying(season, [far]), []).plan?.aim == :keep_promises { continue }
    game = Game.from(seed, carrying(season, [errand, far]), drawn_loads(season, 3, edit rng))
    if game.plan?.aim == :keep_promises { return game }
  }
}

fn fickle_action(game: Game, edit rng: random.Rng) -> Action {
  season = game.season
  room = max(season.at.limit - season.freight(), 0)
  neighbors = season.at.neighbors()
  strip = bush[rng.below(bush.size)]
  match rng.below(24) {
    0 | 1 => :accept
    2 => :refuse
    3 => :abandon(0)
    4 => :order_run(strip)
    5 => :call_off_run
    6 | 7 => :set_fuel(if season.at.has_pump() { room } else { min(room, season.fuel_at_hand()) })
    8 => :set_fuel(10 * rng.between(0, season.fuel.aboard / 10))
    9 => if rng.below(3) == 0 { :call_for_fuel } else { :wait }
    10 => :fly(neighbors[rng.below(neighbors.size)])
    11 | 12 => :set_stock(strip, 100 * rng.below(4))
    else => :follow_plan
  }
}

// Each position that a fickle pilot gets into, who often starts by leaving the errand behind.
pub fn fickle_games(seed: Int) -> List<Game> {
  var rng = random.new(seed)
  var game = game_with_errand(seed, edit rng)
  if rng.below(2) == 0 { game.act(:abandon(0)) }
  var games: List<Game> = [game]
  for _ in 0..50 {
    game.act(fickle_action(game, edit rng)) catch _ { continue }
    games.push(game)
  }

  games
}

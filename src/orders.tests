// Plays the game, to see what becomes of the cans.
import random
import ./game { Action, Game }
import ./plans { InHand }
import ./samples {
  carrying, drawn_job, drawn_stocks, fair_season, flour, on_day, stocked_season, stops_of,
}
import ./season { Season, with_conjured_cans }
import ./strips { bush }
import ./verdicts

fn played(take game: Game, actions: [Action]) -> Game {
  for action in actions { game.act(action) }
  game
}

fn at_route_end(take game: Game) -> Game {
  while not game.route().is_empty() { game.act(:follow_plan) }
  game
}

fn cans_of(season: Season) -> List<(Strip, Int)> {
  Strip.all
    .filter(strip => season.fuel.stored_at(strip) > 0)
    .map(strip => { (strip, Int(season.fuel.stored_at(strip))) })
}

// The route goes A›B›D›A›D›F›I›K›H›E›B›A, and has just left 90 lb at Brant Spit for its last
// flight.
fn game_with_stash() -> Game {
  game = played(Game(76), [:refuse, :accept, :refuse, :refuse, :accept, :follow_plan, :follow_plan])
  expect cans_of(game.season) == [(:brant_spit, 90)]
  game
}

test "a route picks up its stash, though it passes a pump first" {
  season = at_route_end(game_with_stash()).season
  expect (season.kept, season.spent, season.score()) == (2, 1170, 940)
  expect cans_of(season) == []
}

test "a stash is still picked up after the pilot has moved fuel, or flown by number" {
  var game = played(game_with_stash(), [:follow_plan])
  some([:fly(to, fuel), ..]) = game.plan?.in_hand.route else panic("it doesn't fly on")
  game.act(:set_fuel(fuel))
  if each(false, true) { game.act(:fly(to)) }
  season = at_route_end(game).season
  expect season.spent == 1170 and cans_of(season) == []
}

// The route goes A›B›E›B›A, and has just left 50 lb at Brant Spit.
fn game_at_eider_lake() -> Game {
  season = carrying(fair_season(), [flour(490, :eider_lake, due: 2)])
  game = played(Game.from(1, season, []), [:follow_plan, :follow_plan])
  expect cans_of(game.season) == [(:brant_spit, 50)]
  game
}

test "a stash is picked up even if it's no longer needed" {
  season = at_route_end(played(game_at_eider_lake(), [:call_for_fuel, :set_fuel(300)])).season
  expect cans_of(season) == [] and season.fuel.aboard == 150
}

test "a stash that the route doesn't go back for becomes the pilot's" {
  var game = played(game_at_eider_lake(), [:call_for_fuel, :set_fuel(300), :fly(:fiddler_bar)])
  game = at_route_end(game)
  season = carrying(game.season, [flour(10, :brant_spit, due: 60)])
  game = at_route_end(Game.from(1, season, [], game.in_hand(), game.orders))
  expect cans_of(game.season) == [(:brant_spit, 50)]
}

test "cans that are taken by hand come out of the stash, and those that are left are the pilot's" {
  game = played(game_at_eider_lake(), [:follow_plan, :set_fuel(70), :set_fuel(10)])
  expect cans_of(game.season) == [(:brant_spit, 80)]
  expect game.in_hand().stashes.at(:brant_spit) == 20
}

fn ending_with(season: Season, stocks: [(Strip, Stock)]) -> Season {
  var game = Game.from(1, season, [])
  for (strip, stock) in stocks { game.act(:set_stock(strip, stock)) }
  at_route_end(game).season
}

test "spare lift goes to the northern stock first, and only where the route takes off" {
  season = carrying(fair_season(), [flour(250, :fiddler_bar, due: 9)])
  after = ending_with(season, [(:dogleg, 200), (:fiddler_bar, 200), (:grubstake, 100)])
  expect cans_of(after) == [(:dogleg, 50), (:fiddler_bar, 200)] and after.spent == 650
}

test "a stock counts the cans that are there, and takes none away" {
  season = carrying(stocked_season(300), [flour(10, :fiddler_bar, due: 9)])
  (stock, cans) = each((100, 300), (300, 300), (400, 400), (2000, 790))
  after = ending_with(season, [(:fiddler_bar, stock)])
  expect cans_of(after) == [(:fiddler_bar, cans)]
  expect after.spent - season.spent == 400 + cans - 300
}

test "cans aren't moved up the chain to fill a stock" {
  season = carrying(stocked_season(), [flour(10, :icebox_pass, due: 9)])
  expect cans_of(ending_with(season, [(:icebox_pass, 500)]))
    == [(:fiddler_bar, 500), (:icebox_pass, 250)]
}

test "fuel that a short strip can't lift counts toward its stock" {
  var season = carrying(fair_season(), [flour(0, :eider_lake, due: 9)])
  season.set_fuel(900)
  expect cans_of(ending_with(season, [])) == [(:brant_spit, 60)]
  expect cans_of(ending_with(season, [(:brant_spit, 100)])) == [(:brant_spit, 100)]
}

test "only as much of a stock as can't be carried on is left on the way out" {
  // The route goes A›B›E›B›A. It gets to Brant Spit with 310 lb and the stock, and can lift 750.
  season = carrying(fair_season(), [flour(0, :eider_lake, due: 9)])
  (stock, early) = each((400, 0), (500, 60))
  game =
    played(Game.from(1, season, []), [:set_stock(:brant_spit, stock), :follow_plan, :follow_plan])
  expect game.season.fuel.cans.sum() == early
  expect cans_of(at_route_end(game).season) == [(:brant_spit, stock)]
}

test "changing a stock on the way doesn't shift the flights onto other cans" {
  cans = Strip.all.map(strip => if strip is :dogleg | :fiddler_bar { 300 } else { 0 })
  season = carrying(with_conjured_cans(fair_season(), cans), [flour(200, :kettle_ridge, due: 9)])
  game = played(Game.from(1, season, []), List.filled(each(0..8), Action.follow_plan))
  after = at_route_end(played(game, [:set_stock(:icebox_pass, 500)])).season
  expect cans_of(after) == [(:dogleg, 150), (:fiddler_bar, 290)]
}

// A game that's some way along its route, with stocks, and often with cans on the way.
fn game_under_way(edit rng: random.Rng, first_day: Int? = none) -> Game {
  (season, orders) = drawn_job(edit rng, first_day)
  var game = Game.from(1, season, [], orders: orders)
  for _ in 0..rng.below(6) {
    game.act(:follow_plan) catch _ { break }
  }

  game
}

test "a stock changes no stops, and costs no cans that the pilot already had" (seed: Int) {
  set_time_limit(120s)
  var rng = random.new(seed)
  game = game_under_way(edit rng)
  bare = played(game, bush.map(strip => Action.set_stock(strip, 0)))
  stocks = drawn_stocks(edit rng)
  changed = played(game, bush.map(strip => Action.set_stock(strip, stocks.stock_at(strip))))
  for stocked in [game, changed] {
    expect stops_of(stocked) == stops_of(bare)
    expect (stocked.offer?.verdict is some(:reachable(_)))
      == (bare.offer?.verdict is some(:reachable(_)))
    for strip in bush {
      had = game.season.fuel.stored_at(strip) - game.in_hand().stashes.at(strip)
      without = bare.ending().fuel.stored_at(strip)
      expect stocked.ending().fuel.stored_at(strip) >= min(had, without)
    }
  }
}

test "a stock that's changed and put back leaves the route's figures as they were" (seed: Int) {
  set_time_limit(120s)
  var rng = random.new(seed)
  var game = game_under_way(edit rng)
  strip = bush[rng.below(bush.size)]

  // Fuel for stocks that winter has cleared doesn't come back.
  if game.in_hand().lays_cleared_stocks { game.act(:set_stock(strip, 0)) }

  again = played(game, [
    :set_stock(strip, 100 * rng.below(21)),
    :set_stock(strip, game.orders.stock_at(strip)),
  ])
  (first, second) = (game.ending(), again.ending())
  expect (first.spent, first.fuel.cans.sum()) == (second.spent, second.fuel.cans.sum())

  // It may take one town's cans in place of the other's.
  expect bush.all(other => first.fuel.stored_at(other) == second.fuel.stored_at(other))
}

test "while its stops stand, a route spends and leaves just what it said" (seed: Int) {
  set_time_limit(120s)
  var rng = random.new(seed)
  var game = game_under_way(edit rng)
  var shown = game.ending()
  while stops_of(game) is some([_, ..]) {
    stops = stops_of(game) else []
    action: Action = if game.offer is not none and rng.below(2) == 0 {
      :refuse
    } else {
      :follow_plan
    }

    game.act(action)
    rest = if action is :refuse { stops } else { copy stops[1..] }
    if stops_of(game) != rest { shown = game.ending() }
  }

  expect (game.season.spent, cans_of(game.season)) == (shown.spent, cans_of(shown))
}

test "the stocks are cleared on the day that winter first shows in the forecast" (seed: Int) {
  var game = played(Game(seed), bush.map(strip => Action.set_stock(strip, 100)))
  while Strip.all.all(
    strip => game.season.weather.sky(strip, game.season.day + 11) is not :winter
  ) {
    expect bush.all(strip => game.orders.stock_at(strip) == 100)
    game.act(:wait)
  }

  expect game.season.day == 41 and not game.orders.has_stocks()
}

// The route goes A›D›F›D›A, and spends $900 to leave 500 lb at Fiddler Bar.
fn game_with_run(day: Int) -> Game {
  game = Game.from(1, on_day(day, fair_season()), [])
  played(game, [:set_stock(:fiddler_bar, 500), :order_run(:fiddler_bar)])
}

test "the stocks are cleared however day 40 ends, and no sooner" {
  action: Action = each(Action.wait, Action.fly(:dogleg), Action.follow_plan, Action.call_for_fuel)
  game = played(game_with_run(each(38..=40)), [:set_fuel(900), action])
  expect game.orders.stock_at(:fiddler_bar) == if game.season.day < 41 { 500 } else { 0 }
  expect game.orders.run == :fiddler_bar
}

test "a stock that's set after the clearing stands until the season ends" {
  action: Action = each(Action.wait, Action.call_for_fuel)
  var game = played(game_with_run(40), [action, :set_stock(:dogleg, 200), :refuse, :set_fuel(30)])
  while not game.season.is_over() { game.act(action) }
  expect game.orders.stock_at(:dogleg) == 200
}

test "a route that's only followed into day 41 still spends and leaves what it showed" {
  var game = played(game_with_run(each(39, 40)), [:follow_plan, :follow_plan])
  expect not game.orders.has_stocks()
  while game.offer is not none { game.act(:refuse) }
  season = at_route_end(game).season
  expect season.spent == 900 and cans_of(season) == [(:fiddler_bar, 500)]
}

test "a route that's followed into day 41 drops the cleared stocks at any other action" {
  action: Action = each(
    Action.wait,
    Action.fly(:fiddler_bar),
    Action.set_fuel(800),
    Action.set_stock(:fiddler_bar, 0),
    Action.order_run(:fiddler_bar),
    Action.call_off_run,
  )
  season = at_route_end(played(game_with_run(40), [:follow_plan, action])).season
  expect cans_of(season) == []
}

// Day 40, with stocks, and with a run if the route would make it.
fn game_before_clearing(edit rng: random.Rng) -> Game {
  var game = game_under_way(edit rng, first_day: 35)
  while game.season.day < 40 {
    game.act(:follow_plan) catch _ { game.act(:wait) }
  }

  game.act(:order_run(bush[rng.below(bush.size)])) catch _ {}
  game
}

test "winter clears the stocks just as the pilot could have, the night before" (seed: Int) {
  set_time_limit(120s)
  var rng = random.new(seed)
  game = game_before_clearing(edit rng)
  bare = played(game, bush.map(strip => Action.set_stock(strip, 0)))
  flights = game.season.at.neighbors().map(strip => Action.fly(strip))
  for action in flights + [Action.wait, :call_for_fuel] {
    by_hand = played(bare, [action]) catch _ { continue }
    by_winter = played(game, [action])
    expect by_winter.season == by_hand.season and by_winter.orders == by_hand.orders
    expect by_winter.plan == by_hand.plan and by_winter.offer == by_hand.offer
  }
}

test "after Enter, clearing the stocks refuels the offer, and leaves the route and run" (
  seed: Int,
) {
  set_time_limit(120s)
  var rng = random.new(seed)
  game = game_before_clearing(edit rng)
  cleared = played(game, [:follow_plan]) catch :route { return }
  route = game.plan?.in_hand.route else panic("it was followed")
  season = routes.ending(game.season, route[..1])
  var orders = copy game.orders
  if orders.run == season.at { orders.run = none }
  stashes = cleared.in_hand().stashes
  rest = InHand { route: route[1..], keeps_stops: true, stashes }
  uncleared = Game.from(1, season, [], rest, orders)
  expect cleared.season == season and not cleared.orders.has_stocks()
  expect stops_of(cleared) == stops_of(uncleared) and cleared.orders.run == uncleared.orders.run
  if cleared.offer is some(offer) {
    expect offer.verdict == verdicts.judge(season, offer.load, cleared.orders, stashes)
  }
}

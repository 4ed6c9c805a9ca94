import ./risks
import ./samples {
  carrying, fair_season, fickle_games, flour, offer_with_shortcut, on_day, stocked_season, stops_of,
  stormy_season,
}

test "offers come one at a time, and each is judged with the last one aboard" {
  (first, second) = (flour(500, :dogleg, due: 3), flour(300, :brant_spit, due: 3))
  var taken = Game.from(1, fair_season(), [first, second])
  var refused = copy taken
  taken.act(:accept)
  refused.act(:refuse)
  expect taken.offer?.load == second and taken.offer?.verdict is some(:out_of_reach(_))
  expect refused.offer?.load == second and refused.offer?.verdict is some(:reachable(_))

  refused.act(:refuse)
  expect refused.act(each(Action.accept, Action.refuse)) fails Missing.offer
  expect refused.act(:follow_plan) fails Missing.route
  expect refused.act(:abandon(0)) fails Missing.load
}

test "the plan carries extra fuel, and takes back only what it needs from the cans" {
  var game = Game.from(1, fair_season(), [flour(100, :dogleg, due: 1)])
  for action in [Action.accept, :set_fuel(800), :follow_plan, :set_fuel(0), :follow_plan] {
    game.act(action)
  }

  expect (game.season.at, game.season.kept) == (:anvil_bay, 1)
  expect game.season.fuel.stored_at(:dogleg) == 600
}

test "the plan settles for less as things go wrong" {
  var game = Game.from(1, fair_season(), [flour(100, :fiddler_bar, due: 2)])
  game.act(:accept)
  expect game.plan?.aim == :keep_promises
  game.act(:wait)
  expect game.plan?.aim == :salvage and game.route().size == 4
  game.act(:set_fuel(90))
  game.act(:fly(:brant_spit))
  expect game.plan is none

  game = Game.from(1, fair_season(), [flour(600, :kettle_ridge, due: 9)])
  game.act(:accept)
  expect game.plan == Plan { aim: :salvage, in_hand: InHand { route: [] } }
}

test "tomorrow's offers don't depend on today's answers" (seed: Int) {
  var busy = Game(seed), idle = Game(seed)
  busy.act(:accept)
  busy.act(:wait)
  idle.act(:wait)
  expect busy.offers() == idle.offers()
}

// The search won't plan this route, which makes a trip of its own to leave 50 lb at Grubstake.
const ferry_route: List<Step> = [
  :fly(:cinder_town, 120),
  :fly(:grubstake, 350),
  :fly(:cinder_town, 150),
  :fly(:grubstake, 550),
  :fly(:jawbone, 400),
  :fly(:grubstake, 250),
  :fly(:cinder_town, 150),
]

test "a reachable offer's route outlives its acceptance, even if the search can't find it again" {
  season = carrying(fair_season(), [flour(190, :jawbone, due: 5)])
  load = flour(10, :jawbone, due: 5)
  expect planner.find_route(carrying(season, [load]), :keep_promises) is none

  offer = Offer { load, verdict: :reachable(ferry_route) }
  var game = Game { seed: 1, season, offer, queue: [flour(10, :dogleg, due: 9)], plan: none }
  for action in [Action.accept, :refuse, :set_fuel(900), :set_fuel(0)] {
    game.act(action)
    expect game.plan?.aim == :keep_promises
    expect stops_of(game) == routes.stops(:anvil_bay, ferry_route)
  }

  for _ in ferry_route { game.act(:follow_plan) }
  expect (game.season.at, game.season.kept, game.season.broken) == (:cinder_town, 2, 0)
}

test "a route in hand isn't given up for a slower one" {
  (season, offer) = offer_with_shortcut()
  var game = Game.from(1, season, [offer])
  expect game.route().size == 9
  game.act(:accept)
  game.act(:abandon(1))
  expect game.route().size == 7
}

test "beside a hopeless load, a route in hand isn't given up for one that does less" {
  loads = [flour(190, :jawbone, due: each(0, 5)), flour(10, :last_lantern, due: 9)]
  season = carrying(stormy_season(:last_lantern, 1, 20), loads)
  expect Game.from(1, season, []).plan == Plan { aim: :salvage, in_hand: InHand { route: [] } }
  expect Game.from(1, season, [], InHand { route: ferry_route }).plan
    == Plan { aim: :salvage, in_hand: InHand { route: ferry_route } }
}

// This route needs every pound of the cans at Fiddler Bar.
const thrifty_route: List<Step> = [
  :fly(:dogleg, 390),
  :fly(:fiddler_bar, 290),
  :fly(:icebox_pass, 240),
  :fly(:fiddler_bar, 120),
  :fly(:dogleg, 200),
  :fly(:cinder_town, 100),
]

test "a route in hand is dropped once its fuel isn't there" {
  loads = [flour(500, :cinder_town, due: 10), flour(10, :icebox_pass, due: 7)]
  cans = each(249, 250)
  game = Game.from(1, carrying(stocked_season(cans), loads), [], InHand { route: thrifty_route })
  expect (game.plan?.aim == :keep_promises) == (cans == 250)
}

test "offers lapse however the day ends, and new ones are made where the plane is" {
  stale = flour(1, :eider_lake, due: 9)
  var game = Game.from(1, fair_season(), [flour(100, :cinder_town, due: 9), stale, stale])
  game.act(:accept)
  game.act(:set_fuel(200))
  expect game.offers() == [stale, stale]
  game.act(each(Action.wait, Action.fly(:cinder_town), Action.follow_plan, Action.call_for_fuel))
  expect not game.offers().has(stale) and game.offers() == todays_offers(1, game.season)
}

test "a seed repeats its season, and other seeds and days are different" {
  var game = Game(1)
  expect game == Game(1)
  expect game.season.weather != Game(2).season.weather and game.offers() != Game(2).offers()
  game.act(:wait)
  expect game.offers().map(load => load.cargo) != Game(1).offers().map(load => load.cargo)
}

test "nothing is offered once winter has reached the plane" {
  var weather = Weather.fair()
  weather.close(:anvil_bay, 2, 60, :winter)
  var game = Game.from(1, Season(weather), [])
  game.act(:wait)
  expect game.offer is none
}

test "a route that the search can't find again still lays stocks" {
  season = carrying(fair_season(), [flour(190, :jawbone, due: 5)])
  var game = Game.from(1, season, [], InHand { route: ferry_route })
  game.act(:set_stock(:grubstake, 100))
  game.act(:set_fuel(each(0, 500)))
  expect stops_of(game) == routes.stops(:anvil_bay, ferry_route)
  for _ in ferry_route { game.act(:follow_plan) }
  expect game.season.fuel.cans.sum() == 100 and game.season.fuel.stored_at(:grubstake) == 100
}

test "a route that the search can't find again survives a load that it has room for" {
  season = carrying(fair_season(), [flour(190, :jawbone, due: 5)])
  var game = Game.from(1, season, [flour(30, :last_lantern, due: 1)], InHand { route: ferry_route })
  if each(false, true) { game.act(:set_stock(:grubstake, 2000)) }
  game.act(:accept)
  expect stops_of(game) == routes.stops(:anvil_bay, ferry_route)
}

test "landing ends a run, even by hand, and it's no promise" {
  var game = Game.from(1, fair_season(), [])
  game.act(:order_run(:dogleg))
  game.act(:set_fuel(900))
  expect game.orders.run == :dogleg
  game.act(each(Action.follow_plan, Action.fly(:dogleg)))
  expect game.orders.run is none and stops_of(game) == [:anvil_bay]
  expect (game.season.promised, game.season.earned) == (0, 0)
}

test "a new run replaces the old one, unless the plane is there or no route would make it" {
  var game = Game.from(1, stormy_season(:hardtack, 1, 20), [])
  for action in [
    Action.set_fuel(900),
    :fly(:dogleg),
    :order_run(:grubstake),
    :order_run(:brant_spit),
  ] {
    game.act(action)
  }

  before = copy game
  strip = each(Strip.dogleg, Strip.hardtack)
  expect game.act(:order_run(strip)) fails :route_for_run(_)
  expect game == before and stops_of(game) == [:brant_spit, :anvil_bay]
  game.act(:call_off_run)
  expect stops_of(game) == [:anvil_bay]
  expect game.act(:call_off_run) fails Missing.run
}

test "a run is called off once no route makes it, and doesn't come back" {
  var game = Game.from(1, stormy_season(:dogleg, 3, 12), [])
  game.act(:order_run(:dogleg))
  game.act(:wait)
  expect game.orders.run is none
  while game.season.day < 15 { game.act(:wait) }
  expect stops_of(game) is some([])
}

test "a route that doubled back for a run outlives it, and may serve for another" {
  var game = Game.from(1, fair_season(), [flour(190, :kettle_ridge, due: 9)])
  game.act(:order_run(:dogleg))
  game.act(:accept)
  shown = game.plan
  expect stops_of(game) is some([:dogleg, :anvil_bay, :dogleg, ..])
  game.act(each(Action.call_off_run, Action.order_run(:icebox_pass)))
  expect game.plan == shown
  expect game.act(:order_run(:jawbone)) fails :route_for_run(_)
}

test "a route that the search can't find again keeps its stops, and buys nothing for cleared stocks" {
  season = carrying(on_day(40, fair_season()), [flour(190, :jawbone, due: 50)])
  var game = Game.from(1, season, [], InHand { route: ferry_route })
  game.act(:set_stock(:grubstake, 100))
  expect game.ending().fuel.stored_in_bush() == 100
  game.act(each(Action.wait, Action.call_for_fuel))
  expect stops_of(game) == routes.stops(:anvil_bay, ferry_route)
  expect game.ending().fuel.bought == game.ending().fuel.burned
}

test "a load that a route left out waits for that route to end, if it would only be late" {
  loads = [flour(10, :dogleg, due: 9), flour(10, :cinder_town, due: 1)]
  var game = Game.from(1, carrying(stormy_season(:cinder_town, 1, 12), loads), [])
  game.act(:follow_plan)
  expect stops_of(game) == [:anvil_bay]
  game.act(:follow_plan)
  expect stops_of(game)?.last() == :cinder_town
}

// Takes the route's next step by `w`, or by number with the fuel that Enter would take.
fn check_step_by_hand(take game: Game) {
  step = game.route().first() else return
  var entered = copy game
  entered.act(:follow_plan)

  var action = Action.wait
  if step is :fly(to, fuel) {
    game.act(:set_fuel(fuel))
    action = :fly(to)
  }

  expect risks.risk_of(game, action) is none
  game.act(action)
  expect stops_of(game) == stops_of(entered) and game.orders.run == entered.orders.run
}

test "the route's own step by hand asks nothing, and leaves the same stops as Enter" (seed: Int) {
  set_time_limit(120s)
  for game in fickle_games(seed) { check_step_by_hand(game) }
}

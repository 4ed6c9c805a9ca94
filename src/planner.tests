import random
import tasks
import ./game { Game }
import ./samples {
  carrying, drawn_loads, drawn_season, fair_season, flour, stocked_season, stormy_season,
}
import ./season { with_conjured_cans }

fn route_for(season: Season, loads: [Load]) -> List<Step>? {
  find_route(carrying(season, loads), :keep_promises)
}

expect route_for(fair_season(), []) is some([])

test "a route buys just the fuel that it burns" {
  expect route_for(fair_season(), [flour(720, :brant_spit, due: 1)])
    is some([:fly(:brant_spit, 180), :fly(:anvil_bay, 90)])
  expect route_for(fair_season(), [flour(721, :brant_spit, due: 1)]) is none
}

test "a route waits out a storm if the deadline allows" {
  season = stormy_season(:brant_spit, 1, 1)
  expect route_for(season, [flour(100, :brant_spit, due: 2)])
    is some([:wait, :fly(:brant_spit, 180), :fly(:anvil_bay, 90)])
  expect route_for(season, [flour(100, :brant_spit, due: 1)]) is none
}

test "a route can deliver on the forecast's last day, and no later" {
  loads = [flour(100, :cinder_town, due: 20)]
  expect route_for(stormy_season(:cinder_town, 1, 11), loads)?.size == 12
  expect route_for(stormy_season(:cinder_town, 1, 12), loads) is none
}

test "the more urgent load goes first, whichever was taken first" {
  loads = [flour(100, :brant_spit, due: 2), flour(100, :dogleg, due: 1)]
  expect route_for(fair_season(), loads)
    is some([:fly(:dogleg, 300), :fly(:brant_spit, 200), :fly(:anvil_bay, 90)])
}

test "a route leaves cans at a short strip, and collects them on the way back" {
  expect route_for(fair_season(), [flour(490, :eider_lake, due: 2)]) is some([
    :fly(:brant_spit, 400),
    :fly(:eider_lake, 260),
    :fly(:brant_spit, 150),
    :fly(:anvil_bay, 90),
  ])
}

test "cans open up a distant job, and only what's needed is taken from them" {
  load = flour(240, :kettle_ridge, due: 9)
  expect route_for(fair_season(), [load]) is none

  season = carrying(stocked_season(), [load])
  route = find_route(season, :keep_promises) else panic("no route")
  after = routes.rehearse(season, route) else panic("refused")

  // The round trip burns 860 pounds, and 660 fit beside the load.
  expect after.kept == 1 and after.fuel.bought - season.fuel.bought == 660
  expect after.fuel.cans.sum() == 500 - 200
}

test "cans are no use if the strip is too short to lift them" {
  // It's 460 miles from Fiddler Bar to Kettle Ridge and back, and the limit there is 800.
  expect route_for(stocked_season(), [flour(340, :kettle_ridge, due: 9)]) is not none
  expect route_for(stocked_season(), [flour(341, :kettle_ridge, due: 9)]) is none
}

test "an overdue load is still delivered, and a doomed one only by a late route" {
  var season = carrying(fair_season(), [flour(100, :fiddler_bar, due: 2)])
  season.wait()
  expect find_route(season, :keep_promises) is none
  expect find_route(season, :salvage)?.size == 4
  season.wait()
  expect find_route(season, :keep_promises)?.size == 4
}

// A load for every strip, with no cans, a few or plenty.
fn each_largest_season() -> Season {
  (first, more) = each((0, 0), (100, 0), (370, 70))
  cans = Strip.all.map(strip => first + more * Int(strip))
  loads = Strip.all[1..].map(to => flour(20 + 10 * (Int(to) % 3), to, due: 1))
  carrying(with_conjured_cans(stormy_season(:cinder_town, 1, 20), cans), loads)
}

test "the largest search ends, and never flies on once the fuel has run out" {
  season = each_largest_season()
  var search = Search(season.weather, season.day, :salvage)
  found = search.run(Trip(season), way => {
    expect way.is_empty() or has_fuel(season, way[..way.size - 1])
    has_fuel(season, way)
  })

  expect found is some(stops) and not stops.is_empty() and not stops.has(:cinder_town)
}

// A test measures CPU time in steps, so this gives the same result on any machine.
test "the game works out the largest route in under a second, and it delivers some loads" {
  season = each_largest_season()
  limits = tasks.Limits { cpu: :total(1s) }
  plan = tasks.isolated(limits: limits, () => Game.from(1, season, []).plan) else panic("no route")
  expect season.loads.any(load => routes.delivers(plan.in_hand.route, load))
}

test "the largest route with every stock and a run is worked out in under a second" {
  var season = each_largest_season()
  run = each(Strip.dogleg, Strip.last_lantern)
  season.abandon(Int(run) - 1)
  orders = Orders { stocks: [2000; 12], run }
  limits = tasks.Limits { cpu: :total(1s) }
  plan = tasks.isolated(limits: limits, () => Game.from(1, season, [], orders: orders).plan)
  expect plan?.in_hand.route is some([_, ..])
}

test "one doomed load doesn't make another late" {
  season = carrying(fair_season(), [flour(100, :eider_lake, due: 1), flour(100, :dogleg, due: 1)])
  route = find_route(season, :salvage) else panic("no route")
  expect routes.rehearse(season, route)?.kept == 1
}

test "two doomed loads don't make a third late" {
  doomed = flour(100, :eider_lake, due: 1)
  season = carrying(fair_season(), [doomed, doomed, flour(100, :dogleg, due: 1)])
  route = find_route(season, :salvage) else panic("no route")
  expect routes.rehearse(season, route)?.kept == 1
}

fn check_late_route(seed: Int) {
  var rng = random.new(seed)
  empty = drawn_season(edit rng)
  loads = drawn_loads(empty, 4, edit rng)
  season = carrying(empty, loads)
  route = find_route(season, :keep_promises) else find_route(season, :salvage) else return
  after = routes.rehearse(season, route) else panic("refused")

  // Each bit of `waived` lifts one load's deadline.
  for waived in 0..16 {
    var eased = copy loads
    for index, edit load in eased {
      if (waived >> index) % 2 == 1 { load.due = 99 }
    }

    if eased.count(load => load.due < 99) > after.kept { expect route_for(empty, eased) is none }
  }
}

test "a late route meets as many deadlines as any choice of them would" (seed: Int) {
  set_time_limit(120s)
  check_late_route(seed)
}

test "a late route meets a deadline that takes leaving fuel for the way back" {
  check_late_route(-358022158647818)
}

test "a route leaves cans alone if it can buy the fuel on the way" {
  var season = fair_season()
  season.set_fuel(240)
  season.fly(:brant_spit)
  season.set_fuel(90)
  expect route_for(season, [flour(40, :cinder_town, due: 6)])
    is some([:fly(:anvil_bay, 90), :fly(:cinder_town, 120)])
}

test "a route buys only enough at Cinder Town to get to the cheaper pump" {
  var season = fair_season()
  season.set_fuel(120)
  season.fly(:cinder_town)
  expect route_for(season, [flour(160, :brant_spit, due: 8)])
    is some([:fly(:anvil_bay, 120), :fly(:brant_spit, 180), :fly(:anvil_bay, 90)])
}

// How far a route runs down the cans in the bush, and then what it spends. Less is better.
fn cost(start: Season, route: [Step]) -> (Int, Int)? {
  var season = copy start, lowest = start.fuel.cans
  for step in route {
    at = season.at
    routes.follow(edit season, step) catch _ { return none }
    if not at.has_pump() {
      lowest[Int(at)] = min(lowest[Int(at)], season.fuel.stored_at(at))
    }
  }

  (start.fuel.cans.sum() - lowest.sum(), season.spent)
}

test "no stretch of a route is cheaper with more fuel aboard, or less" (seed: Int) {
  set_time_limit(120s)
  var rng = random.new(seed)
  empty = drawn_season(edit rng)
  season = carrying(empty, drawn_loads(empty, rng.between(1, 3), edit rng))
  route = find_route(season, :salvage) else return
  least = cost(season, route) else panic("refused")
  for first in 0..route.size {
    for last in first..route.size {
      for change in [-1, 1] {
        var other = copy route
        for edit step in other[first..last + 1] {
          if step is :fly(to, fuel) { step = :fly(to, fuel + change) }
        }

        if cost(season, other) is some(other_cost) { expect least <= other_cost }
      }
    }
  }
}

test "a route goes back for fuel, but doesn't shuttle cans out" {
  var season = fair_season()
  season.set_fuel(180)
  season.fly(:brant_spit)
  expect route_for(season, [flour(100, :eider_lake, due: 9)])
    is some([:fly(:anvil_bay, _), :fly(:brant_spit, _), :fly(:eider_lake, _), ..])

  // This can be done by flying from Cinder Town to Grubstake twice.
  expect route_for(fair_season(), [flour(200, :jawbone, due: 5)]) is none
}

// A slow model of the search. It tries every way to go on from `stops` within a week, and returns
// the days and miles of each one that keeps every promise. `loads` is what's still aboard, and
// `recent` is where the plane has been since the last delivery.
fn every_way(season: Season, stops: [Strip], loads: [Load], recent: [Strip]) -> List<(Int, Int)> {
  (at, day) = (stops.last() else season.at, season.day + stops.size)
  if loads.is_empty() and at.has_pump() {
    :enough(route) = fueling.fuel(season, stops) else return []
    expect achieves(season, route, :keep_promises)
    return [(route.size, routes.miles(season.at, route))]
  }

  if stops.size == 7 or loads.any(load => load.due < day) { return [] }
  var ways = every_way(season, stops + [at], loads, recent)
  for to in Strip.all {
    miles = at.miles_to(to) else continue
    is_open = season.weather.is_open(at, day) and season.weather.is_open(to, day)
    is_shuttling =
      recent.find_where(strip => strip.has_pump()) is some(pump) and recent[pump..].has(to)
    if is_open and miles + loads.sum(load => load.weight) <= at.limit and not is_shuttling {
      left = loads.filter(load => load.to != to)
      since: List<Strip> = if left == loads { recent + [to] } else { [to] }
      ways += every_way(season, stops + [to], left, since)
    }
  }

  ways
}

test "no way to spend a week beats the route that's found" (seed: Int) {
  set_time_limit(120s)
  var rng = random.new(seed)
  empty = drawn_season(edit rng)
  var loads = drawn_loads(empty, rng.between(1, 2), edit rng)
  for edit load in loads { load.due += 2 }
  found = route_for(empty, loads).map(route => (route.size, routes.miles(empty.at, route)))
  match every_way(carrying(empty, loads), [], loads, [empty.at]).min() {
    some(best) => expect found == best
    none => expect found is not some((0..=7, _))
  }
}

// Holds a route's fuel and stocks to a slow model. It moves no fuel, but finds the tightest
// bottleneck by trying every set of takeoffs.
import random
import ./game { Game }
import ./planner
import ./samples { drawn_job, fickle_games }

// `lift` is how much fuel it can take beyond what it burns.
data Takeoff { from: Strip, miles: Int, lift: Int }

fn takeoffs_of(take season: Season, route: [Step]) -> List<Takeoff> {
  var takeoffs = List<Takeoff>()
  for step in route {
    if step is :fly(to, _) {
      miles = season.at.miles_to(to) else panic("no lane")
      takeoffs.push(Takeoff {
        from: season.at,
        miles,
        lift: season.at.limit - season.freight() - miles,
      })
    }

    routes.follow(edit season, step)
  }

  takeoffs
}

// What there is to use. `cans` is in the order of `Strip.all`.
data Supply { aboard: Int, cans: List<Int>, pumps: List<Strip> }

// The most fuel that can be burned or left as `wanted`. No more can reach a set of takeoffs than
// starts there or is flown in, and the others can use no more than they ask for.
fn most_used(takeoffs: [Takeoff], supply: Supply, wanted: [Int]) -> Int {
  firsts = takeoffs.map(takeoff => takeoffs.find_where(other => other.from == takeoff.from))
  lasts = takeoffs.map(takeoff => takeoffs.find_last_where(other => other.from == takeoff.from))
  var least = Int.max_value()
  for set in 0..(1 << takeoffs.size) {
    var total = 0, has_waiting_cans = [false; strip_count], is_bottleneck = true
    for index, takeoff in takeoffs {
      strip = Int(takeoff.from)
      if (set >> index) % 2 == 0 {
        total += takeoff.miles + if lasts[index] == index { wanted[strip] } else { 0 }
        has_waiting_cans[strip] = true
        continue
      }

      // Any amount could come from a pump, or from an earlier visit that's outside the set.
      if supply.pumps.has(takeoff.from) or has_waiting_cans[strip] {
        is_bottleneck = false
        break
      }

      if firsts[index] == index { total += supply.cans[strip] }
      if index == 0 {
        total += supply.aboard
      } else if (set >> (index - 1)) % 2 == 0 {
        total += takeoffs[index - 1].lift
      }
    }

    if is_bottleneck { least = min(least, total) }
  }

  least
}

// The least that the pumps could charge for the flights, and for leaving `laid`.
fn least_bill(takeoffs: [Takeoff], supply: Supply, laid: [Int]) -> Int {
  used = takeoffs.sum(takeoff => takeoff.miles) + laid.sum()
  free = most_used(takeoffs, Supply { ..supply, pumps: [] }, laid)
  cheap = most_used(takeoffs, Supply { ..supply, pumps: [:anvil_bay] }, laid)
  (cheap - free) + 2 * (used - cheap)
}

fn check_stocks(seed: Int) {
  var rng = random.new(seed)
  (season, orders) = drawn_job(edit rng)
  plain = planner.find_route(season, :salvage) else return
  stocked = planner.find_route(season, :salvage, orders) else panic("stocks cost the route")
  expect routes.stops(season.at, stocked) == routes.stops(season.at, plain)

  // Of the cans in the bush, it may use just what the flights take when there are no stocks.
  takeoffs = takeoffs_of(season, plain)
  drawn = routes.cans_drawn(season, plain)
  cans: List<Int> = Strip.all.map(strip => if strip.has_pump() {
    season.fuel.stored_at(strip)
  } else {
    drawn[Int(strip)]
  })

  supply = Supply { aboard: season.fuel.aboard, cans, pumps: [:anvil_bay, :cinder_town] }

  without = routes.rehearse(season, plain) else panic("refused")
  after = routes.rehearse(season, stocked) else panic("refused")
  var laid = List.filled(strip_count, 0), used = takeoffs.sum(takeoff => takeoff.miles)
  for index, strip in reverse Strip.all {
    if strip.has_pump() { continue }
    left = season.fuel.stored_at(strip) - drawn[index]
    laid[index] = max(orders.stocks[index] - left, 0)
    if laid[index] > 0 { laid[index] = most_used(takeoffs, supply, laid) - used }
    used += laid[index]

    // More is left only where the strip can't lift the fuel that was aboard to begin with.
    expected = left + laid[index]
    expect expected <= after.fuel.stored_at(strip) <= max(expected, without.fuel.stored_at(strip))
  }

  expect after.spent - season.spent == least_bill(takeoffs, supply, laid)
}

test "stocks get all the lift that's spare, from the north down, at the least cost" (seed: Int) {
  set_time_limit(120s)
  check_stocks(seed)
}

test "a stock waits for a later visit, if another can only be laid from what's aboard" {
  check_stocks(549755813858)
}

fn check_thrift(game: Game) {
  (season, orders) = (game.season, game.orders)
  route = game.plan?.in_hand.route else return
  takeoffs = takeoffs_of(season, route)

  // This is all the fuel there is, apart from the pilot's cans in the bush.
  var supply = Supply {
    aboard: season.fuel.aboard,
    cans: Strip.all.map(strip => if strip.has_pump() {
      season.fuel.stored_at(strip)
    } else {
      game.in_hand().stashes.at(strip)
    }),
    pumps: [:anvil_bay, :cinder_town],
  }

  var laid = List.filled(strip_count, 0), taken = 0
  needed = takeoffs.sum(takeoff => takeoff.miles) - most_used(takeoffs, supply, laid)
  (drawn, after) = (routes.cans_drawn(season, route), game.ending())
  for strip in bush {
    index = Int(strip)
    taken += max(drawn[index] - supply.cans[index], 0)
    supply.cans[index] = max(supply.cans[index], drawn[index])

    // Only a stock is worth buying for, though winter may have cleared it since.
    untouched = season.fuel.stored_at(strip) - supply.cans[index]
    stock = if game.in_hand().lays_cleared_stocks { 2000 } else { orders.stock_at(strip) }
    laid[index] = max(min(after.fuel.stored_at(strip), stock) - untouched, 0)
  }

  expect taken == needed
  expect after.spent - season.spent == least_bill(takeoffs, supply, laid)
}

test "after any action, no other fueling takes fewer cans, or as few for less" (seed: Int) {
  set_time_limit(120s)
  for game in fickle_games(seed) { check_thrift(game) }
}

// Whether some fueling of these flights spends no more than `goal` has, and leaves just its
// cans in the bush. It may not take any strip's cans below `lowest`.
fn can_end_like(goal: Season, season: Season, takeoffs: [Takeoff], lowest: [Int]) -> Bool {
  var cans = List.filled(strip_count, 0), laid = List.filled(strip_count, 0)
  for strip in takeoffs.map(takeoff => takeoff.from) {
    floor = if strip.has_pump() { 0 } else { lowest[Int(strip)] }
    cans[Int(strip)] = season.fuel.stored_at(strip) - floor
    if not strip.has_pump() { laid[Int(strip)] = goal.fuel.stored_at(strip) - floor }
  }

  supply = Supply { aboard: season.fuel.aboard, cans, pumps: [:anvil_bay, :cinder_town] }
  has_enough =
    most_used(takeoffs, supply, laid) == takeoffs.sum(takeoff => takeoff.miles) + laid.sum()

  // Whatever is aboard or in the bush, and isn't burned or laid, has to get to a town.
  var kept = copy laid
  for town in supply.pumps { (cans[Int(town)], kept[Int(town)]) = (0, 100_000) }
  way_home = takeoffs + [Takeoff { from: goal.at, miles: 0, lift: 0 }]
  spills_none =
    most_used(way_home, Supply { ..supply, cans, pumps: [] }, kept) == supply.aboard + cans.sum()

  has_enough and spills_none and season.spent + least_bill(takeoffs, supply, laid) <= goal.spent
}

// Whether a route that adds to a stock leaves fuel in the bush before its last takeoff from there,
// though a pound more could be carried on.
fn leaves_fuel_early(take season: Season, orders: Orders, route: [Step]) -> Bool {
  goal = routes.ending(season, route)
  adds_to_stock = bush.any(strip => {
    season.fuel.stored_at(strip) < min(orders.stock_at(strip), goal.fuel.stored_at(strip))
  })

  if not adds_to_stock { return false }

  drawn = routes.cans_drawn(season, route)
  lowest: List<Int> = Strip.all.map(strip => season.fuel.stored_at(strip) - drawn[Int(strip)])
  var later = takeoffs_of(season, route)
  for step in route {
    if step is :fly(to, fuel) {
      takeoff = later.remove(0)
      comes_back = not season.at.has_pump() and later.any(other => other.from == season.at)
      if comes_back and fuel < min(season.fuel.aboard, takeoff.miles + takeoff.lift) {
        fuller = after_step(season, :fly(to, fuel + 1))
        if can_end_like(goal, fuller, later, lowest) { return true }
      }
    }

    routes.follow(edit season, step)
  }

  false
}

fn after_step(take season: Season, step: Step) -> Season {
  routes.follow(edit season, step)
  season
}

test "a stock is left before the last takeoff only if the figures depend on it" (seed: Int) {
  set_time_limit(120s)
  var rng = random.new(seed)
  (season, orders) = drawn_job(edit rng)
  route = planner.find_route(season, :salvage, orders) else return
  expect not leaves_fuel_early(season, orders, route)
}

test "after any action, a stock is left early only if the figures depend on it" (seed: Int) {
  set_time_limit(120s)
  for game in fickle_games(seed) {
    expect not leaves_fuel_early(game.season, game.orders, game.route())
  }
}

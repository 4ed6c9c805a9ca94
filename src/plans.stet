// The route in hand, and when it gives way to a fresh one.
part proofs/plans

import ./loads { Load }
import ./orders { Orders }
import ./planner
import ./reach { morning, works }
import ./routes { Aim, Step, achieves }
import ./season { Season }
import ./stashes { Stashes }
import ./strips { Strip }
import ./terms { days_left, does_as_well, goes_on, is_at_least, left_out, makes_run, route_of }

// The route that the pilot has, with all that's known of it. After an action it may no longer work.
pub data InHand {
  route: List<Step> = [],
  // Whether the last action lets it keep its stops to its end.
  keeps_stops: Bool = false,
  stashes: Stashes = Stashes {},
  // Whether it may still have fuel for stocks that winter has cleared.
  lays_cleared_stocks: Bool = false,
}

// A route in hand that's been checked to achieve `aim`.
pub data Plan { aim: Aim, in_hand: InHand }

// Works out the route's fuel afresh, for the stocks as they now are.
pub fn InHand.refuel(edit self, season: Season, orders: Orders) {
  spec stale = @route
  @route = planner.refuel(season, @route, orders, @stashes)
  @lays_cleared_stocks = false
  proof same_stops_serve_alike(season.loads, season.day, @route, stale)
}

// Refuels the route, but keeps its flights to the same cans, so that a stock at one strip doesn't
// run down another.
pub fn InHand.refuel_on_same_cans(edit self, season: Season, orders: Orders) {
  spec stale = @route
  @route = planner.refuel(season, @route, orders, @stashes, routes.cans_drawn(season, @route))
  @lays_cleared_stocks = false
  proof same_stops_serve_alike(season.loads, season.day, @route, stale)
}

// Plans for the best aim that either a fresh route or the one in hand achieves. The one in hand may
// be a route that the search would never find.
pub fn make_plan(season: Season, orders: Orders, in_hand: InHand) -> Plan? {
  claim if result is some(plan) { works(morning(season), plan.in_hand.route, plan.aim) }
  claim every aim: Aim {
    if works(morning(season), in_hand.route, aim) { is_at_least(result, aim) }
  }

  claim if works(morning(season), in_hand.route, :keep_promises)
      and makes_run(in_hand.route, orders.run) {
    days_left(result) <= in_hand.route.size
  }

  claim if works(morning(season), in_hand.route, :salvage) {
    does_as_well(season, route_of(result), season, in_hand.route)
  }

  claim if works(morning(season), in_hand.route, :salvage)
      and reach.same_stops(route_of(result), in_hand.route) {
    route_of(result) == in_hand.route
  }

  claim if in_hand.keeps_stops and works(morning(season), in_hand.route, :salvage) {
    goes_on(season, route_of(result), in_hand.route)
  }

  for aim in Aim.all {
    if planner.find_route(season, aim, orders, in_hand.stashes) is some(fresh) {
      proof none_beats_keeping_all(season, fresh, in_hand.route)
      proof if reach.same_stops(fresh, in_hand.route) {
        same_stops_serve_alike(season.loads, season.day, fresh, in_hand.route)
      }

      if in_hand.gives_way_to(fresh, season, orders, aim) {
        return in_hand.plan_for(fresh, season.at, aim)
      }
    }

    if achieves(season, in_hand.route, aim) {
      return in_hand.plan_for(in_hand.route, season.at, aim)
    }
  }

  none
}

// **When the route in hand gives way** to a `fresh` one that achieves `aim`.
fn InHand.gives_way_to(self, fresh: [Step], season: Season, orders: Orders, aim: Aim) -> Bool {
  // If it keeps its stops, hasn't ended and can still be flown, it only gives way to more promises.
  if @keeps_stops and not @route.is_empty() and achieves(season, @route, :salvage) {
    return routes.promises_kept(season, fresh) > routes.promises_kept(season, @route)
  }

  // Otherwise it gives way if it falls short of the aim, or to other stops that are at least as
  // good. The same stops would only change the fuel that the pilot was shown.
  if not achieves(season, @route, aim) { return true }
  not routes.have_same_stops(fresh, @route) and not is_worse(season, orders, aim, fresh, @route)
}

// Whether `route` is worse than `other`, where both achieve `aim`. If they keep every promise, the
// run decides, and then the days. If not, the promises decide, then the loads, and then the run.
fn is_worse(season: Season, orders: Orders, aim: Aim, route: [Step], other: [Step]) -> Bool {
  claim if aim is :salvage
      and works(morning(season), route, aim)
      and works(morning(season), other, aim) {
    result or does_as_well(season, route, season, other)
  }

  claim if aim is :keep_promises and makes_run(other, orders.run) {
    result or route.size <= other.size
  }

  (misses_run, other_misses_run) = (orders.is_run_missed_by(route), orders.is_run_missed_by(other))
  match aim {
    :keep_promises => (misses_run, route.size) > (other_misses_run, other.size)
    :salvage => (promises_and_loads(season, route), not misses_run)
      < (promises_and_loads(season, other), not other_misses_run)
  }
}

// More is better: the most promises kept, and then the fewest loads left out.
fn promises_and_loads(season: Season, route: [Step]) -> (Int, Int) {
  (
    routes.promises_kept(season, route),
    -season.loads.count(load => not routes.delivers(route, load)),
  )
}

// A plan for `route`, which takes over the stashes that are on its way from `start`.
fn InHand.plan_for(self, route: [Step], start: Strip, aim: Aim) -> Plan {
  var in_hand = InHand { ..self, route }
  in_hand.stashes.fit_to(start, route)
  Plan { aim, in_hand }
}

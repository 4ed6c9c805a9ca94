// The route in hand, and when it gives way to a fresh one.
import ./orders { Orders }
import ./planner
import ./routes { Aim, Step }
import ./season { Season }
import ./stashes { Stashes }
import ./strips { Strip }

// The route that the pilot has, with all that's known of it. After an action it may no longer work.
pub data InHand {
  route: List<Step> = [],
  // Whether the last action lets it keep its stops to its end.
  keeps_stops: Bool = false,
  stashes: Stashes = Stashes {},
  // Whether it may still have fuel for stocks that winter has cleared.
  lays_cleared_stocks: Bool = false,
}

// A route in hand that's been checked to achieve `aim`.
pub data Plan { aim: Aim, in_hand: InHand }

// Works out the route's fuel afresh, for the stocks as they now are.
pub fn InHand.refuel(edit self, season: Season, orders: Orders) {
  @route = planner.refuel(season, @route, orders, @stashes)
  @lays_cleared_stocks = false
}

// Refuels the route, but keeps its flights to the same cans, so that a stock at one strip doesn't
// run down another.
pub fn InHand.refuel_on_same_cans(edit self, season: Season, orders: Orders) {
  @route = planner.refuel(season, @route, orders, @stashes, routes.cans_drawn(season, @route))
  @lays_cleared_stocks = false
}

// A plan for `route`, which takes over the stashes that are on its way from `start`.
pub fn InHand.plan_for(self, route: [Step], start: Strip, aim: Aim) -> Plan {
  var in_hand = InHand { ..self, route }
  in_hand.stashes.fit_to(start, route)
  Plan { aim, in_hand }
}

// The terms that the claims about a game and its plan are written in. Like reach.stet, they mustn't
// call the code that they judge.
import ./game { Action }
import ./loads { Load }
import ./plans { Plan }
import ./reach { cans_left, fuel_bill, morning, next_morning }
import ./routes { Aim, Step }
import ./season { Season }
import ./strips { Strip }

// The aims are declared from best to worst.
pub spec fn is_at_least(plan: Plan?, aim: Aim) -> Bool {
  plan is some(held) and Int(held.aim) <= Int(aim)
}

pub spec fn makes_run(route: [Step], run: Strip?) -> Bool {
  if run is some(strip) { reach.days_to(route, strip) is not none } else { true }
}

pub spec fn days_left(plan: Plan?) -> Int { plan?.in_hand.route.size else 0 }

pub spec fn route_of(plan: Plan?) -> [Step] {
  if plan is some(held) { held.in_hand.route } else { [] }
}

// By its end, a route will have kept more promises than the earlier one, or as many with no more
// loads left out.
pub spec fn does_as_well(now: Season, route: [Step], then: Season, earlier: [Step]) -> Bool {
  kept = now.kept + routes.on_time(now.loads, now.day, route)
  shown = then.kept + routes.on_time(then.loads, then.day, earlier)
  kept > shown or (kept == shown and left_out(now.loads, route) <= left_out(then.loads, earlier))
}

// The route has the same stops as the `rest` of the one in hand, unless that has ended or this
// keeps more promises.
pub spec fn goes_on(season: Season, route: [Step], rest: [Step]) -> Bool {
  rest.size == 0
    or reach.same_stops(route, rest)
    or routes.on_time(season.loads, season.day, route)
      > routes.on_time(season.loads, season.day, rest)
}

pub spec fn is_by_hand(action: Action, step: Step, season: Season) -> Bool {
  match step {
    :wait => action is :wait
    :fly(to, fuel) => action is :fly(chosen) and chosen == to and fuel == season.fuel.aboard
  }
}

pub spec fn ends_alike(now: Season, route: [Step], then: Season, earlier: [Step]) -> Bool {
  now.spent + fuel_bill(morning(now), route) == then.spent + fuel_bill(morning(then), earlier)
    and cans_left(morning(now), route) == cans_left(morning(then), earlier)
}

// The plane, its fuel, the cans and the costs have changed by the step, and by nothing else.
pub spec fn is_just_step(now: Season, then: Season, step: Step) -> Bool {
  identical(morning(now), next_morning(morning(then), step))
    and now.spent == then.spent + reach.step_bill(morning(then), step)
}

pub spec fn left_out(loads: [Load], route: [Step]) -> Int {
  loads.count(load => reach.days_to(route, load.to) is none)
}

pub spec fn promises_lost(season: Season) -> Int {
  season.broken + season.loads.count(load => load.due < season.day)
}

// What a route is, and the check that one really works. The check flies it on a copy of the season,
// so it answers to the same rules as the pilot does.
import ./season { Season }
import ./strips { Lane, Pounds, Strip }
import ./weather { forecast_days }

// One day of a route. `fuel` is how much to take off with.
pub type Step = wait | fly(to: Strip, fuel: Pounds)

// What a route has to do on its way to a pump.
pub type Aim =
  | keep_promises  // Deliver every load, on time unless it's already overdue.
  | deliver_late   // Deliver every load.
  | retreat        // Nothing more.

pub fn follow(edit season: Season, step: Step) {
  // Away from a pump, a route has only the fuel that's aboard or in the cans there.
  claim (old season.at).has_pump() or season.fuel.bought == old season.fuel.bought

  match step {
    :wait => season.wait()
    :fly(to, fuel) => {
      season.set_fuel(fuel)
      season.fly(to)
    }
  }
}

// Returns the season as it would be after the route, or none if a step would be refused.
pub fn rehearse(take season: Season, route: [Step]) -> Season? {
  for step in route {
    follow(edit season, step) catch _ { return none }
  }

  season
}

pub fn achieves(season: Season, route: [Step], aim: Aim) -> Bool {
  after = rehearse(season, route) else return false
  if route.size > forecast_days or not after.at.has_pump() { return false }

  delivers_all = season.loads.all(load => route.any(step => step is :fly(to, _) and to == load.to))
  match aim {
    :keep_promises => delivers_all
      and after.kept == season.kept + season.loads.count(load => season.day <= load.due)
    :deliver_late => delivers_all
    :retreat => true
  }
}

// This is only for a route that can be flown.
pub fn lanes_flown(from: Strip, route: [Step]) -> List<Lane> {
  var at = from, flown = List<Lane>()
  for step in route {
    :fly(to, _) = step else continue
    flown.push(at.lane_to(to) else panic("a route keeps to the lanes"))
    at = to
  }

  flown
}

// A route's length, which is also the fuel that it burns.
pub fn miles(from: Strip, route: [Step]) -> Int { lanes_flown(from, route).sum(lane => lane.miles) }

// Decides whether an offer is marked reachable.
import ./loads { Load }
import ./planner { Obstacle }
import ./routes { Step, achieves }
import ./season { Season }

pub type Verdict =
  | reachable(route: List<Step>)
  | out_of_reach(Obstacle)
  | no_room  // The freight would be over this strip's limit with the tanks empty.

pub fn judge(season: Season, offer: Load) -> Verdict {
  claim if result is :reachable(route) { can_deliver(season, offer, route) }

  loaded = with_load(season, offer) else return :no_room
  match planner.find_route(loaded, :keep_promises) {
    some(route) => :reachable(route)
    none => :out_of_reach(planner.find_obstacle(loaded))
  }
}

// Whether a pilot who accepts the offer and follows the route keeps every promise and reaches a
// pump.
pub spec fn can_deliver(season: Season, offer: Load, route: [Step]) -> Bool {
  with_load(season, offer) is some(loaded) and achieves(loaded, route, :keep_promises)
}

fn with_load(take season: Season, load: Load) -> Season? {
  season.accept(load) catch _ { return none }
  season
}

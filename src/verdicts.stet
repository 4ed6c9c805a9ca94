// Decides whether an offer is marked reachable.
import ./loads { Load }
import ./orders { Orders }
import ./planner { Obstacle }
import ./reach { can_deliver }
import ./routes { Step }
import ./season { Season }
import ./stashes { Stashes }

pub type Verdict =
  | reachable(route: List<Step>)
  | out_of_reach(Obstacle)
  | no_room  // The freight would be over this strip's limit with the tanks empty.

pub fn judge(
  season: Season,
  offer: Load,
  orders: Orders = Orders {},
  stashes: Stashes = Stashes {},
) -> Verdict {
  claim if result is :reachable(route) { can_deliver(season, offer, route) }
  claim (result is :no_room)
    == (season.is_over() or season.loads.sum(load => load.weight) + offer.weight > season.at.limit)

  loaded = with_load(season, offer) else return :no_room
  match planner.find_route(loaded, :keep_promises, orders, stashes) {
    some(route) => :reachable(route)
    none => :out_of_reach(planner.find_obstacle(loaded))
  }
}

fn with_load(take season: Season, load: Load) -> Season? {
  season.accept(load) catch _ { return none }
  season
}

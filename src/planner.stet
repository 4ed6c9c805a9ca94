// Finds routes. `search` chooses the stops, and `fueling` works out the fuel for them. Whatever
// they find has to pass `routes.achieves`.
part obstacles, search

import ./fueling { Shortage }
import ./loads { Load }
import ./orders { Orders }
import ./reach { morning, works }
import ./routes { Aim, Step, achieves }
import ./season { Season }
import ./stashes { Stashes }
import ./strips { Pounds, Strip, strip_count }
import ./weather { Weather, forecast_days }

// Finds the route that keeps the most promises, then delivers the most loads, then makes the run,
// and then takes the fewest days and miles. Stocks and stashes have no say in its stops.
pub fn find_route(
  season: Season,
  aim: Aim,
  orders: Orders = Orders {},
  stashes: Stashes = Stashes {},
) -> List<Step>? {
  claim if result is some(route) { works(morning(season), route, aim) }

  var search = Search(season.weather, season.day, aim)
  stops = try search.run(Trip(season, orders.run), way => has_fuel(season, way))
  :enough(route) =
    fueling.fuel(season, stops, orders, stashes) else panic("the search had the fuel for its stops")
  if not achieves(season, route, aim) { panic("the planner keeps to the season's rules") }
  route
}

// Works out a route's fuel again, or returns it as it was if its stops can't be flown. Of the cans
// in the bush, its flights use those in `allotted` first.
pub fn refuel(
  season: Season,
  route: [Step],
  orders: Orders,
  stashes: Stashes,
  allotted: [Pounds; strip_count] = [0; strip_count],
) -> List<Step> {
  claim reach.same_stops(result, route)
  claim if works(morning(season), route, :salvage) { works(morning(season), result, :salvage) }

  if not fueling.has_room(season, route) { return route }
  stops = routes.stops(season.at, route)
  :enough(refueled) = fueling.fuel(season, stops, orders, stashes, allotted) else return route
  is_spoiled = achieves(season, route, :salvage) and not achieves(season, refueled, :salvage)
  if is_spoiled or not routes.have_same_stops(refueled, route) { panic("only the fuel changes") }
  refueled
}

// This is only for stops that follow the lanes, with room for the fuel that each flight burns.
pub fn has_fuel(season: Season, stops: [Strip]) -> Bool {
  fueling.fuel(season, stops) is :enough(_)
}

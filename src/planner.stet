// Finds routes. `search` chooses the stops, and `fueling` works out the fuel for them. Whatever
// they find has to pass `routes.achieves`.
part obstacles, search

import ./fueling { Shortage }
import ./loads { Load }
import ./reach { morning, works }
import ./routes { Aim, Step, achieves }
import ./season { Season }
import ./strips { Strip }
import ./weather { Weather, forecast_days }

// Finds the quickest route, and the shortest of those.
pub fn find_route(season: Season, aim: Aim) -> List<Step>? {
  claim if result is some(route) { works(morning(season), route, aim) }

  start = Trip(season, aim)
  var search = Search(season.weather, season.day)
  var stops = try search.run(start, way => has_fuel(season, way))
  if aim is :deliver_late {
    stops = with_fewest_late(edit search, season, start) else stops
  }

  :enough(route) = fueling.fuel(season, stops) else panic("the search had the fuel for its stops")
  if not achieves(season, route, aim) { panic("the planner keeps to the season's rules") }
  route
}

// When some deadlines can't be met, the others are still worth meeting.
fn with_fewest_late(edit search: Search, season: Season, take trip: Trip) -> List<Strip>? {
  for count in 1..trip.loads.size {
    trip.may_be_late = count
    if search.run(trip, way => has_fuel(season, way)) is some(stops) { return stops }
  }

  none
}

fn has_fuel(season: Season, stops: [Strip]) -> Bool { fueling.fuel(season, stops) is :enough(_) }

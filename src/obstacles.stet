// Explains why no route was found, by lifting one difficulty after another until there's one.
part of planner

pub type Obstacle =
  | fuel(List<Shortage>)  // The way is open, and these cans would make it reachable.
  | weather
  | weight  // Some strip is too short for the freight and the fuel to leave it.
  | deadlines

// This is only for when `find_route` has found no way to keep every promise. It leaves out any run.
pub fn find_obstacle(season: Season) -> Obstacle {
  var trip = Trip(season), search = Search(season.weather, season.day, :keep_promises)
  if search.run(trip, _ => true) is some(stops) {
    :short(gaps) = fueling.fuel(season, stops) else panic("find_route would have found this")
    return :fuel(gaps)
  }

  search = Search(Frozen.of(Weather.fair()), season.day, :keep_promises)
  if search.least_left(trip) is not none { return :weather }
  for edit load in trip.loads { load.weight = 0 }
  if search.least_left(trip) is not none { :weight } else { :deadlines }
}

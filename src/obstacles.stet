// Explains why no route was found, by lifting one difficulty after another until there's one.
part of planner

pub type Obstacle =
  | fuel(List<Shortage>)  // The way is open, and these cans would make it reachable.
  | weather
  | weight  // Some strip is too short for the freight and the fuel to leave it.
  | deadlines

// This is only for when `find_route` has found no way to keep every promise.
pub fn find_obstacle(season: Season) -> Obstacle {
  var eased = Trip(season, :keep_promises).with_endless_fuel()
  if search(eased, season.weather, :keep_promises) is some(stops) {
    :short(gaps) = fueling.fuel(season, stops) else panic("find_route tries these stops first")
    return :fuel(gaps)
  }

  if search(eased, Weather.fair(), :keep_promises) is not none { return :weather }
  for edit load in eased.loads { load.weight = 0 }
  if search(eased, Weather.fair(), :keep_promises) is not none { :weight } else { :deadlines }
}

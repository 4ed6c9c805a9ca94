// Explains why no route was found, by lifting one difficulty after another until there's one.
part of planner

pub data Shortage { strip: Strip, pounds: Int }

pub type Obstacle =
  | fuel(List<Shortage>)  // The way is open, but it needs more cans at these strips.
  | weather
  | weight  // Some strip is too short for the freight and the fuel to leave it.
  | deadlines

pub fn find_obstacle(season: Season) -> Obstacle {
  real = Trip(season, :keep_promises)
  var eased = Trip { ..real, has_endless_fuel: true }
  if search(eased, season.weather, :keep_promises) is some(stops) {
    return :fuel(shortages(real, stops))
  }

  if search(eased, Weather.fair(), :keep_promises) is not none { return :weather }
  for edit load in eased.loads { load.weight = 0 }
  if search(eased, Weather.fair(), :keep_promises) is not none { :weight } else { :deadlines }
}

// Flies `stops`, and notes the fuel that it has to make up wherever the tanks would run dry.
fn shortages(take trip: Trip, stops: [Strip]) -> List<Shortage> {
  var missing = Map<Strip, Int>()
  for stop in stops {
    if trip.at.miles_to(stop) is some(miles) and not trip.at.has_pump() {
      gap = miles - trip.fuel - trip.cans[Int(trip.at)]
      if gap > 0 {
        missing.get_or_insert(trip.at, 0) += gap
        trip.fuel += gap
      }
    }

    if not trip.advance(stop) { panic("these stops were found to work, given the fuel") }
  }

  missing.map((strip, pounds) => Shortage { strip, pounds }).sorted_by(gap => Int(gap.strip))
}

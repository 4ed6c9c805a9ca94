// Finds routes. It looks for the stops, and `fueling` works out the fuel for them. Whatever it
// finds has to pass `routes.achieves`.
part obstacles

import ./fueling { Shortage }
import ./loads { Load }
import ./reach { morning, works }
import ./routes { Aim, Step, achieves }
import ./season { Season }
import ./strips { Pounds, Strip, strip_count }
import ./weather { Weather, forecast_days }

// Looks for the quickest route, and the shortest of those.
pub fn find_route(season: Season, aim: Aim) -> List<Step>? {
  claim if result is some(route) { works(morning(season), route, aim) }

  start = Trip(season, aim)
  var route = try propose(season, start, aim)
  if aim is :deliver_late { route = with_fewest_late(season, start) else route }
  if not achieves(season, route, aim) { panic("the planner keeps to the season's rules") }
  route
}

// When some deadlines can't be met, the others are still worth meeting.
fn with_fewest_late(season: Season, take trip: Trip) -> List<Step>? {
  for count in 1..trip.loads.size {
    trip.may_be_late = count
    if propose(season, trip, :deliver_late) is some(route) { return route }
  }

  none
}

// Tries the way that would be best if fuel were no object, and then looks for one that isn't short
// of it. `find_obstacle` asks for the cans that the first way lacks, so laying them always works.
fn propose(season: Season, start: Trip, aim: Aim) -> List<Step>? {
  ideal = try search(start.with_endless_fuel(), season.weather, aim)
  if fueling.fuel(season, ideal) is :enough(route) { return route }

  stops = try search(start, season.weather, aim)
  :enough(route) = fueling.fuel(season, stops) else panic("the search had the fuel for its stops")
  route
}

const neighbors: List<List<Strip>> = Strip.all.map(strip => strip.neighbors())

// The parts of a season that decide where the plane can go next.
type Trip {
  day: Int,
  at: Strip,
  fuel: Pounds,
  cans: [Pounds; strip_count],
  loads: List<Load>,
  // How many more of the loads may land after they're due.
  may_be_late: Int,
  // Pretends that every strip has a pump.
  has_endless_fuel: Bool = false,
}

// A load that's already overdue is given until the end of the forecast.
fn Trip.new(season: Season, aim: Aim) -> Trip {
  var loads = season.loads
  for edit load in loads {
    if load.due < season.day { load.due = season.day + forecast_days }
  }

  Trip {
    day: season.day,
    at: season.at,
    fuel: season.fuel.aboard,
    cans: season.fuel.cans,
    may_be_late: if aim is :keep_promises { 0 } else { loads.size },
    loads,
  }
}

fn Trip.with_endless_fuel(self) -> Trip { Trip { ..self, fuel: 0, has_endless_fuel: true } }

// Loads all the fuel that it can, or unloads what's over the strip's limit.
fn Trip.refuel(edit self) {
  room = max(@at.limit - @loads.sum(load => load.weight), 0)
  if @has_endless_fuel {
    @fuel = room
    return
  }

  stored = @cans[Int(@at)]
  supply = if @at.has_pump() { room } else { stored }
  takeoff = min(room, @fuel + supply)

  // What the cans don't cover comes from the pump.
  @cans[Int(@at)] = max(stored + @fuel - takeoff, 0)
  @fuel = takeoff
}

// Spends a day getting to `to`, or waiting if it's already there. Returns false if fuel is short.
fn Trip.advance(edit self, to: Strip) -> Bool {
  today = @day
  @day += 1
  if to == @at { return true }

  miles = @at.miles_to(to) else panic("a trip keeps to the lanes")
  @refuel()
  @fuel = Pounds.of(@fuel - miles) else return false
  @at = to
  @may_be_late -= @loads.count(load => load.to == to and load.due < today)
  @loads.retain(load => load.to != to)
  true
}

// Whether the trip can't end by `final_day`, even with fair weather and all the fuel that it wants.
fn Trip.is_hopeless(self, aim: Aim, final_day: Int) -> Bool {
  if aim is :retreat { return false }
  @loads.count(load => @soonest(load.to) > load.due) > @may_be_late
    or @loads.any(load => @soonest(load.to) + load.to.flights_to_pump() > final_day)
}

// The first day on which the plane could land at `strip`.
fn Trip.soonest(self, strip: Strip) -> Int { @day + @at.flights_to(strip) - 1 }

// How a trip got to where it is. `stops` has where the plane was at the end of each day.
type Track { stops: List<Strip> = [], miles: Int = 0 }

// A breadth-first search, a day at a time. It always loads all the fuel that it can, so it misses a
// route that only works by leaving cans that the plane could have lifted.
fn search(start: Trip, weather: Weather, aim: Aim) -> List<Strip>? {
  final_day = start.day + forecast_days - 1
  var trips = Map.of_pairs([(start, Track {})])
  for _ in 0..forecast_days {
    if shortest_finished(trips, aim) is some(stops) { return stops }
    trips = after_a_day(trips, weather)
    trips.retain((trip, _) => not trip.is_hopeless(aim, final_day))
  }

  shortest_finished(trips, aim)
}

fn shortest_finished(trips: Map<Trip, Track>, aim: Aim) -> List<Strip>? {
  finished = trips.filter_map((trip, track) => {
    if trip.at.has_pump() and (aim is :retreat or trip.loads.is_empty()) {
      some(track)
    } else {
      none
    }
  })

  (try finished.min_by(track => track.miles)).stops
}

fn after_a_day(trips: Map<Trip, Track>, weather: Weather) -> Map<Trip, Track> {
  var reached = Map<Trip, Track>()
  for trip, track in trips {
    for to in open_stops(trip, weather) {
      var next = trip
      if not next.advance(to) { continue }
      miles = track.miles + (trip.at.miles_to(to) else 0)
      if reached.get(next) is some(known) and known.miles <= miles { continue }
      reached[next] = Track { stops: track.stops + [to], miles }
    }
  }

  reached
}

// Where the weather lets the day end. Staying put comes last, so a route doesn't wait before it
// must.
fn open_stops(trip: Trip, weather: Weather) -> List<Strip> {
  if not weather.is_open(trip.at, trip.day) { return [trip.at] }
  neighbors[Int(trip.at)].filter(to => weather.is_open(to, trip.day)) + [trip.at]
}

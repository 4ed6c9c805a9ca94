// Chooses a route's stops. Without fuel there are few enough cases to work them all out. Those
// answers then guide an A* search, which tries the ways that might work, from the best down.
part of planner

// What decides where the plane can go next, apart from its fuel.
type Trip {
  day: Int,
  at: Strip,
  loads: List<Load>,
  must_deliver: Bool,
  // How many more of the loads may land after they're due.
  may_be_late: Int,
}

// A load that's already overdue is given until the end of the forecast.
fn Trip.new(season: Season, aim: Aim) -> Trip {
  var loads = season.loads
  for edit load in loads {
    if load.due < season.day { load.due = season.day + forecast_days }
  }

  may_be_late = if aim is :keep_promises { 0 } else { loads.size }
  Trip { day: season.day, at: season.at, loads, must_deliver: aim is not :retreat, may_be_late }
}

fn Trip.is_finished(self) -> Bool { @at.has_pump() and (@loads.is_empty() or not @must_deliver) }

// Whether the trip can't end by `final_day`, even with fair weather and all the fuel that it wants.
fn Trip.is_hopeless(self, final_day: Int) -> Bool {
  if not @must_deliver { return false }
  @loads.count(load => @soonest(load.to) > load.due) > @may_be_late
    or @loads.any(load => @soonest(load.to) + load.to.flights_to_pump() > final_day)
}

// The first day on which the plane could land at `strip`.
fn Trip.soonest(self, strip: Strip) -> Int { @day + @at.flights_to(strip) - 1 }

// Days, and then miles.
type Length = (Int, Int)

type Search {
  weather: Frozen<Weather>,
  final_day: Int,
  // The answers that `least_left` has worked out.
  known: Map<Trip, Length?> = Map(),
}

fn Search.new(take weather: Frozen<Weather>, today: Int) -> Search {
  Search { weather, final_day: today + forecast_days - 1 }
}

// How a trip got to where it is.
type Track {
  trip: Trip,
  // Where the plane was at the end of each day.
  stops: List<Strip> = [],
  miles: Int = 0,
  // The strips that it has left since its last delivery, from the first pump on.
  behind: List<Strip> = [],
  // The best that the whole route could come to.
  least: Length,
}

// Adds the flight that leads to `next`. `left` is the least that remains after it.
fn Track.extended(self, take next: Trip, flown: Int, left: Length) -> Track {
  stops = @stops + List.filled(next.day - @trip.day - 1, @trip.at) + [next.at]
  miles = @miles + flown
  var behind = @behind
  if @trip.at.has_pump() or not behind.is_empty() { behind.push(@trip.at) }
  if next.loads.size < @trip.loads.size { behind.clear() }
  least = (stops.size + left.0, miles + left.1)
  Track { trip: next, stops, miles, behind, least }
}

fn Track.comes_before(self, other: Track) -> Bool {
  if @least != other.least { return @least < other.least }
  @stops.map(stop => Int(stop)) < other.stops.map(stop => Int(stop))
}

// Returns the best stops that there's fuel for.
fn Search.run(edit self, start: Trip, has_fuel_for: fn([Strip]) -> Bool) -> List<Strip>? {
  var tracks = Heap<Track>()
  tracks.push(Track { trip: start, least: try @least_left(start) }, Track.comes_before)
  while tracks.pop(Track.comes_before) is some(track) {
    if not has_fuel_for(track.stops) { continue }
    if track.trip.is_finished() { return track.stops }

    for (next, flown) in take @flights_from(track.trip) {
      left = @least_left(next) else continue

      // Once it has fueled up, a route doesn't double back until it has delivered something. If it
      // shuttled its own cans out, the pilot would gain less by laying a chain.
      if not track.behind.has(next.at) {
        tracks.push(track.extended(next, flown, left), Track.comes_before)
      }
    }
  }

  none
}

// What it would take to finish the trip if every strip had a pump, or none if it still couldn't.
fn Search.least_left(edit self, trip: Trip) -> Length? {
  if trip.is_hopeless(@final_day) { return none }
  if trip.is_finished() { return (0, 0) }
  if @known.get(trip) is some(least) { return least }

  var lengths = List<Length>()
  for (next, flown) in @flights_from(trip) {
    (days, miles) = @least_left(next) else continue
    lengths.push((next.day - trip.day + days, flown + miles))
  }

  @known[trip] = lengths.min()
  lengths.min()
}

const neighbors: List<List<Strip>> = Strip.all.map(strip => strip.neighbors())

// The trip after each flight that it could make next, and that flight's miles. Each is made on the
// first day that the weather allows, since there's nothing to gain by arriving later.
fn Search.flights_from(self, trip: Trip) -> List<(Trip, Int)> {
  room = trip.at.limit - trip.loads.sum(load => load.weight)
  neighbors[Int(trip.at)].filter_map(to => {
    miles: Int = trip.at.miles_to(to) else panic("a lane joins neighbors")
    if miles > room { return none }

    day = try @first_open_day(trip.at, to, trip.day)
    next = Trip {
      day: day + 1,
      at: to,
      loads: trip.loads.filter(load => load.to != to),
      must_deliver: trip.must_deliver,
      may_be_late: trip.may_be_late - trip.loads.count(load => load.to == to and load.due < day),
    }

    some((next, miles))
  })
}

fn Search.first_open_day(self, from: Strip, to: Strip, today: Int) -> Int? {
  for day in today..=@final_day {
    if @weather.is_open(from, day) and @weather.is_open(to, day) { return day }
  }

  none
}

// Chooses a route's stops. Without fuel there are few enough cases to work them all out. Those
// answers then guide an A* search, which tries the ways that might work, from the best down.
part of planner

// What decides where the plane can go next, apart from its fuel.
type Trip { day: Int, at: Strip, loads: List<Load>, run: Strip? = none }

fn Trip.new(season: Season, run: Strip? = none) -> Trip {
  Trip { day: season.day, at: season.at, loads: season.loads, run }
}

fn Trip.is_finished(self) -> Bool { @at.has_pump() and @loads.is_empty() and @run is none }

// The first day on which the plane could land at `strip`.
fn Trip.soonest(self, strip: Strip) -> Int { @day + @at.flights_to(strip) - 1 }

// What routes are compared by, from the most important down. `missed` counts the deadlines that
// were still ahead, whether their loads land late or are left out.
type Cost { missed: Int = 0, left_out: Int = 0, runs_off: Int = 0, days: Int = 0, miles: Int = 0 }

Cost is Ordered

fn Cost.plus(self, other: Cost) -> Cost {
  Cost {
    missed: @missed + other.missed,
    left_out: @left_out + other.left_out,
    runs_off: @runs_off + other.runs_off,
    days: @days + other.days,
    miles: @miles + other.miles,
  }
}

type Search {
  weather: Frozen<Weather>,
  today: Int,
  aim: Aim,
  // The answers that `least_left` has worked out.
  known: Map<Trip, Cost?> = Map(),
}

fn Search.new(take weather: Frozen<Weather>, today: Int, aim: Aim) -> Search {
  Search { weather, today, aim }
}

fn Search.final_day(self) -> Int { @today + forecast_days - 1 }

// A load that's already overdue has no deadline left to miss.
fn Search.is_missed_by(self, load: Load, day: Int) -> Bool { @today <= load.due < day }

// Whether the trip must fall short, even with fair weather and all the fuel that it wants.
fn Search.is_hopeless(self, trip: Trip) -> Bool {
  trip.loads.any(load => {
    day = trip.soonest(load.to)
    @is_missed_by(load, day) or day + load.to.flights_to_pump() > @final_day()
  })
}

// How a trip got to where it is.
type Track {
  trip: Trip,
  // Where the plane was at the end of each day.
  stops: List<Strip> = [],
  cost: Cost = Cost {},
  // The strips that it has left since its last delivery or run, from the first pump on.
  behind: List<Strip> = [],
  // The best that the whole route could come to.
  least: Cost,
}

// Adds the move that leads to `next`. `left` is the least that remains after it.
fn Track.extended(self, take next: Trip, added: Cost, left: Cost) -> Track {
  var stops = @stops
  if added.days > 0 { stops += List.filled(added.days - 1, @trip.at) + [next.at] }
  var behind = @behind
  if @trip.at.has_pump() or not behind.is_empty() { behind.push(@trip.at) }
  if next.loads.size < @trip.loads.size or next.run != @trip.run { behind.clear() }
  cost = @cost.plus(added)
  Track { trip: next, stops, cost, behind, least: cost.plus(left) }
}

fn Track.comes_before(self, other: Track) -> Bool {
  if @least != other.least { return @least < other.least }
  @stops.map(stop => Int(stop)) < other.stops.map(stop => Int(stop))
}

// Returns the best stops that there's fuel for.
fn Search.run(edit self, start: Trip, has_fuel_for: fn([Strip]) -> Bool) -> List<Strip>? {
  var tracks = Heap<Track>()
  tracks.push(Track { trip: start, least: try @least_left(start) }, Track.comes_before)
  while tracks.pop(Track.comes_before) is some(track) {
    // Asking only about finished tracks would give the same answer, several times more slowly.
    if not has_fuel_for(track.stops) { continue }
    if track.trip.is_finished() { return track.stops }

    for (next, added) in take @moves_from(track.trip) {
      left = @least_left(next) else continue

      // Once it has fueled up, a route doesn't double back until it has delivered something. If it
      // shuttled its own cans out, the pilot would gain less by laying a chain.
      if not track.behind.has(next.at) {
        tracks.push(track.extended(next, added, left), Track.comes_before)
      }
    }
  }

  none
}

// What it would cost to finish the trip if every strip had a pump, or none if it still couldn't.
fn Search.least_left(edit self, trip: Trip) -> Cost? {
  if @aim is :keep_promises and @is_hopeless(trip) { return none }
  if trip.is_finished() { return Cost {} }
  if @known.get(trip) is some(least) { return least }

  var costs = List<Cost>()
  for (next, added) in @moves_from(trip) {
    left = @least_left(next) else continue
    costs.push(added.plus(left))
  }

  @known[trip] = costs.min()
  costs.min()
}

// The trip after each thing that the aim lets it do next, and what that costs.
fn Search.moves_from(self, trip: Trip) -> List<(Trip, Cost)> {
  var moves = @flights_from(trip)
  if @aim is :keep_promises { moves.retain(((_, cost)) => cost.missed == 0) }
  if trip.at.has_pump() and (@aim is :salvage or trip.loads.is_empty()) {
    moves.push(@leave_out_rest(trip))
  }

  moves
}

// Loads are only given up when the route ends, so until then they weigh on every takeoff. The run
// is given up with them.
fn Search.leave_out_rest(self, trip: Trip) -> (Trip, Cost) {
  missed = trip.loads.count(load => @today <= load.due)
  runs_off = if trip.run is none { 0 } else { 1 }
  cost = Cost { missed, left_out: trip.loads.size, runs_off }
  (Trip { day: trip.day, at: trip.at, loads: [] }, cost)
}

const neighbors: List<List<Strip>> = Strip.all.map(strip => strip.neighbors())

// Each flight is made on the first day that the weather allows, since there's nothing to gain by
// arriving later.
fn Search.flights_from(self, trip: Trip) -> List<(Trip, Cost)> {
  room = trip.at.limit - trip.loads.sum(load => load.weight)
  neighbors[Int(trip.at)].filter_map(to => {
    miles: Int = trip.at.miles_to(to) else panic("a lane joins neighbors")
    if miles > room { return none }

    day = try @first_open_day(trip.at, to, trip.day)
    run = if trip.run == to { none } else { trip.run }
    next = Trip { day: day + 1, at: to, loads: trip.loads.filter(load => load.to != to), run }
    missed = trip.loads.count(load => load.to == to and @is_missed_by(load, day))
    some((next, Cost { missed, days: next.day - trip.day, miles }))
  })
}

fn Search.first_open_day(self, from: Strip, to: Strip, earliest: Int) -> Int? {
  for day in earliest..=@final_day() {
    if @weather.is_open(from, day) and @weather.is_open(to, day) { return day }
  }

  none
}

// Works out how much fuel each flight takes off with, once a route's stops are chosen.
//
// Fuel gets from one takeoff to a later one either aboard the plane, as far as the limits allow, or
// in cans that wait for the plane to come back. That makes it a maximum flow problem. Each source
// gives all that it can before a dearer one is opened, so the route costs as little as it could.
// Stocks are then added to the same flow, one at a time, as if each were more fuel to burn.
import ./orders { Orders }
import ./routes { Step }
import ./season { Season }
import ./strips { Pounds, Strip, bush, strip_count }

pub data Shortage { strip: Strip, pounds: Int }

pub type Fueling =
  | enough(route: List<Step>)
  | short(List<Shortage>)  // The stops would work with this much more in cans.

// `stops` has where the plane is at the end of each day. Of the cans in the bush, the flights use
// those in `allotted` first, which is in the order of `Strip.all`.
pub fn fuel(
  season: Season,
  stops: [Strip],
  orders: Orders = Orders {},
  allotted: [Pounds; strip_count] = [0; strip_count],
) -> Fueling {
  flights = flights_along(season, stops)
  var flow = Flow(flights), sources = sources_along(season, flights, orders, allotted)
  for edit source in sources { flow.draw_on(edit source) }
  if flow.lacking.any(pounds => pounds > 0) { return :short(shortages(flights, flow)) }

  for strip in bush {
    left = pounds_left(sources, :allotted_cans, strip) + pounds_left(sources, :bush_cans, strip)
    wanted = orders.stock_at(strip) - left
    if wanted > 0 { lay(strip, wanted, flights, edit flow, edit sources) }
  }

  var route = List.filled(stops.size, Step.wait)
  var unneeded = pounds_left(sources, :aboard, season.at)
  for index, flight in flights {
    needed = flight.miles + flow.carried_beyond(index)

    // Fuel that the route doesn't need stays aboard, until a strip is too short to lift it. So does
    // what's left of a stash, from the last chance to pick it up.
    if flights[index + 1..].all(later => later.from != flight.from) {
      unneeded += pounds_left(sources, :stash, flight.from)
    }

    unneeded = min(unneeded, flight.room - needed)
    route[flight.days_ahead] = :fly(stops[flight.days_ahead], needed + unneeded)
  }

  :enough(route)
}

// Gets as much of `pounds` to `strip` as there's still lift for. It tries the first visit first, so
// that this fuel doesn't take the place of any that's only along for the ride.
fn lay(strip: Strip, pounds: Int, flights: [Flight], edit flow: Flow, edit sources: List<Source>) {
  last = flights.find_last_where(flight => flight.from == strip) else return
  var wanted = pounds
  for edit source in sources {
    if source.origin is :allotted_cans | :bush_cans { continue }
    for index, flight in flights {
      if flight.from == strip { wanted -= flow.leave(index, last, wanted, edit source) }
    }
  }
}

fn shortages(flights: [Flight], flow: Flow) -> List<Shortage> {
  var missing = Map<Strip, Int>()
  for index, pounds in flow.lacking {
    if pounds > 0 { missing.get_or_insert(flights[index].from, 0) += pounds }
  }

  missing.map((strip, pounds) => Shortage { strip, pounds }).sorted_by(gap => Int(gap.strip))
}

// Whether each flight follows a lane, and has room for the fuel that it burns. `fuel` is only for
// such stops.
pub fn has_room(season: Season, route: [Step]) -> Bool {
  var from = season.at, loads = season.loads
  for to in route.filter_map(step => step.destination()) {
    miles = from.miles_to(to) else return false
    if miles + loads.sum(load => load.weight) > from.limit { return false }
    loads.retain(load => load.to != to)
    from = to
  }

  true
}

// `room` is the most fuel that can take off beside the freight.
data Flight { days_ahead: Size, from: Strip, miles: Int, room: Int } where miles <= room

fn flights_along(season: Season, stops: [Strip]) -> List<Flight> {
  var from = season.at, loads = season.loads, flights = List<Flight>()
  for days_ahead, to in stops {
    if to == from { continue }
    miles = from.miles_to(to) else panic("a route keeps to the lanes")
    room = from.limit - loads.sum(load => load.weight)
    flights.push(Flight { days_ahead, from, miles, room })
    loads.retain(load => load.to != to)
    from = to
  }

  flights
}

// Where fuel comes from, in the order that it's used. Cans in a town are already paid for, and the
// pilot's cans in the bush are hard-won.
type Origin = aboard | stash | town_cans | pump | allotted_cans | bush_cans

// Fuel that's at hand when a flight takes off from `strip`. `pounds` is what hasn't been used.
data Source { origin: Origin, strip: Strip, flight: Size, pounds: Int }

// In the order that they're used, with the pumps from the cheapest up.
fn sources_along(
  season: Season,
  flights: [Flight],
  orders: Orders,
  allotted: [Pounds; strip_count],
) -> List<Source> {
  var sources = List<Source>()
  for index, flight in flights {
    strip = flight.from
    here = Source { origin: :aboard, strip, flight: index, pounds: season.fuel.aboard }
    if index == 0 { sources.push(here) }
    if strip.has_pump() {
      sources.push(Source { ..here, origin: :pump, pounds: plenty })
    }

    if flights[..index].any(earlier => earlier.from == strip) { continue }

    stash = orders.stash_at(strip)
    cans = season.fuel.stored_at(strip) - stash
    sources.push(Source { ..here, origin: :stash, pounds: stash })
    if strip.has_pump() {
      sources.push(Source { ..here, origin: :town_cans, pounds: cans })
    } else {
      first = max(allotted[Int(strip)] - stash, 0)
      sources.push(Source { ..here, origin: :allotted_cans, pounds: first })
      sources.push(Source { ..here, origin: :bush_cans, pounds: cans - first })
    }
  }

  sources.retain(source => source.pounds > 0)
  sources.sort_by(source => (Int(source.origin), source.price()))
  sources
}

fn Source.price(self) -> Int {
  if @origin is :pump { @strip.pump_price else panic("it has a pump") } else { 0 }
}

fn pounds_left(sources: [Source], origin: Origin, strip: Strip) -> Int {
  sources
    .filter(source => source.origin == origin and source.strip == strip)
    .sum(source => source.pounds)
}

// A pump never runs dry, and a strip holds any number of cans. No route could use this much.
const plenty = 1_000_000

type Flow {
  // How much of what each flight burns, or leaves behind as stock, has no source yet.
  lacking: List<Int>,
  // `movable[a][b]` is how much more fuel could be passed from takeoff a to takeoff b. Passing fuel
  // backward undoes passing it forward.
  movable: List<List<Int>>,
}

fn Flow.new(flights: [Flight]) -> Flow {
  var movable = List.filled(flights.size, List.filled(flights.size, 0))
  for index, flight in flights {
    for later in index + 1..flights.size {
      if later == index + 1 { movable[index][later] = flight.room - flight.miles }
      if flights[later].from == flight.from { movable[index][later] = plenty }
    }
  }

  Flow { lacking: flights.map(flight => flight.miles), movable }
}

// The fuel that a flight carries for later ones.
fn Flow.carried_beyond(self, flight: Size) -> Int {
  if flight + 1 < @movable.size { @movable[flight + 1][flight] } else { 0 }
}

// Takes as much from a source as the route can use.
fn Flow.draw_on(edit self, edit source: Source) {
  loop {
    var visited = Set<Int>()
    sent = @send(source.flight, source.pounds, edit visited)
    if sent == 0 { return }
    source.pounds -= sent
  }
}

// Leaves up to `pounds` for good before a flight, and returns how much. It counts as waiting in
// cans until the `last` takeoff from that strip, so it can still be put off to make way for another
// stock.
fn Flow.leave(edit self, flight: Size, last: Size, pounds: Int, edit source: Source) -> Int {
  @lacking[flight] = pounds
  @draw_on(edit source)
  left = pounds - replace(edit @lacking[flight], 0)
  if flight < last { @movable[last][flight] += left }
  left
}

// A depth-first search for flights that lack fuel. It tries the next flight first, so that fuel is
// only left in cans if it can't be carried.
fn Flow.send(edit self, from: Size, most: Int, edit visited: Set<Int>) -> Int {
  visited.add(from)
  var sent = min(most, @lacking[from])
  @lacking[from] -= sent
  count = @lacking.size
  for ahead in 1..count {
    to = (from + ahead) % count
    offered = min(most - sent, @movable[from][to])
    if offered == 0 or visited.has(to) { continue }

    taken = @send(to, offered, edit visited)
    @movable[from][to] -= taken
    @movable[to][from] += taken
    sent += taken
  }

  sent
}

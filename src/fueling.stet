// Works out how much fuel each flight takes off with, once a route's stops are chosen.
//
// Fuel gets from one takeoff to a later one either aboard the plane, as far as the limits allow, or
// in cans that wait for the plane to come back. That makes it a maximum flow problem. Each source
// gives all that it can before a dearer one is opened, so the route costs as little as it could.
import ./orders { Orders }
import ./routes { Step }
import ./season { Season }
import ./strips { Strip }

pub data Shortage { strip: Strip, pounds: Int }

pub type Fueling =
  | enough(route: List<Step>)
  | short(List<Shortage>)  // The stops would work with this much more in cans.

// `stops` has where the plane is at the end of each day.
pub fn fuel(season: Season, stops: [Strip], orders: Orders = Orders {}) -> Fueling {
  flights = flights_along(season, stops)
  var flow = Flow(flights), sources = sources_along(season, flights, orders)
  for edit source in sources { flow.draw_on(edit source) }
  if flow.lacking.any(pounds => pounds > 0) { return :short(shortages(flights, flow)) }

  var route = List.filled(stops.size, Step.wait)
  var unneeded = pounds_left(sources, :aboard, season.at)
  for index, flight in flights {
    needed = flight.miles + flow.carried_beyond(index)

    // Fuel that the route doesn't need stays aboard, until a strip is too short to lift it. So does
    // what's left of a stash, from the last chance to pick it up.
    if flights[index + 1..].all(later => later.from != flight.from) {
      unneeded += pounds_left(sources, :stash, flight.from)
    }

    unneeded = min(unneeded, flight.room - needed)
    route[flight.days_ahead] = :fly(stops[flight.days_ahead], needed + unneeded)
  }

  :enough(route)
}

fn shortages(flights: [Flight], flow: Flow) -> List<Shortage> {
  var missing = Map<Strip, Int>()
  for index, pounds in flow.lacking {
    if pounds > 0 { missing.get_or_insert(flights[index].from, 0) += pounds }
  }

  missing.map((strip, pounds) => Shortage { strip, pounds }).sorted_by(gap => Int(gap.strip))
}

// `room` is the most fuel that can take off beside the freight.
data Flight { days_ahead: Size, from: Strip, miles: Int, room: Int } where miles <= room

fn flights_along(season: Season, stops: [Strip]) -> List<Flight> {
  var from = season.at, loads = season.loads, flights = List<Flight>()
  for days_ahead, to in stops {
    if to == from { continue }
    miles = from.miles_to(to) else panic("a route keeps to the lanes")
    room = from.limit - loads.sum(load => load.weight)
    flights.push(Flight { days_ahead, from, miles, room })
    loads.retain(load => load.to != to)
    from = to
  }

  flights
}

// Where fuel comes from, in the order that it's used. Cans in a town are already paid for, and the
// pilot's cans in the bush are hard-won.
type Origin = aboard | stash | town_cans | pump | bush_cans

// Fuel that's at hand when a flight takes off from `strip`. `pounds` is what hasn't been used.
data Source { origin: Origin, strip: Strip, flight: Size, pounds: Int }

// In the order that they're used, with the pumps from the cheapest up.
fn sources_along(season: Season, flights: [Flight], orders: Orders) -> List<Source> {
  var sources = List<Source>()
  for index, flight in flights {
    strip = flight.from
    here = Source { origin: :aboard, strip, flight: index, pounds: season.fuel.aboard }
    if index == 0 { sources.push(here) }
    if strip.has_pump() {
      sources.push(Source { ..here, origin: :pump, pounds: all_burned(flights) })
    }

    if flights[..index].any(earlier => earlier.from == strip) { continue }

    stash = orders.stash_at(strip)
    origin: Origin = if strip.has_pump() { :town_cans } else { :bush_cans }
    sources.push(Source { ..here, origin: :stash, pounds: stash })
    sources.push(Source { ..here, origin, pounds: season.fuel.stored_at(strip) - stash })
  }

  sources.retain(source => source.pounds > 0)
  sources.sort_by(source => (Int(source.origin), source.price()))
  sources
}

fn Source.price(self) -> Int {
  if @origin is :pump { @strip.pump_price else panic("it has a pump") } else { 0 }
}

fn pounds_left(sources: [Source], origin: Origin, strip: Strip) -> Int {
  sources
    .filter(source => source.origin == origin and source.strip == strip)
    .sum(source => source.pounds)
}

fn all_burned(flights: [Flight]) -> Int { flights.sum(flight => flight.miles) }

type Flow {
  // How much of what each flight burns has no source yet.
  lacking: List<Int>,
  // `movable[a][b]` is how much more fuel could be passed from takeoff a to takeoff b. Passing fuel
  // backward undoes passing it forward.
  movable: List<List<Int>>,
}

fn Flow.new(flights: [Flight]) -> Flow {
  var movable = List.filled(flights.size, List.filled(flights.size, 0))
  for index, flight in flights {
    for later in index + 1..flights.size {
      if later == index + 1 { movable[index][later] = flight.room - flight.miles }
      if flights[later].from == flight.from { movable[index][later] = all_burned(flights) }
    }
  }

  Flow { lacking: flights.map(flight => flight.miles), movable }
}

// The fuel that a flight carries for later ones.
fn Flow.carried_beyond(self, flight: Size) -> Int {
  if flight + 1 < @movable.size { @movable[flight + 1][flight] } else { 0 }
}

// Takes as much from a source as the route can use.
fn Flow.draw_on(edit self, edit source: Source) {
  loop {
    var visited = Set<Int>()
    sent = @send(source.flight, source.pounds, edit visited)
    if sent == 0 { return }
    source.pounds -= sent
  }
}

// A depth-first search for flights that lack fuel. It tries the next flight first, so that fuel is
// only left in cans if it can't be carried.
fn Flow.send(edit self, from: Size, most: Int, edit visited: Set<Int>) -> Int {
  visited.add(from)
  var sent = min(most, @lacking[from])
  @lacking[from] -= sent
  count = @lacking.size
  for ahead in 1..count {
    to = (from + ahead) % count
    offered = min(most - sent, @movable[from][to])
    if offered == 0 or visited.has(to) { continue }

    taken = @send(to, offered, edit visited)
    @movable[from][to] -= taken
    @movable[to][from] += taken
    sent += taken
  }

  sent
}

// Works out how much fuel each flight takes off with, once a route's stops are chosen.
//
// Fuel gets from one takeoff to a later one either aboard the plane, as far as the limits allow, or
// in cans that wait for the plane to come back. That makes it a maximum flow problem. Each source
// gives all that it can before a dearer one is opened, so the route costs as little as it could.
import ./routes { Step }
import ./season { Season }
import ./strips { Strip }

pub data Shortage { strip: Strip, pounds: Int }

pub type Fueling =
  | enough(route: List<Step>)
  | short(List<Shortage>)  // The stops would work with this much more in cans.

// `stops` has where the plane is at the end of each day.
pub fn fuel(season: Season, stops: [Strip]) -> Fueling {
  flights = flights_along(season, stops)
  var flow = Flow(flights)
  var unneeded: Int = season.fuel.aboard
  if not flights.is_empty() { unneeded -= flow.supply(0, unneeded) }
  for source in sources(season, flights) { _ = flow.supply(source.flight, source.pounds) }
  if flow.lacking.any(pounds => pounds > 0) { return :short(shortages(flights, flow)) }

  var route = List.filled(stops.size, Step.wait)
  for index, flight in flights {
    needed = flight.miles + flow.carried_beyond(index)

    // Fuel that the route doesn't need stays aboard, until a strip is too short to lift it.
    unneeded = min(unneeded, flight.room - needed)
    route[flight.days_ahead] = :fly(stops[flight.days_ahead], needed + unneeded)
  }

  :enough(route)
}

fn shortages(flights: [Flight], flow: Flow) -> List<Shortage> {
  var missing = Map<Strip, Int>()
  for index, pounds in flow.lacking {
    if pounds > 0 { missing.get_or_insert(flights[index].from, 0) += pounds }
  }

  missing.map((strip, pounds) => Shortage { strip, pounds }).sorted_by(gap => Int(gap.strip))
}

// `room` is the most fuel that can take off beside the freight.
data Flight { days_ahead: Size, from: Strip, miles: Int, room: Int } where miles <= room

fn flights_along(season: Season, stops: [Strip]) -> List<Flight> {
  var from = season.at, loads = season.loads, flights = List<Flight>()
  for days_ahead, to in stops {
    if to == from { continue }
    miles = from.miles_to(to) else panic("a route keeps to the lanes")
    room = from.limit - loads.sum(load => load.weight)
    flights.push(Flight { days_ahead, from, miles, room })
    loads.retain(load => load.to != to)
    from = to
  }

  flights
}

// Fuel that's at hand when a flight takes off.
data Source { flight: Size, pounds: Int }

// In the order that they're used: cans in a town, which are already paid for, then the pumps from
// the cheapest up, and last the pilot's hard-won cans in the bush.
fn sources(season: Season, flights: [Flight]) -> List<Source> {
  var in_town = List<Source>(), pumps = List<Source>(), in_bush = List<Source>()
  for index, flight in flights {
    if flights[..index].all(earlier => earlier.from != flight.from) {
      cans = Source { flight: index, pounds: season.fuel.stored_at(flight.from) }
      if flight.from.has_pump() { in_town.push(cans) } else { in_bush.push(cans) }
    }

    if flight.from.has_pump() {
      pumps.push(Source { flight: index, pounds: all_burned(flights) })
    }
  }

  pumps.sort_by(pump => flights[pump.flight].from.pump_price else panic("it has a pump"))
  in_town + pumps + in_bush
}

fn all_burned(flights: [Flight]) -> Int { flights.sum(flight => flight.miles) }

type Flow {
  // How much of what each flight burns has no source yet.
  lacking: List<Int>,
  // `movable[a][b]` is how much more fuel could be passed from takeoff a to takeoff b. Passing fuel
  // backward undoes passing it forward.
  movable: List<List<Int>>,
}

fn Flow.new(flights: [Flight]) -> Flow {
  var movable = List.filled(flights.size, List.filled(flights.size, 0))
  for index, flight in flights {
    for later in index + 1..flights.size {
      if later == index + 1 { movable[index][later] = flight.room - flight.miles }
      if flights[later].from == flight.from { movable[index][later] = all_burned(flights) }
    }
  }

  Flow { lacking: flights.map(flight => flight.miles), movable }
}

// The fuel that a flight carries for later ones.
fn Flow.carried_beyond(self, flight: Size) -> Int {
  if flight + 1 < @movable.size { @movable[flight + 1][flight] } else { 0 }
}

// Offers `pounds` at a flight's takeoff, and returns how much of it the route can use.
fn Flow.supply(edit self, flight: Size, pounds: Int) -> Int {
  var used = 0
  loop {
    var visited = Set<Int>()
    sent = @send(flight, pounds - used, edit visited)
    if sent == 0 { return used }
    used += sent
  }
}

// A depth-first search for flights that lack fuel. It tries the next flight first, so that fuel is
// only left in cans if it can't be carried.
fn Flow.send(edit self, from: Size, most: Int, edit visited: Set<Int>) -> Int {
  visited.add(from)
  var sent = min(most, @lacking[from])
  @lacking[from] -= sent
  count = @lacking.size
  for ahead in 1..count {
    to = (from + ahead) % count
    offered = min(most - sent, @movable[from][to])
    if offered == 0 or visited.has(to) { continue }

    taken = @send(to, offered, edit visited)
    @movable[from][to] -= taken
    @movable[to][from] += taken
    sent += taken
  }

  sent
}

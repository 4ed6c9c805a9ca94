// Works out how much fuel each flight takes off with, once a route's stops are chosen.
//
// Fuel gets from one takeoff to a later one either aboard the plane, as far as the limits allow, or
// in cans that wait for the plane to come back. That makes it a maximum flow problem. Each source
// gives all that it can before a dearer one is opened, so the route costs as little as it could.
// Stocks are then added to the same flow, one at a time, as if each were more fuel to burn.
import ./orders { Orders }
import ./routes { Step }
import ./season { Season }
import ./stashes { Stashes }
import ./strips { Pounds, Strip, bush, strip_count }

pub data Shortage { strip: Strip, pounds: Int }

pub type Fueling =
  | enough(route: List<Step>)
  | short(List<Shortage>)  // The stops would work with this much more in cans.

// `stops` has where the plane is at the end of each day. Of the cans in the bush, the flights use
// those in `allotted` first, which is in the order of `Strip.all`.
pub fn fuel(
  season: Season,
  stops: [Strip],
  orders: Orders = Orders {},
  stashes: Stashes = Stashes {},
  allotted: [Pounds; strip_count] = [0; strip_count],
) -> Fueling {
  flights = flights_along(season, stops) else panic("each flight has a lane, and room for its fuel")
  var flow = Flow(flights), sources = sources_along(season, flights, stashes, allotted)

  // These three settle what the route spends, and what cans it leaves in the end.
  gaps = fuel_flights(flights, edit flow, edit sources)
  if not gaps.is_empty() { return :short(gaps) }
  laid = lay_stocks(orders, flights, edit flow, edit sources)
  carry_unneeded(season.at, flights, sources, edit flow)

  // Only a stock's fuel has to stay aboard as long as it can. The flow can't tell it from fuel that
  // the route leaves for its own use, so `keep_aboard` would change the steps of a route that lays
  // nothing, too.
  reserves = if laid > 0 {
    keep_aboard(season.fuel.aboard, flights, edit flow)
  } else {
    List.filled_by(flights.size, index => flow.carried_beyond(index))
  }

  :enough(steps_for(stops, flights, reserves))
}

// Finds the fuel that the flights burn, and returns where there's too little.
fn fuel_flights(flights: [Flight], edit flow: Flow, edit sources: List<Source>) -> List<Shortage> {
  var lacking = List.filled(flow.size(), 0)
  for index, flight in flights { lacking[index] = flight.miles }
  for edit source in sources {
    source.pounds -= flow.supply(source.flight, source.pounds, edit lacking)
  }

  var missing = Map<Strip, Int>()
  for index, pounds in lacking {
    if pounds > 0 { missing.get_or_insert(flights[index].from, 0) += pounds }
  }

  missing.map((strip, pounds) => Shortage { strip, pounds }).sorted_by(gap => Int(gap.strip))
}

// Tops up the stocks from the north down, and returns how much that adds to them.
fn lay_stocks(
  orders: Orders,
  flights: [Flight],
  edit flow: Flow,
  edit sources: List<Source>,
) -> Int {
  var laid = 0
  for strip in bush {
    left = pounds_left(sources, :allotted_cans, strip) + pounds_left(sources, :bush_cans, strip)
    wanted = orders.stock_at(strip) - left
    if wanted > 0 { laid += lay(strip, wanted, flights, edit flow, edit sources) }
  }

  laid
}

// Gets as much of `pounds` to `strip` as there's still lift for, and returns how much.
//
// This settles how much is left, and not when. It tries the first visit first, which leaves the
// later flights' lift for `carry_unneeded`. Then `keep_aboard` puts off leaving it until the last
// takeoff from the strip, as far as there's lift to spare.
fn lay(
  strip: Strip,
  pounds: Int,
  flights: [Flight],
  edit flow: Flow,
  edit sources: List<Source>,
) -> Int {
  last = flights.find_last_where(flight => flight.from == strip) else return 0
  var laid = 0
  for edit source in sources {
    if source.origin is :allotted_cans | :bush_cans { continue }
    for index, flight in flights {
      if flight.from == strip { laid += flow.leave(index, last, pounds - laid, edit source) }
    }
  }

  laid
}

// Fuel that the route doesn't need stays aboard, until a strip is too short to lift it. So does
// what's left of a stash, from the last chance to pick it up.
fn carry_unneeded(start: Strip, flights: [Flight], sources: [Source], edit flow: Flow) {
  var unneeded = pounds_left(sources, :aboard, start)
  for index, flight in flights {
    if flights[index + 1..].all(later => later.from != flight.from) {
      unneeded += pounds_left(sources, :stash, flight.from)
    }

    unneeded = min(unneeded, flow.spare_lift(index))
    flow.pass(index, index + 1, unneeded)
  }
}

// Has each flight in turn carry on what it would have left in cans, and returns the fuel that each
// lands with. This uses up the flow.
fn keep_aboard(at_start: Pounds, flights: [Flight], edit flow: Flow) -> List<Int> {
  var reserves = List<Int>(), aboard: Int = at_start
  for index, flight in flights {
    carried = flow.carried_beyond(index)
    unloaded = max(aboard - flight.miles - carried, 0)
    aboard = carried + flow.carry_on(index, unloaded)
    reserves.push(aboard)
  }

  reserves
}

// `reserves` has the fuel that each flight lands with.
fn steps_for(stops: [Strip], flights: [Flight], reserves: [Int]) -> List<Step> {
  var route = List.filled(stops.size, Step.wait)
  for index, flight in flights {
    route[flight.days_ahead] = :fly(stops[flight.days_ahead], flight.miles + reserves[index])
  }

  route
}

// Whether each flight follows a lane, and has room for the fuel that it burns. `fuel` is only for
// the stops of such a route.
pub fn has_room(season: Season, route: [Step]) -> Bool {
  flights = flights_along(season, routes.stops(season.at, route)) else return false

  // If the pilot has flown off the route, it may have a flight to where the plane already is. Its
  // stops show that as a wait.
  flights.size == route.count(step => step is :fly(_, _))
}

// `room` is the most fuel that can take off beside the freight.
data Flight { days_ahead: Size, from: Strip, miles: Int, room: Int } where miles <= room

// Returns none if a flight has no lane, or no room for the fuel that it burns.
fn flights_along(season: Season, stops: [Strip]) -> List<Flight>? {
  var from = season.at, loads = season.loads, flights = List<Flight>()
  for days_ahead, to in stops {
    if to == from { continue }
    miles = try from.miles_to(to)
    room = from.limit - loads.sum(load => load.weight)
    if miles > room { return none }
    flights.push(Flight { days_ahead, from, miles, room })
    loads.retain(load => load.to != to)
    from = to
  }

  flights
}

// Where fuel comes from, in the order that it's used. Cans in a town are already paid for, and the
// pilot's cans in the bush are hard-won.
type Origin = aboard | stash | town_cans | pump | allotted_cans | bush_cans

// Fuel that's at hand when a flight takes off from `strip`. `pounds` is what hasn't been used.
data Source { origin: Origin, strip: Strip, flight: Size, pounds: Int }

// In the order that they're used, with the pumps from the cheapest up.
fn sources_along(
  season: Season,
  flights: [Flight],
  stashes: Stashes,
  allotted: [Pounds; strip_count],
) -> List<Source> {
  var sources = List<Source>()
  for index, flight in flights {
    strip = flight.from
    here = Source { origin: :aboard, strip, flight: index, pounds: season.fuel.aboard }
    if index == 0 { sources.push(here) }
    if strip.has_pump() {
      sources.push(Source { ..here, origin: :pump, pounds: plenty })
    }

    if flights[..index].any(earlier => earlier.from == strip) { continue }

    stash = stashes.at(strip)
    cans = season.fuel.stored_at(strip) - stash
    sources.push(Source { ..here, origin: :stash, pounds: stash })
    if strip.has_pump() {
      sources.push(Source { ..here, origin: :town_cans, pounds: cans })
    } else {
      first = max(allotted[Int(strip)] - stash, 0)
      sources.push(Source { ..here, origin: :allotted_cans, pounds: first })
      sources.push(Source { ..here, origin: :bush_cans, pounds: cans - first })
    }
  }

  sources.retain(source => source.pounds > 0)
  sources.sort_by(source => (Int(source.origin), source.price()))
  sources
}

fn Source.price(self) -> Int {
  if @origin is :pump { @strip.pump_price else panic("it has a pump") } else { 0 }
}

fn pounds_left(sources: [Source], origin: Origin, strip: Strip) -> Int {
  sources
    .filter(source => source.origin == origin and source.strip == strip)
    .sum(source => source.pounds)
}

// A pump never runs dry, and a strip holds any number of cans. No route could use this much.
const plenty = 1_000_000

// This has a place for each takeoff, and then one for the route's end.
type Flow {
  // `movable[a][b]` is how much more fuel could be passed from takeoff a to takeoff b. Passing fuel
  // backward undoes passing it forward.
  movable: List<List<Int>>,
}

fn Flow.new(flights: [Flight]) -> Flow {
  var movable = List.filled(flights.size + 1, List.filled(flights.size + 1, 0))
  for index, flight in flights {
    movable[index][index + 1] = flight.room - flight.miles
    for later in index + 1..flights.size {
      if flights[later].from == flight.from { movable[index][later] = plenty }
    }
  }

  Flow { movable }
}

fn Flow.size(self) -> Size { @movable.size }

// The fuel that a flight lands with.
fn Flow.carried_beyond(self, flight: Size) -> Int { @movable[flight + 1][flight] }

fn Flow.spare_lift(self, flight: Size) -> Int { @movable[flight][flight + 1] }

fn Flow.pass(edit self, from: Size, to: Size, pounds: Int) {
  @movable[from][to] -= pounds
  @movable[to][from] += pounds
}

// Has a flight carry on up to `pounds` that it would have left, and returns how much. It only takes
// what later flights can bring back, so each strip ends with the same cans. The flight is taken out
// of the flow, so that neither this nor a later call can undo what it carries.
fn Flow.carry_on(edit self, flight: Size, pounds: Int) -> Int {
  most = min(pounds, @spare_lift(flight))
  @movable[flight][flight + 1] = 0
  @movable[flight + 1][flight] = 0
  @deliver(flight + 1, flight, most)
}

// Leaves up to `pounds` for good before a flight, and returns how much. It counts as waiting in
// cans until the `last` takeoff from that strip, so it can still be put off.
fn Flow.leave(edit self, flight: Size, last: Size, pounds: Int, edit source: Source) -> Int {
  left = @deliver(source.flight, flight, min(pounds, source.pounds))
  source.pounds -= left
  if flight < last { @movable[last][flight] += left }
  left
}

// Gets up to `pounds` from one takeoff to another, by any ways there are, and returns how much.
fn Flow.deliver(edit self, from: Size, to: Size, pounds: Int) -> Int {
  var lacking = List.filled(@size(), 0)
  lacking[to] = pounds
  @supply(from, pounds, edit lacking)
}

// Offers `pounds` at one takeoff, toward what each takeoff is `lacking`. Returns how much is used.
fn Flow.supply(edit self, from: Size, pounds: Int, edit lacking: [Int]) -> Int {
  var used = 0
  loop {
    var visited = Set<Int>()
    sent = @send(from, pounds - used, edit lacking, edit visited)
    if sent == 0 { return used }
    used += sent
  }
}

// A depth-first search for takeoffs that lack fuel. It tries the next flight first, so that fuel is
// only left in cans if it can't be carried.
fn Flow.send(edit self, from: Size, most: Int, edit lacking: [Int], edit visited: Set<Int>) -> Int {
  visited.add(from)
  var sent = min(most, lacking[from])
  lacking[from] -= sent
  count = @size()
  for ahead in 1..count {
    to = (from + ahead) % count
    offered = min(most - sent, @movable[from][to])
    if offered == 0 or visited.has(to) { continue }

    taken = @send(to, offered, edit lacking, edit visited)
    @pass(from, to, taken)
    sent += taken
  }

  sent
}

// Works out how much fuel each flight takes off with, once a route's stops are chosen.
//
// Fuel gets from one takeoff to a later one either aboard the plane, as far as the limits allow, or
// in cans that wait for the plane to come back. That makes it a maximum flow problem. Each source
// gives all that it can before a dearer one is opened, so the route costs as little as it could.
// Stocks are then added to the same flow, one at a time, as if each were more fuel to burn. That
// settles what the route spends and leaves. Last, fuel that would wait in cans is kept aboard
// instead.
import ./orders { Orders }
import ./routes { Step }
import ./season { Season }
import ./stashes { Stashes }
import ./strips { Pounds, Strip, bush, strip_count }

pub data Shortage { strip: Strip, pounds: Int }

pub type Fueling =
  | enough(route: List<Step>)
  | short(List<Shortage>)  // The stops would work with this much more in cans.

// `stops` has where the plane is at the end of each day. Of the cans in the bush, the flights use
// those in `allotted` first, which is in the order of `Strip.all`.
pub fn fuel(
  season: Season,
  stops: [Strip],
  orders: Orders = Orders {},
  stashes: Stashes = Stashes {},
  allotted: [Pounds; strip_count] = [0; strip_count],
) -> Fueling {
  flights = flights_along(season, stops) else panic("each flight has a lane, and room for its fuel")
  var flow = Flow(flights), sources = sources_along(season, flights, stashes, allotted)
  for edit source in sources { flow.draw_on(edit source) }
  if flow.lacking.any(pounds => pounds > 0) { return :short(shortages(flights, flow)) }

  var laid = 0
  for strip in bush {
    left = pounds_left(sources, :allotted_cans, strip) + pounds_left(sources, :bush_cans, strip)
    wanted = orders.stock_at(strip) - left
    if wanted > 0 { laid += lay(strip, wanted, flights, edit flow, edit sources) }
  }

  // Fuel that the route doesn't need stays aboard, until a strip is too short to lift it. So does
  // what's left of a stash, from the last chance to pick it up.
  var unneeded = pounds_left(sources, :aboard, season.at)
  for index, flight in flights {
    if flights[index + 1..].all(later => later.from != flight.from) {
      unneeded += pounds_left(sources, :stash, flight.from)
    }

    unneeded = min(unneeded, flow.spare_lift(index))
    flow.pass(index, index + 1, unneeded)
  }

  var route = List.filled(stops.size, Step.wait), aboard: Int = season.fuel.aboard
  for index, flight in flights {
    var carried = flow.carried_beyond(index)
    left = aboard - flight.miles - carried
    if laid > 0 { carried += flow.carry_on(index, max(left, 0)) }
    route[flight.days_ahead] = :fly(stops[flight.days_ahead], flight.miles + carried)
    aboard = carried
  }

  :enough(route)
}

// Gets as much of `pounds` to `strip` as there's still lift for, and returns how much. It tries the
// first visit first, so that this fuel doesn't take the place of any that's only along for the
// ride.
fn lay(
  strip: Strip,
  pounds: Int,
  flights: [Flight],
  edit flow: Flow,
  edit sources: List<Source>,
) -> Int {
  last = flights.find_last_where(flight => flight.from == strip) else return 0
  var laid = 0
  for edit source in sources {
    if source.origin is :allotted_cans | :bush_cans { continue }
    for index, flight in flights {
      if flight.from == strip { laid += flow.leave(index, last, pounds - laid, edit source) }
    }
  }

  laid
}

fn shortages(flights: [Flight], flow: Flow) -> List<Shortage> {
  var missing = Map<Strip, Int>()
  for index, pounds in flow.lacking {
    if pounds > 0 { missing.get_or_insert(flights[index].from, 0) += pounds }
  }

  missing.map((strip, pounds) => Shortage { strip, pounds }).sorted_by(gap => Int(gap.strip))
}

// Whether each flight follows a lane, and has room for the fuel that it burns. `fuel` is only for
// the stops of such a route.
pub fn has_room(season: Season, route: [Step]) -> Bool {
  flights = flights_along(season, routes.stops(season.at, route)) else return false

  // If the pilot has flown off the route, it may have a flight to where the plane already is. Its
  // stops show that as a wait.
  flights.size == route.count(step => step is :fly(_, _))
}

// `room` is the most fuel that can take off beside the freight.
data Flight { days_ahead: Size, from: Strip, miles: Int, room: Int } where miles <= room

// Returns none if a flight has no lane, or no room for the fuel that it burns.
fn flights_along(season: Season, stops: [Strip]) -> List<Flight>? {
  var from = season.at, loads = season.loads, flights = List<Flight>()
  for days_ahead, to in stops {
    if to == from { continue }
    miles = try from.miles_to(to)
    room = from.limit - loads.sum(load => load.weight)
    if miles > room { return none }
    flights.push(Flight { days_ahead, from, miles, room })
    loads.retain(load => load.to != to)
    from = to
  }

  flights
}

// Where fuel comes from, in the order that it's used. Cans in a town are already paid for, and the
// pilot's cans in the bush are hard-won.
type Origin = aboard | stash | town_cans | pump | allotted_cans | bush_cans

// Fuel that's at hand when a flight takes off from `strip`. `pounds` is what hasn't been used.
data Source { origin: Origin, strip: Strip, flight: Size, pounds: Int }

// In the order that they're used, with the pumps from the cheapest up.
fn sources_along(
  season: Season,
  flights: [Flight],
  stashes: Stashes,
  allotted: [Pounds; strip_count],
) -> List<Source> {
  var sources = List<Source>()
  for index, flight in flights {
    strip = flight.from
    here = Source { origin: :aboard, strip, flight: index, pounds: season.fuel.aboard }
    if index == 0 { sources.push(here) }
    if strip.has_pump() {
      sources.push(Source { ..here, origin: :pump, pounds: plenty })
    }

    if flights[..index].any(earlier => earlier.from == strip) { continue }

    stash = stashes.at(strip)
    cans = season.fuel.stored_at(strip) - stash
    sources.push(Source { ..here, origin: :stash, pounds: stash })
    if strip.has_pump() {
      sources.push(Source { ..here, origin: :town_cans, pounds: cans })
    } else {
      first = max(allotted[Int(strip)] - stash, 0)
      sources.push(Source { ..here, origin: :allotted_cans, pounds: first })
      sources.push(Source { ..here, origin: :bush_cans, pounds: cans - first })
    }
  }

  sources.retain(source => source.pounds > 0)
  sources.sort_by(source => (Int(source.origin), source.price()))
  sources
}

fn Source.price(self) -> Int {
  if @origin is :pump { @strip.pump_price else panic("it has a pump") } else { 0 }
}

fn pounds_left(sources: [Source], origin: Origin, strip: Strip) -> Int {
  sources
    .filter(source => source.origin == origin and source.strip == strip)
    .sum(source => source.pounds)
}

// A pump never runs dry, and a strip holds any number of cans. No route could use this much.
const plenty = 1_000_000

// Both lists have a place for each takeoff, and then one for the route's end.
type Flow {
  // How much of what each flight burns, or leaves behind as stock, has no source yet.
  lacking: List<Int>,
  // `movable[a][b]` is how much more fuel could be passed from takeoff a to takeoff b. Passing fuel
  // backward undoes passing it forward.
  movable: List<List<Int>>,
}

fn Flow.new(flights: [Flight]) -> Flow {
  var movable = List.filled(flights.size + 1, List.filled(flights.size + 1, 0))
  for index, flight in flights {
    movable[index][index + 1] = flight.room - flight.miles
    for later in index + 1..flights.size {
      if flights[later].from == flight.from { movable[index][later] = plenty }
    }
  }

  Flow { lacking: flights.map(flight => flight.miles) + [0], movable }
}

// The fuel that a flight lands with.
fn Flow.carried_beyond(self, flight: Size) -> Int { @movable[flight + 1][flight] }

fn Flow.spare_lift(self, flight: Size) -> Int { @movable[flight][flight + 1] }

fn Flow.pass(edit self, from: Size, to: Size, pounds: Int) {
  @movable[from][to] -= pounds
  @movable[to][from] += pounds
}

// Takes as much from a source as the route can use.
fn Flow.draw_on(edit self, edit source: Source) {
  source.pounds -= @supply(source.flight, source.pounds)
}

// Offers `pounds` at one takeoff, and returns how much is used.
fn Flow.supply(edit self, flight: Size, pounds: Int) -> Int {
  var used = 0
  loop {
    var visited = Set<Int>()
    sent = @send(flight, pounds - used, edit visited)
    if sent == 0 { return used }
    used += sent
  }
}

// Has a flight carry on up to `pounds` that it would have left, and returns how much. It only takes
// what later flights can bring back, so each strip ends with the same cans. The flight is then
// taken out of the flow, so that a later one can't undo this.
fn Flow.carry_on(edit self, flight: Size, pounds: Int) -> Int {
  @lacking[flight] = min(pounds, @spare_lift(flight))
  @movable[flight][flight + 1] = 0
  @movable[flight + 1][flight] = 0
  carried = @supply(flight + 1, @lacking[flight])
  @lacking[flight] = 0
  carried
}

// Leaves up to `pounds` for good before a flight, and returns how much. It counts as waiting in
// cans until the `last` takeoff from that strip, so it can still be put off.
fn Flow.leave(edit self, flight: Size, last: Size, pounds: Int, edit source: Source) -> Int {
  @lacking[flight] = pounds
  @draw_on(edit source)
  left = pounds - replace(edit @lacking[flight], 0)
  if flight < last { @movable[last][flight] += left }
  left
}

// A depth-first search for flights that lack fuel. It tries the next flight first, so that fuel is
// only left in cans if it can't be carried.
fn Flow.send(edit self, from: Size, most: Int, edit visited: Set<Int>) -> Int {
  visited.add(from)
  var sent = min(most, @lacking[from])
  @lacking[from] -= sent
  count = @lacking.size
  for ahead in 1..count {
    to = (from + ahead) % count
    offered = min(most - sent, @movable[from][to])
    if offered == 0 or visited.has(to) { continue }

    taken = @send(to, offered, edit visited)
    @pass(from, to, taken)
    sent += taken
  }

  sent
}

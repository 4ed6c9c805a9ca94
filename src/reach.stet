// What it means for a route to work, for claims to use. It's worked out on paper, from the map and
// the weather. It mustn't call the season's rules or the check in routes.stet, or a slip in those
// would change what they're held to.
import ./loads { Load }
import ./routes { Aim, Step }
import ./season { Season }
import ./strips { Strip, strip_count }
import ./weather { Sky, Weather }

// How things stand at the start of a day. `cans` is in the order of `Strip.all`.
pub spec data Morning {
  weather: Weather,
  day: Int,
  at: Strip,
  aboard: Int,
  cans: [Int],
  loads: [Load],
} where cans.size == strip_count

pub spec fn morning(season: Season) -> Morning {
  Morning {
    weather: season.weather,
    day: season.day,
    at: season.at,
    aboard: season.fuel.aboard,
    cans: season.fuel.cans,
    loads: season.loads,
  }
}

// **What "reachable" means.** A pilot who accepts the offer and follows the route delivers it and
// every other load, misses no deadline that hasn't already passed, and gets to a pump.
pub spec fn can_deliver(season: Season, offer: Load, route: [Step]) -> Bool {
  works(Morning { ..morning(season), loads: season.loads + [offer] }, route, :keep_promises)
}

pub spec fn works(start: Morning, route: [Step], aim: Aim) -> Bool {
  route.size <= 12
    and gets_to_pump(start, route)
    and every load in start.loads { serves(route, start.day, load, aim) }
}

// Whether a route that starts `today` does what `aim` asks for one load.
pub spec fn serves(route: [Step], today: Int, load: Load, aim: Aim) -> Bool {
  if aim is :salvage { return true }
  days = days_to(route, load.to) else return false
  load.due < today or today + days <= load.due
}

// How many days go by before the flight that first lands at `strip`.
pub spec fn days_to(route: [Step], strip: Strip) -> Int? {
  route.find_where(step => step is :fly(to, _) and to == strip)
}

pub spec fn gets_to_pump(now: Morning, route: [Step]) -> Bool {
  step = route.first() else return now.at.pump_price is not none
  can_take(now, step) and gets_to_pump(next_morning(now, step), route[1..])
}

pub spec fn can_take(now: Morning, step: Step) -> Bool {
  :fly(to, fuel) = step else return sky_over(now, now.at) is not :winter
  miles = now.at.miles_to(to) else return false

  fuel_exists = now.at.pump_price is not none or fuel <= now.aboard + cans_here(now)
  fuel_exists
    and miles <= fuel
    and fuel + now.loads.sum(load => load.weight) <= now.at.limit
    and sky_over(now, now.at) is :clear
    and sky_over(now, to) is :clear
}

pub spec fn next_morning(now: Morning, step: Step) -> Morning {
  :fly(to, fuel) = step else return Morning { ..now, day: now.day + 1 }
  Morning {
    ..now,
    day: now.day + 1,
    at: to,
    aboard: fuel - (now.at.miles_to(to) else 0),
    cans: now.cans.with_item_at(Int(now.at), max(cans_here(now) + now.aboard - fuel, 0)),
    loads: now.loads.filter(load => load.to != to),
  }
}

// What the route pays at the pumps.
pub spec fn fuel_bill(now: Morning, route: [Step]) -> Int {
  step = route.first() else return 0
  step_bill(now, step) + fuel_bill(next_morning(now, step), route[1..])
}

pub spec fn step_bill(now: Morning, step: Step) -> Int {
  :fly(_, fuel) = step else return 0
  price = now.at.pump_price else return 0
  price * max(fuel - now.aboard - cans_here(now), 0)
}

// The cans at each strip when the route ends.
pub spec fn cans_left(now: Morning, route: [Step]) -> [Int] {
  step = route.first() else return now.cans
  cans_left(next_morning(now, step), route[1..])
}

// Whether two routes wait on the same days, and fly to the same strips on the others.
pub spec fn same_stops(route: [Step], other: [Step]) -> Bool {
  route.size == other.size
    and every day in 0..route.size { route[day].destination() == other[day].destination() }
}

spec fn cans_here(now: Morning) -> Int { now.cans[Int(now.at)] }

spec fn sky_over(now: Morning, strip: Strip) -> Sky {
  skies = now.weather.days.get(now.day - 1) else return :winter
  skies[Int(strip)]
}

// What a route is, and the check that one really works. The check flies it on a copy of the season,
// so it answers to the same rules as the pilot does.
part proofs/routes

import ./loads { Load }
import ./reach { can_take, cans_left, days_to, fuel_bill, gets_to_pump, morning, next_morning }
import ./season { Season }
import ./strips { Lane, Pounds, Strip, strip_count }
import ./weather { forecast_days }

// One day of a route. `fuel` is how much to take off with.
pub type Step = wait | fly(to: Strip, fuel: Pounds)

pub fn Step.destination(self) -> Strip? {
  if self is :fly(to, _) { to } else { none }
}

// What a route has to do on its way to a pump.
pub type Aim =
  | keep_promises  // Deliver every load, on time unless it's already overdue.
  | salvage        // Do what it can. Loads may land late, or be left out.

pub fn follow(edit season: Season, step: Step) {
  // Away from a pump, a route has only the fuel that's aboard or in the cans there.
  claim (old season.at).has_pump() or season.fuel.bought == old season.fuel.bought

  // A day goes just as it does on paper, except that the season's end empties the hold.
  spec before = morning(old season)
  spec expected = next_morning(before, step)
  claim succeeds == can_take(before, step)
  claim if succeeds {
    identical(
      morning(season),
      if season.is_over() { reach.Morning { ..expected, loads: [] } } else { expected },
    )
  }

  claim if succeeds {
    season.kept == old season.kept + on_time(before.loads, before.day, [step])
  }

  // It costs only its fuel, unless winter catches the plane in the bush.
  claim if succeeds and (season.at.has_pump() or not season.is_over()) {
    season.spent == old season.spent + reach.step_bill(before, step)
  }

  match step {
    :wait => season.wait()
    :fly(to, fuel) => {
      season.set_fuel(fuel)
      season.fly(to)
    }
  }
}

// Returns the season as it would be after the route, or none if a step would be refused.
pub fn rehearse(take season: Season, route: [Step]) -> Season? {
  claim (result is some(after) and after.at.has_pump()) == gets_to_pump(morning(old season), route)
  claim if result is some(after) and after.at.has_pump() {
    after.kept == old season.kept + on_time(old season.loads, old season.day, route)
      and after.spent == old season.spent + fuel_bill(morning(old season), route)
      and after.fuel.cans == cans_left(morning(old season), route)
  }

  spec start = season
  for done, step in route {
    invariant gets_to_pump(morning(season), route[done..]) == gets_to_pump(morning(start), route)
    invariant if gets_to_pump(morning(start), route) {
      season.kept + on_time(season.loads, season.day, route[done..])
          == start.kept + on_time(start.loads, start.day, route)
        and season.spent + fuel_bill(morning(season), route[done..])
          == start.spent + fuel_bill(morning(start), route)
        and cans_left(morning(season), route[done..]) == cans_left(morning(start), route)
    }

    proof on_time_today_or_later(season.loads, season.day, route[done..])
    follow(edit season, step) catch _ { return none }
  }

  season
}

pub fn achieves(season: Season, route: [Step], aim: Aim) -> Bool {
  // **The check passes every route that works, and no other.**
  claim result == reach.works(morning(season), route, aim)

  after = rehearse(season, route) else return false
  if route.size > forecast_days or not after.at.has_pump() { return false }

  delivers_all = season.loads.all(load => delivers(route, load))

  // Counting is enough, since a load that's overdue can't make up for one that's missed.
  proof all_on_time(season.loads, season.day, route)
  match aim {
    :keep_promises => delivers_all
      and after.kept == season.kept + season.loads.count(load => season.day <= load.due)
    :salvage => true
  }
}

// How many of the loads a route that starts `today` delivers by their deadlines.
pub spec fn on_time(loads: [Load], today: Int, route: [Step]) -> Int {
  loads.count(load => days_to(route, load.to) is some(days) and today + days <= load.due)
}

// The season as it will be after the route. This is only for a route that can be flown.
pub fn ending(season: Season, route: [Step]) -> Season {
  rehearse(season, route) else panic("the route can be flown")
}

// How many of the loads aboard land on time. This is only for a route that can be flown.
pub fn promises_kept(season: Season, route: [Step]) -> Int {
  ending(season, route).kept - season.kept
}

// How many days go by before the flight that first lands at `strip`.
pub fn days_until_landing(route: [Step], strip: Strip) -> Int? {
  route.find_where(step => step is :fly(to, _) and to == strip)
}

// Whether the route lands where the load is going, on time or not.
pub fn delivers(route: [Step], load: Load) -> Bool {
  days_until_landing(route, load.to) is not none
}

// Where the plane is at the end of each day.
pub fn stops(from: Strip, route: [Step]) -> List<Strip> {
  var at = from, ends = List<Strip>()
  for step in route {
    at = step.destination() else at
    ends.push(at)
  }

  ends
}

pub fn takes_off_from(start: Strip, route: [Step], strip: Strip) -> Bool {
  way = [start] + route.filter_map(step => step.destination())
  way[..way.size - 1].has(strip)
}

// Whether two routes differ in nothing but their fuel.
pub fn have_same_stops(route: [Step], other: [Step]) -> Bool {
  claim result == reach.same_stops(route, other)

  route.map(step => step.destination()) == other.map(step => step.destination())
}

// How far a route runs down each strip's cans, in the order of `Strip.all`. It counts as far as the
// route can be flown.
pub fn cans_drawn(start: Season, route: [Step]) -> [Pounds; strip_count] {
  var season = copy start, drawn: [Pounds; strip_count] = [0; strip_count]
  for step in route {
    at = season.at
    follow(edit season, step) catch _ { break }
    drawn[Int(at)] = max(drawn[Int(at)], start.fuel.stored_at(at) - season.fuel.stored_at(at))
  }

  drawn
}

// This is only for a route that can be flown.
pub fn lanes_flown(from: Strip, route: [Step]) -> List<Lane> {
  var at = from, flown = List<Lane>()
  for step in route {
    :fly(to, _) = step else continue
    flown.push(at.lane_to(to) else panic("a route keeps to the lanes"))
    at = to
  }

  flown
}

// A route's length, which is also the fuel that it burns.
pub fn miles(from: Strip, route: [Step]) -> Int { lanes_flown(from, route).sum(lane => lane.miles) }

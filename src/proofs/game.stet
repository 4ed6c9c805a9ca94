// Lemmas about how a route that works goes on working.
part of game

proof fn can_be_accepted(season: Season, offer: Load, route: [Step]) {
  require can_deliver(season, offer, route)
  claim not season.is_over()
  claim season.loads.sum(load => load.weight) + offer.weight <= season.at.limit

  loaded = Morning { ..morning(season), loads: season.loads + [offer] }
  freight_can_take_off(loaded, route, offer.to)
}

proof fn freight_can_take_off(now: Morning, route: [Step], to: Strip) {
  require gets_to_pump(now, route), reach.days_to(route, to) is not none
  claim now.loads.sum(load => load.weight) <= now.at.limit

  if route[0] is :wait {
    freight_can_take_off(next_morning(now, :wait), route[1..], to)
  }
}

// After a route's first step, the rest works, and lands the other loads just as it would have.
proof fn rest_does_as_well(now: Morning, route: [Step], aim: Aim) {
  require works(now, route, aim), route.size > 0

  spec next = next_morning(now, route[0])
  claim works(next, route[1..], aim)
  claim routes.on_time(now.loads, now.day, route)
    == routes.on_time(now.loads, now.day, [route[0]])
      + routes.on_time(next.loads, next.day, route[1..])
  claim left_out(next.loads, route[1..]) == left_out(now.loads, route)

  routes.on_time_today_or_later(now.loads, now.day, route)
  same_are_left_out(now.loads, route)
}

// Each load that isn't overdue today either lands on time, or still isn't overdue tomorrow.
proof fn none_is_missed(loads: [Load], today: Int, route: [Step]) {
  require route.size > 0
  require every load in loads { reach.serves(route, today, load, :keep_promises) }

  spec left = if route[0] is :fly(to, _) { loads.filter(load => load.to != to) } else { loads }
  claim loads.size - loads.count(load => load.due < today)
    == routes.on_time(loads, today, [route[0]])
      + left.size
      - left.count(load => load.due < today + 1)

  if loads.size > 0 { none_is_missed(loads[..loads.size - 1], today, route) }
}

proof fn same_are_left_out(loads: [Load], route: [Step]) {
  require route.size > 0

  spec left = if route[0] is :fly(to, _) { loads.filter(load => load.to != to) } else { loads }
  claim left_out(left, route[1..]) == left_out(loads, route)

  if loads.size > 0 { same_are_left_out(loads[..loads.size - 1], route) }
}

// A step says how much fuel to take off with, so it doesn't matter whether that starts in the tanks
// or in the cans. At a pump, it doesn't even matter how much there is.
proof fn moving_fuel_keeps_route(before: Morning, after: Morning, route: [Step]) {
  require identical(after, Morning { ..before, aboard: after.aboard, cans: after.cans })
  require every strip: Strip {
    strip.has_pump() or fuel_at(after, strip) == fuel_at(before, strip)
  }

  claim if gets_to_pump(before, route) { gets_to_pump(after, route) }

  if route.first() is some(step) and reach.can_take(before, step) {
    moving_fuel_keeps_route(next_morning(before, step), next_morning(after, step), route[1..])
  }
}

spec fn fuel_at(now: Morning, strip: Strip) -> Int {
  now.cans[Int(strip)] + if strip == now.at { now.aboard } else { 0 }
}

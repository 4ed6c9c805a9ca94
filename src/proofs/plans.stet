// Lemmas for comparing two routes.
part of plans

proof fn none_beats_keeping_all(season: Season, route: [Step], other: [Step]) {
  claim if works(morning(season), route, :keep_promises) {
    does_as_well(season, route, season, other)
  }
}

// Fuel has no say in when a route lands where.
proof fn same_stops_serve_alike(loads: [Load], today: Int, route: [Step], other: [Step]) {
  require reach.same_stops(route, other)
  claim every strip: Strip { reach.days_to(route, strip) == reach.days_to(other, strip) }
  claim routes.on_time(loads, today, route) == routes.on_time(loads, today, other)
  claim left_out(loads, route) == left_out(loads, other)

  if loads.size > 0 {
    same_stops_serve_alike(loads[..loads.size - 1], today, route, other)
  }
}

// Lemmas that join the check's count of promises to what happens to each load.
part of routes

pub proof fn on_time_today_or_later(loads: [Load], today: Int, route: [Step]) {
  require route.size > 0
  claim on_time(loads, today, route)
    == on_time(loads, today, [route[0]]) + on_time(
      if route[0] is :fly(to, _) { loads.filter(load => load.to != to) } else { loads },
      today + 1,
      route[1..],
    )

  if loads.size > 0 {
    on_time_today_or_later(loads[..loads.size - 1], today, route)
  }
}

pub proof fn all_on_time(loads: [Load], today: Int, route: [Step]) {
  claim on_time(loads, today, route) <= loads.count(load => today <= load.due)
  claim (on_time(loads, today, route) == loads.count(load => today <= load.due))
    == every load in loads {
      load.due < today or reach.serves(route, today, load, :keep_promises)
    }

  if loads.size > 0 { all_on_time(loads[..loads.size - 1], today, route) }
}

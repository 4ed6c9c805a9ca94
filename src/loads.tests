import ./weather { forecast_days }

test "an offer goes somewhere else, pays, and is due in time to fly it" (
  seed: Int,
  from: Strip,
  days_gone: u8,
) {
  var rng = random.new(seed)
  day = 1 + Int(days_gone) % last_day
  for load in offers(from, day, edit rng) {
    expect load.to != from and load.pay > 0
    expect load.cargo.lightest <= load.weight <= load.cargo.heaviest
    expect day + from.flights_to(load.to) - 1 <= load.due <= last_day
    expect load.due < day + forecast_days
  }
}

test "a town offers mail, groceries and passengers, for every other strip" {
  var rng = random.new(1)
  made = List.filled_by(50, _ => offers(:anvil_bay, 1, edit rng)).flat_map(loads => loads)
  expect Kind.all.all(kind => made.any(load => load.cargo.kind == kind))
  expect Set.of(made.map(load => load.to)).size == Strip.all.size - 1
}

test "nothing is offered after the season" {
  var rng = random.new(1)
  expect offers(:anvil_bay, last_day + 1, edit rng).is_empty()
}

expect fare(:groceries, 300, :anvil_bay, :dogleg) == 290

// The round trip to Kettle Ridge takes 860 of the plane's 900 pounds.
expect outback_premium(40, :kettle_ridge) == 0
expect outback_premium(140, :kettle_ridge) == 1800

test "the bush has offers, but none of what only comes from town" {
  var rng = random.new(1)
  made = List.filled_by(200, _ => offers(:fiddler_bar, 1, edit rng)).flat_map(loads => loads)
  expect Cargo.all.all(cargo => made.any(load => load.cargo == cargo) != cargo.is_from_town)
}

expect Strip.all.size == strip_count
expect Strip.all.map(strip => strip.initial()).join("") == "ABCDEFGHIJKL"
expect Strip.anvil_bay.neighbors() == [:brant_spit, :cinder_town, :dogleg]
expect Strip.anvil_bay.miles_to(:dogleg) == 100
expect Strip.anvil_bay.flights_to(:kettle_ridge) == 4
expect Strip.anvil_bay.distance_to(:kettle_ridge) == 430
expect Strip.jawbone.distance_to_pump() == 300
expect Strip.all.map(strip => strip.flights_to_pump()) == [0, 1, 0, 1, 2, 2, 1, 3, 3, 2, 4, 3]

test "lanes run both ways, and join up the whole country" {
  (from, to) = (each(Strip.all), each(Strip.all))
  expect from.miles_to(to) == to.miles_to(from)
  expect (from.flights_to(to) == 1) == (from.miles_to(to) is not none)
  expect from.flights_to(to) <= 4
}

// The claims about flights and routes take `miles_to` as given.
test "each lane has its own length, and nothing else joins two strips" {
  expect lanes.all(lane => lane.miles > 0 and lane.south.miles_to(lane.north) == lane.miles)
  expect Strip.all.sum(strip => strip.neighbors().size) == 2 * lanes.size
}

fn weather_for(seed: Int) -> Weather {
  var rng = random.new(seed)
  Weather.generate(edit rng)
}

fn closures(weather: Weather, first: Int, last: Int) -> Int {
  weather.days[first - 1..last].sum(skies => skies.count(sky => sky is not :clear))
}

test "a season starts fair, and ends with the north shut and the pumps not" (seed: Int) {
  weather = weather_for(seed)
  expect closures(weather, 1, 3) == 0
  for day in 52..=last_day { expect weather.sky(:last_lantern, day) == :winter }
  expect weather.sky(:anvil_bay, last_day) != :winter
  expect weather.sky(:cinder_town, last_day) != :winter
  expect not weather.is_open(:anvil_bay, last_day + 1)
}

test "winter comes down from the north, from day 52 to day 57" (seed: Int) {
  weather = weather_for(seed)
  (day, closed) =
    each((51, ""), (52, "KL"), (54, "KL"), (55, "IJKL"), (56, "IJKL"), (57, "HIJKL"), (60, "HIJKL"))
  frozen = Strip.all.filter(strip => weather.sky(strip, day) is :winter)
  expect frozen.map(strip => strip.initial()).join("") == closed
}

test "fog and storms can close any strip" {
  seasons = List.filled_by(10, seed => weather_for(seed))
  (strip, sky) = (each(Strip.all), each(Sky.fog, Sky.storm))
  expect seasons.any(weather => weather.days.any(skies => skies[Int(strip)] == sky))
}

test "the weather gets worse well before winter, but most days can be flown" {
  seasons = List.filled_by(100, seed => weather_for(seed))
  early = seasons.sum(weather => closures(weather, 10, 19))
  late = seasons.sum(weather => closures(weather, 40, 49))
  expect 0 < early and early * 5 / 4 < late
  expect late < seasons.size * 10 * strip_count / 4
}

// A season's weather, which is all decided before it starts. Storms cross the country from west to
// east, more of them as the year goes on, and at the end winter shuts the north for good.
import random
import ./strips { Strip, strip_count }

// Days count from 1.
pub const last_day = 60

// How many days the pilot can see, including today.
pub const forecast_days = 12

pub type Sky = clear | fog | storm | winter

// `days[0]` has the sky over each strip on day 1.
pub data Weather { days: List<[Sky; strip_count]> } where days.size == last_day

pub fn Weather.fair() -> Weather {
  Weather { days: List.filled(last_day, [Sky.clear; strip_count]) }
}

pub fn Weather.generate(edit rng: random.Rng) -> Weather {
  // **Winter closes the five northern strips for good,** and no others.
  claim has_usual_winter(result)
  claim starts_fair(result)

  var weather = Weather.fair()
  for day in first_foul_day..=last_day {
    if rng.below(100) < 10 + day / 3 { weather.add_storm(day, edit rng) }
    if rng.below(100) < 30 {
      strip = Strip.all[rng.below(strip_count)]
      weather.close(strip, day, rng.between(1, 2), :fog)
    }
  }

  for index, strip in Strip.all {
    invariant every other: Strip {
      every day in 1..=last_day {
        (weather.sky(other, day) is :winter) == (Int(other) < index and is_frozen(other, day))
      }
    }

    if first_winter_day(strip) is some(day) { weather.close(strip, day, last_day, :winter) }
  }

  weather
}

pub spec fn has_usual_winter(weather: Weather) -> Bool {
  every strip: Strip {
    every day in 1..=last_day {
      (weather.sky(strip, day) is :winter) == is_frozen(strip, day)
    }
  }
}

spec fn is_frozen(strip: Strip, day: Int) -> Bool {
  (day >= 52 and Int(strip) >= Int(Strip.kettle_ridge))
    or (day >= 55 and Int(strip) >= Int(Strip.icebox_pass))
    or (day >= 57 and Int(strip) >= Int(Strip.hardtack))
}

pub spec fn starts_fair(weather: Weather) -> Bool {
  every strip: Strip {
    every day in 1..=3 { weather.sky(strip, day) is :clear }
  }
}

spec fn has_no_winter(weather: Weather) -> Bool {
  every strip: Strip {
    every day in 1..=last_day { weather.sky(strip, day) is not :winter }
  }
}

// Outside the season, it's winter everywhere.
pub fn Weather.sky(self, strip: Strip, day: Int) -> Sky {
  if 1 <= day <= last_day { @days[day - 1][Int(strip)] } else { :winter }
}

pub fn Weather.is_open(self, strip: Strip, day: Int) -> Bool {
  // The claims about flights call this, so it needs one of its own.
  claim result == (@sky(strip, day) is not :fog | :storm | :winter)

  @sky(strip, day) is :clear
}

// Closes a strip for `length` days, or until the season ends.
pub fn Weather.close(edit self, strip: Strip, first_day: Int, length: Int, sky: Sky) {
  claim every other: Strip {
    every day in 1..=last_day {
      is_closed = other == strip and first_day <= day < first_day + length
      @sky(other, day) == if is_closed { sky } else { (old self).sky(other, day) }
    }
  }

  for day in first_day..min(first_day + length, last_day + 1) { @days[day - 1][Int(strip)] = sky }
}

// A new pilot gets a few fair days to learn in.
const first_foul_day = 4

table first_winter_day(strip: Strip) -> Int? {
  :last_lantern or :kettle_ridge => 52
  :jawbone or :icebox_pass       => 55
  :hardtack                      => 57
  else                           => none
}

// A storm covers a band of latitude, and takes three days to cross it.
fn Weather.add_storm(edit self, day: Int, edit rng: random.Rng) {
  claim if day > 3 and starts_fair(old self) { starts_fair(self) }
  claim if has_no_winter(old self) { has_no_winter(self) }

  (middle, reach, length) = (rng.below(strip_count), rng.between(1, 2), rng.between(1, 3))
  for strip in Strip.all {
    if (Int(strip) - middle).abs() <= reach { @close(strip, day + strip.east / 34, length, :storm) }
  }
}

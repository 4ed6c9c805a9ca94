// A season's weather, which is all decided before it starts. Storms cross the country from west to
// east, more of them as the year goes on, and at the end winter shuts the north for good.
import random
import ./strips { Strip, strip_count }

// Days count from 1.
pub const last_day = 60

// How many days the pilot can see, including today.
pub const forecast_days = 12

pub type Sky = clear | fog | storm | winter

// `days[0]` has the sky over each strip on day 1.
pub data Weather { days: List<[Sky; strip_count]> } where days.size == last_day

pub fn Weather.fair() -> Weather {
  Weather { days: List.filled(last_day, [Sky.clear; strip_count]) }
}

pub fn Weather.generate(edit rng: random.Rng) -> Weather {
  var weather = Weather.fair()
  for day in first_foul_day..=last_day {
    if rng.below(100) < 10 + day / 3 { weather.add_storm(day, edit rng) }
    if rng.below(100) < 30 {
      strip = Strip.all[rng.below(strip_count)]
      weather.close(strip, day, rng.between(1, 2), :fog)
    }
  }

  for strip in Strip.all {
    if first_winter_day(strip) is some(day) { weather.close(strip, day, last_day, :winter) }
  }

  weather
}

// Outside the season, it's winter everywhere.
pub fn Weather.sky(self, strip: Strip, day: Int) -> Sky {
  if 1 <= day <= last_day { @days[day - 1][Int(strip)] } else { :winter }
}

pub fn Weather.is_open(self, strip: Strip, day: Int) -> Bool { @sky(strip, day) is :clear }

// Closes a strip for `length` days, or until the season ends.
pub fn Weather.close(edit self, strip: Strip, first_day: Int, length: Int, sky: Sky) {
  for day in first_day..min(first_day + length, last_day + 1) { @days[day - 1][Int(strip)] = sky }
}

// A new pilot gets a few fair days to learn in.
const first_foul_day = 4

table first_winter_day(strip: Strip) -> Int? {
  :last_lantern or :kettle_ridge => 52
  :jawbone or :icebox_pass       => 55
  :hardtack                      => 57
  else                           => none
}

// A storm covers a band of latitude, and takes three days to cross it.
fn Weather.add_storm(edit self, day: Int, edit rng: random.Rng) {
  (middle, reach, length) = (rng.below(strip_count), rng.between(1, 2), rng.between(1, 3))
  for strip in Strip.all {
    if (Int(strip) - middle).abs() <= reach { @close(strip, day + strip.east / 34, length, :storm) }
  }
}

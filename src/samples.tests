// Situations that the tests of several modules start from.
import ./loads { Load }
import ./season { Season }
import ./strips { Pounds, Strip }
import ./weather { Weather }

pub fn flour(weight: Pounds, to: Strip, due: Int) -> Load {
  Load { cargo: :flour, weight, to, due, pay: 500 }
}

pub fn fair_season() -> Season { Season(Weather.fair()) }

// A season that's fair apart from one storm.
pub fn stormy_season(strip: Strip, first_day: Int, length: Int) -> Season {
  var weather = Weather.fair()
  weather.close(strip, first_day, length, :storm)
  Season(weather)
}

// Day 5 at Anvil Bay, after a round trip that left `pounds` of fuel at Fiddler Bar.
pub fn stocked_season(pounds: Pounds = 500) -> Season {
  var season = fair_season()
  season.set_fuel(400 + pounds)
  season.fly(:dogleg)
  season.fly(:fiddler_bar)
  season.set_fuel(200)
  season.fly(:dogleg)
  season.fly(:anvil_bay)
  season
}

pub fn carrying(take season: Season, loads: [Load]) -> Season {
  for load in loads { season.accept(load) }
  season
}

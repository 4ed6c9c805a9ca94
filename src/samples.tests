// Situations that the tests of several modules start from.
import ./loads { Load }
import ./season { Season }
import ./strips { Pounds, Strip }
import ./weather { Weather }

pub fn flour(weight: Pounds, to: Strip, due: Int) -> Load {
  Load { cargo: :flour, weight, to, due, pay: 500 }
}

pub fn fair_season() -> Season { Season(Weather.fair()) }

// A season that's fair apart from one storm.
pub fn stormy_season(strip: Strip, first_day: Int, length: Int) -> Season {
  var weather = Weather.fair()
  weather.close(strip, first_day, length, :storm)
  Season(weather)
}

import ./samples { carrying, fair_season, flour, stormy_season }
import ./weather { Sky, last_day }

// Adds cans out of thin air, which only this module's tests can do. `pounds` is in the order of
// `Strip.all`.
pub fn with_conjured_cans(take season: Season, pounds: [Int]) -> Season {
  for strip in Strip.all { season.fuel.buy(strip, pounds[Int(strip)]) }
  season
}

// Day 49 at Anvil Bay, after a tour that left just these cans in the bush. The weather has to be
// fair until then.
pub fn season_after_tour(take weather: Weather, cans: [(Strip, Int)]) -> Season {
  tour: List<Strip> = [
    :brant_spit,
    :eider_lake,
    :hardtack,
    :kettle_ridge,
    :icebox_pass,
    :last_lantern,
    :jawbone,
    :grubstake,
    :fiddler_bar,
    :dogleg,
    :anvil_bay,
  ]
  var season = Season(weather)
  season.set_fuel(840)
  for to in tour {
    left = cans.filter(((strip, _)) => strip == season.at).sum(((_, pounds)) => pounds)
    while season.fuel_at_hand() < left + 150 { season.call_for_fuel() }
    season.set_fuel(season.fuel_at_hand() - left)
    season.fly(to)
  }

  while season.day < 49 { season.wait() }
  expect season.day == 49
  season
}

test "a delivery on its last day is paid in full, and counts toward the score" {
  var season = fair_season()
  season.accept(flour(300, :dogleg, due: 1))
  season.set_fuel(150)
  season.fly(:dogleg)
  expect (season.day, season.at, season.fuel.aboard) == (2, :dogleg, 50)
  expect season.loads.is_empty() and season.score() == 500 - 150 + 100
}

test "a late delivery pays half, and an abandoned one nothing" {
  var season = fair_season()
  season.accept(flour(300, :dogleg, due: 1))
  season.accept(flour(100, :dogleg, due: 9))
  season.abandon(1)
  season.set_fuel(100)
  season.wait()
  season.fly(:dogleg)
  expect (season.earned, season.kept, season.broken) == (250, 0, 2)
  expect season.score() == 250 - 100 - 600
}

test "each load that lands is paid for and counted, and the rest stay aboard" {
  onward = flour(40, :fiddler_bar, due: 9)
  var season = carrying(fair_season(), [
    Load { ..flour(10, :dogleg, due: 2), pay: 1000 },
    onward,
    Load { ..flour(20, :dogleg, due: 1), pay: 205 },
    Load { ..flour(30, :dogleg, due: 9), pay: 30 },
  ])

  season.wait()
  season.set_fuel(100)
  season.fly(:dogleg)
  expect (season.earned, season.kept, season.broken) == (1000 + 102 + 30, 2, 1)
  expect season.loads == [onward]
}

test "the plane takes off at the limit, and not a pound over" {
  var season = fair_season()
  season.accept(flour(300, :eider_lake, due: 9))
  season.set_fuel(601)
  expect season.fly(:brant_spit) fails :overweight(1)
  season.set_fuel(600)
  season.fly(:brant_spit)

  // It can land on a short strip with more than it can lift from there.
  expect season.fly(:eider_lake) fails :overweight(60)
  season.set_fuel(450)
  season.fly(:eider_lake)
  expect season.fuel.stored_at(:brant_spit) == 60
}

test "freight that's over the limit by itself is refused" {
  var season = fair_season()
  season.accept(flour(500, :dogleg, due: 9))
  expect season.accept(flour(410, :dogleg, due: 9)) fails :overweight(10)
}

test "cans are used before the pump, and the bush has only cans" {
  var season = fair_season()
  season.set_fuel(100)
  season.set_fuel(0)
  season.set_fuel(199)
  expect season.spent == 199
  season.fly(:dogleg)
  expect season.set_fuel(100) fails :short_of_fuel(1)
  expect season.fly(:anvil_bay) fails :short_of_fuel(1)
  expect season.fly(:jawbone) fails :no_lane
}

test "fuel costs twice as much at Cinder Town, and can't be sold back there" {
  var season = fair_season()
  season.set_fuel(150)
  season.fly(:cinder_town)
  season.set_fuel(100)
  season.set_fuel(0)
  expect (season.spent, season.fuel.stored_at(:cinder_town)) == (150 + 2 * 70, 100)
}

test "a storm stops landings and takeoffs until it has passed" {
  var here = stormy_season(:anvil_bay, 1, 1), there = stormy_season(:dogleg, 1, 1)
  expect here.fly(:dogleg) fails :closed(:anvil_bay)
  there.set_fuel(100)
  expect there.fly(:dogleg) fails :closed(:dogleg)
  there.wait()
  there.fly(:dogleg)
}

test "a fuel drop gets a dry plane moving" {
  var season = fair_season()
  season.set_fuel(100)
  season.fly(:dogleg)
  season.call_for_fuel()
  expect (season.day, season.spent, season.fuel.bought) == (4, 850, 250)
  season.set_fuel(150)
  season.fly(:anvil_bay)
  expect strips.lanes.all(lane => lane.miles <= drop_pounds)
}

test "a fuel drop reaches a strip that's closed" {
  var weather = Weather.fair()
  weather.close(:dogleg, 2, 5, each(Sky.fog, Sky.storm))
  var season = Season(weather)
  season.set_fuel(100)
  season.fly(:dogleg)
  season.call_for_fuel()
  expect (season.day, season.spent, season.fuel.stored_at(:dogleg)) == (4, 850, 150)

  // The cans can be loaded, but the plane still has to wait.
  season.set_fuel(150)
  expect season.fly(:anvil_bay) fails :closed(:dogleg)
}

test "the season's end breaks the promises that are still aboard" {
  var season = fair_season()
  season.accept(flour(100, :dogleg, due: last_day))
  for _ in 0..last_day { season.wait() }
  expect season.is_over() and season.score() == -300
  expect season.wait() fails :season_over
  expect season.call_for_fuel() fails :season_over
  expect season.accept(flour(100, :dogleg, due: last_day)) fails :season_over
  expect season.set_fuel(100) fails :season_over
  expect season.fly(:dogleg) fails :season_over
}

test "a plane that winter catches in the bush is recovered, for one fee" {
  var weather = Weather.fair()
  weather.close(:dogleg, 3, last_day, :winter)
  var season = Season(weather)
  season.set_fuel(100)
  season.fly(:dogleg)
  season.call_for_fuel()
  expect season.is_over() and season.spent == 100 + drop_price + recovery_fee
}

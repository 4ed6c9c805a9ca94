import ./samples { carrying, fair_season, flour, stormy_season }

const there_and_back: List<Step> = [:fly(:dogleg, 200), :fly(:anvil_bay, 100)]
const triangle: List<Step> = [:fly(:dogleg, 300), :fly(:brant_spit, 200), :fly(:anvil_bay, 90)]

// Whether the route gets 700 pounds to Dogleg by day 1.
fn works(take season: Season, route: [Step], aim: Aim = :keep_promises) -> Bool {
  season.accept(flour(700, :dogleg, due: 1))
  achieves(season, route, aim)
}

expect works(fair_season(), there_and_back)

test "a route can't use fuel that isn't there, or lift too much" {
  expect not works(fair_season(), [:fly(:dogleg, 199), :fly(:anvil_bay, 100)])
  expect not works(fair_season(), [:fly(:dogleg, 201), :fly(:anvil_bay, 100)])
}

test "a route can't use the same cans twice" {
  out: List<Step> = [:fly(:dogleg, each(300, 399)), :fly(:fiddler_bar, 200), :fly(:dogleg, 100)]
  expect rehearse(fair_season(), out) is not none
  expect rehearse(fair_season(), out + [Step.fly(:anvil_bay, 100)]) is none
}

test "a route has to deliver, and end at a pump" {
  expect not works(fair_season(), [:fly(:dogleg, 200)], each(Aim.all))
  expect not works(fair_season(), [])
  expect works(fair_season(), [], :salvage)
}

test "a route that's a day late doesn't keep its promise" {
  late: List<Step> = [:wait, :fly(:dogleg, 200), :fly(:anvil_bay, 100)]
  expect not works(fair_season(), late) and works(fair_season(), late, :salvage)
}

test "a route can't land in a storm, or run past the forecast" {
  expect not works(stormy_season(:anvil_bay, 2, 1), there_and_back)
  expect works(fair_season(), there_and_back + List.filled(10, Step.wait))
  expect not works(fair_season(), there_and_back + List.filled(11, Step.wait))
}

test "a route has to deliver each of several loads" {
  loads = [flour(100, :dogleg, due: 1), flour(100, :brant_spit, due: 1)]
  var season = carrying(fair_season(), loads)
  one_stop: List<Step> = [:fly(each(Strip.dogleg, Strip.brant_spit), 200), :fly(:anvil_bay, 100)]
  expect loads.count(load => delivers(one_stop, load)) == 1
  expect loads.all(load => delivers(triangle, load)) and achieves(season, triangle, :salvage)

  // Loads that are overdue have no deadline left to meet, but they still have to arrive.
  season.wait()
  expect not achieves(season, one_stop, :keep_promises)
  expect achieves(season, triangle, :keep_promises)
}

test "a route has to meet each of several deadlines" {
  (dogleg_due, brant_due) = (each(1..=3), each(1..=3))
  loads = [flour(100, :dogleg, due: dogleg_due), flour(100, :brant_spit, due: brant_due)]
  expect achieves(carrying(fair_season(), loads), [Step.wait] + triangle, :keep_promises)
    == (dogleg_due >= 2 and brant_due >= 3)
}

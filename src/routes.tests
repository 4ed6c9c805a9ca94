import ./samples { fair_season, flour, stormy_season }

const there_and_back: List<Step> = [:fly(:dogleg, 200), :fly(:anvil_bay, 100)]

// Whether the route gets 700 pounds to Dogleg by day 1.
fn works(take season: Season, route: [Step], aim: Aim = :keep_promises) -> Bool {
  season.accept(flour(700, :dogleg, due: 1))
  achieves(season, route, aim)
}

expect works(fair_season(), there_and_back)

test "a route can't use fuel that isn't there, or lift too much" {
  expect not works(fair_season(), [:fly(:dogleg, 199), :fly(:anvil_bay, 100)])
  expect not works(fair_season(), [:fly(:dogleg, 201), :fly(:anvil_bay, 100)])
}

test "a route can't use the same cans twice" {
  out: List<Step> = [:fly(:dogleg, each(300, 399)), :fly(:fiddler_bar, 200), :fly(:dogleg, 100)]
  expect rehearse(fair_season(), out) is not none
  expect rehearse(fair_season(), out + [Step.fly(:anvil_bay, 100)]) is none
}

test "a route has to deliver, and end at a pump" {
  expect not works(fair_season(), [:fly(:dogleg, 200)], each(Aim.all))
  expect not works(fair_season(), []) and not works(fair_season(), [], :deliver_late)
  expect works(fair_season(), [], :retreat)
}

test "a route that's a day late doesn't keep its promise" {
  late: List<Step> = [:wait, :fly(:dogleg, 200), :fly(:anvil_bay, 100)]
  expect not works(fair_season(), late) and works(fair_season(), late, :deliver_late)
}

test "a route can't land in a storm, or run past the forecast" {
  expect not works(stormy_season(:anvil_bay, 2, 1), there_and_back)
  expect works(fair_season(), there_and_back + List.filled(10, Step.wait))
  expect not works(fair_season(), there_and_back + List.filled(11, Step.wait))
}

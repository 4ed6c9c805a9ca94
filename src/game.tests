import ./samples { fair_season, flour }

test "offers come one at a time, and each is judged with the last one aboard" {
  (first, second) = (flour(500, :dogleg, due: 3), flour(300, :brant_spit, due: 3))
  var taken = Game.from(1, fair_season(), [first, second])
  var refused = copy taken
  taken.act(:accept)
  refused.act(:refuse)
  expect taken.offer?.load == second and taken.offer?.verdict is some(:out_of_reach(_))
  expect refused.offer?.load == second and refused.offer?.verdict is some(:reachable(_))

  refused.act(:refuse)
  expect refused.act(each(Action.accept, Action.refuse)) fails Missing.offer
  expect refused.act(:follow_plan) fails Missing.route
  expect refused.act(:abandon(0)) fails Missing.load
}

test "the plan carries extra fuel, and takes back only what it needs from the cans" {
  var game = Game.from(1, fair_season(), [flour(100, :dogleg, due: 1)])
  for action in [Action.accept, :set_fuel(800), :follow_plan, :set_fuel(0), :follow_plan] {
    game.act(action)
  }

  expect (game.season.at, game.season.kept) == (:anvil_bay, 1)
  expect game.season.fuel.stored_at(:dogleg) == 600
}

test "the plan settles for less as things go wrong" {
  var game = Game.from(1, fair_season(), [flour(100, :fiddler_bar, due: 2)])
  game.act(:accept)
  expect game.plan?.aim == :keep_promises
  game.act(:wait)
  expect game.plan?.aim == :deliver_late
  game.act(:set_fuel(90))
  game.act(:fly(:brant_spit))
  expect game.plan is none

  game = Game.from(1, fair_season(), [flour(600, :kettle_ridge, due: 9)])
  game.act(:accept)
  expect game.plan?.aim == :retreat
}

test "tomorrow's offers don't depend on today's answers" (seed: Int) {
  var busy = Game(seed), idle = Game(seed)
  busy.act(:accept)
  busy.act(:wait)
  idle.act(:wait)
  expect busy.offers() == idle.offers()
}

// Plays the game, to see what becomes of the cans.
import ./game { Action, Game }
import ./samples { carrying, fair_season, flour }

fn played(take game: Game, actions: [Action]) -> Game {
  for action in actions { game.act(action) }
  game
}

fn at_route_end(take game: Game) -> Game {
  while game.plan?.route is some([_, ..]) { game.act(:follow_plan) }
  game
}

fn cans_of(season: Season) -> List<(Strip, Int)> {
  Strip.all
    .filter(strip => season.fuel.stored_at(strip) > 0)
    .map(strip => { (strip, Int(season.fuel.stored_at(strip))) })
}

// The route goes A›B›D›A›D›F›I›K›H›E›B›A, and has just left 90 lb at Brant Spit for its last
// flight.
fn game_with_stash() -> Game {
  game = played(Game(76), [:refuse, :accept, :refuse, :refuse, :accept, :follow_plan, :follow_plan])
  expect cans_of(game.season) == [(:brant_spit, 90)]
  game
}

test "a route picks up its stash, though it passes a pump first" {
  season = at_route_end(game_with_stash()).season
  expect (season.kept, season.spent, season.score()) == (2, 1170, 940)
  expect cans_of(season) == []
}

test "a stash is still picked up after the pilot has moved fuel, or flown by number" {
  var game = played(game_with_stash(), [:follow_plan])
  some([:fly(to, fuel), ..]) = game.plan?.route else panic("it doesn't fly on")
  game.act(:set_fuel(fuel))
  if each(false, true) { game.act(:fly(to)) }
  season = at_route_end(game).season
  expect season.spent == 1170 and cans_of(season) == []
}

// The route goes A›B›E›B›A, and has just left 50 lb at Brant Spit.
fn game_at_eider_lake() -> Game {
  season = carrying(fair_season(), [flour(490, :eider_lake, due: 2)])
  game = played(Game.from(1, season, []), [:follow_plan, :follow_plan])
  expect cans_of(game.season) == [(:brant_spit, 50)]
  game
}

test "a stash is picked up even if it's no longer needed" {
  season = at_route_end(played(game_at_eider_lake(), [:call_for_fuel, :set_fuel(300)])).season
  expect cans_of(season) == [] and season.fuel.aboard == 150
}

test "a stash that the route doesn't go back for becomes the pilot's" {
  var game = played(game_at_eider_lake(), [:call_for_fuel, :set_fuel(300), :fly(:fiddler_bar)])
  game = at_route_end(game)
  season = carrying(game.season, [flour(10, :brant_spit, due: 60)])
  game = at_route_end(Game.from(1, season, [], orders: game.orders))
  expect cans_of(game.season) == [(:brant_spit, 50)]
}

test "cans that are taken by hand come out of the stash, and those that are left are the pilot's" {
  game = played(game_at_eider_lake(), [:follow_plan, :set_fuel(70), :set_fuel(10)])
  expect cans_of(game.season) == [(:brant_spit, 80)]
  expect game.orders.stash_at(:brant_spit) == 20
}

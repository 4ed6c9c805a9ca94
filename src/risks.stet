// Spots an action that the player might regret, by trying it on a copy of the game.
import ./game { Action, Game }
import ./routes

pub table Risk   | warning: Str {
  out_of_reach   | "No route was found for this load. You may have to break your word."
  stranding      | "After that, no route to a pump can be found."
  broken_promise | "After that, no route can be found that keeps every promise."
}

pub fn risk_of(game: Game, action: Action) -> Risk? {
  var after = copy game

  // An action that's refused does no harm.
  after.act(action) catch _ { return none }

  if action is :accept and game.offer?.verdict is not some(:reachable(_)) { return :out_of_reach }
  if after.plan is none and (game.plan is not none or after.season.is_over()) { return :stranding }

  // The route has already said which loads it gives up on.
  is_foretold = action is :follow_plan and game.plan?.aim == :salvage
  loses_today = lost_promises(after) > lost_promises(game) and not is_foretold
  loses_later = kept_by_plan(after) < kept_by_plan(game)
  falls_behind = game.plan?.aim == :keep_promises and after.plan?.aim != :keep_promises
  if loses_today or loses_later or falls_behind { :broken_promise } else { none }
}

// How many promises will have been kept when the route ends.
fn kept_by_plan(game: Game) -> Int {
  game.season.kept + routes.promises_kept(game.season, game.plan?.route else [])
}

fn lost_promises(game: Game) -> Int {
  season = game.season
  season.broken + season.loads.count(load => load.due < season.day)
}

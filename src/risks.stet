// Spots an action that the player might regret, by trying it on a copy of the game.
import ./game { Action, Game }

pub table Risk   | warning: Str {
  out_of_reach   | "No route was found for this load. You may have to break your word."
  stranding      | "After that, no route to a pump can be found."
  broken_promise | "After that, no route can be found that keeps every promise."
}

pub fn risk_of(game: Game, action: Action) -> Risk? {
  var after = copy game

  // An action that's refused does no harm.
  after.act(action) catch _ { return none }

  if action is :accept and game.offer?.verdict is not some(:reachable(_)) { return :out_of_reach }
  if game.plan is not none and after.plan is none { return :stranding }
  falls_behind = game.plan?.aim == :keep_promises and after.plan?.aim != :keep_promises
  if falls_behind or lost_promises(after) > lost_promises(game) { :broken_promise } else { none }
}

fn lost_promises(game: Game) -> Int {
  season = game.season
  season.broken + season.loads.count(load => load.due < season.day)
}

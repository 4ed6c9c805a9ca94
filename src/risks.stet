// Spots an action that the player might regret, by trying it on a copy of the game.
import ./game { Action, Game }
import ./loads { Load }
import ./routes

pub table Risk   | warning: Str {
  out_of_reach   | "No route was found for this load. You may have to break your word."
  stranding      | "After that, no route to a pump can be found."
  broken_promise | "After that, no route can be found that keeps every promise."
}

pub fn risk_of(game: Game, action: Action) -> Risk? {
  // The route's line has already said what it gives up, and its own step never keeps fewer
  // promises.
  if action is :follow_plan { return none }

  var after = copy game

  // An action that's refused does no harm.
  after.act(action) catch _ { return none }

  // Following the route by hand is no riskier than pressing Enter.
  if game.is_followed_by_hand(action, after.season) { return none }

  if action is :accept and game.offer?.verdict is not some(:reachable(_)) { return :out_of_reach }
  if after.plan is none and (game.plan is not none or after.season.is_over()) { return :stranding }

  loses_today = lost_promises(after) > lost_promises(game)
  loses_later = game.season.loads.any(load => {
    is_kept_by_plan(game, load) and load.to != after.season.at and not is_kept_by_plan(after, load)
  })

  falls_behind = game.plan?.aim == :keep_promises and after.plan?.aim != :keep_promises
  if loses_today or loses_later or falls_behind { :broken_promise } else { none }
}

fn is_kept_by_plan(game: Game, load: Load) -> Bool {
  routes.days_until_landing(game.route(), load.to) is some(days)
    and game.season.day + days <= load.due
}

fn lost_promises(game: Game) -> Int {
  season = game.season
  season.broken + season.loads.count(load => load.due < season.day)
}

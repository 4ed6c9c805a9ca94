// Works out what a route will come to, so that the screen only has to draw it.
import ./game { Game }
import ./loads { Load }
import ./routes { Step }
import ./strips { Strip }

// How an offer's route differs from the route in hand. Any of the amounts may be negative.
pub data Detour { days: Int, fuel: Int, cans: Int, calls_off_run: Bool }

pub fn detour(game: Game, offered: [Step]) -> Detour {
  (season, planned) = (game.season, game.route())
  Detour {
    days: offered.size - planned.size,
    fuel: routes.miles(season.at, offered) - routes.miles(season.at, planned),
    cans: routes.ending(season, offered).fuel.stored_in_bush()
      - game.ending().fuel.stored_in_bush(),
    calls_off_run: game.orders.is_run_missed_by(offered),
  }
}

// How the route changes the total of cans in the bush.
pub fn change_in_cans(game: Game) -> Int {
  game.ending().fuel.stored_in_bush() - game.season.fuel.stored_in_bush()
}

// Loads that are already overdue aren't counted, since they're marked in the plane's panel.
pub fn late_count(game: Game) -> Int {
  (season, route) = (game.season, game.route())
  season.loads.count(load => season.day <= load.due and routes.delivers(route, load))
    - routes.promises_kept(season, route)
}

// If no route was found, there's none to leave a load out of.
pub fn is_left_out(game: Game, load: Load) -> Bool {
  game.plan is not none and not routes.delivers(game.route(), load)
}

// These are in alphabetical order, which is how the strips are declared.
pub fn strips_left_out(game: Game) -> List<Strip> {
  Strip.all.filter(strip => {
    game.season.loads.any(load => load.to == strip and is_left_out(game, load))
  })
}

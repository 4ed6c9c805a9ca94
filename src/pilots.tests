// Plays whole seasons, to see that the game rewards what it should.
import ./game { Action, Game }
import ./season { Season }
import ./strips { Strip }

// Takes each reachable offer that pays `wage` for every day that it adds, and follows the plan.
fn haul(game: Game, wage: Int) -> Action {
  route = game.plan?.in_hand.route else panic("stranded")
  offer = game.offer else return if route.is_empty() { :wait } else { :follow_plan }
  :reachable(longer) = offer.verdict else return :refuse
  if offer.load.pay >= wage * (longer.size - route.size) { :accept } else { :refuse }
}

// Whenever it's idle, it sees to the cans at Fiddler Bar. Then it holds out for a rich job.
fn build_chain(game: Game) -> Action {
  season = game.season
  if season.day > 44 { return haul(game, wage: 100) }
  if not season.loads.is_empty() { return haul(game, wage: 150) }
  is_low = season.fuel.stored_at(:fiddler_bar) < 300
  match season.at {
    :anvil_bay if is_low and season.spare_weight() > 0 => :set_fuel(900)
    :anvil_bay if is_low => fly_or_wait(season, :dogleg)
    :anvil_bay => haul(game, wage: 250)
    :cinder_town if season.fuel.aboard < 120 => :set_fuel(120)
    :cinder_town => fly_or_wait(season, :anvil_bay)
    :dogleg if season.fuel.aboard == 800 => fly_or_wait(season, :fiddler_bar)
    :fiddler_bar if season.fuel.aboard > 0 => :set_fuel(0)
    else => haul(game, wage: 150)
  }
}

fn fly_or_wait(take season: Season, to: Strip) -> Action {
  season.fly(to) catch _ { return :wait }
  :fly(to)
}

// The average score over 20 seasons.
fn average_score(pilot: fn(Game) -> Action) -> Int {
  var total = 0
  for seed in 0..20 {
    var game = Game(seed)
    while not game.season.is_over() { game.act(pilot(game)) }

    // These pilots accept only what's marked reachable.
    expect game.season.broken == 0 and game.season.at.has_pump()
    total += game.season.score()
  }

  total / 20
}

test "plain hauling pays, and a chain of cans pays much better" {
  set_time_limit(120s)
  plain = [50, 100, 150].map(wage => average_score(game => haul(game, wage)))
  chain = average_score(game => build_chain(game))
  expect plain.all(score => 0 < score and score * 5 / 4 < chain)
}

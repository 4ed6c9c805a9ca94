// The state of the interface, and what the player can do to it.
import ./game { Action, Game, Missing }
import ./orders { most_stock }
import ./risks { Risk }
import ./season { Refusal }
import ./strips { Strip }
import ./wording

// How much fuel one key press moves.
pub const can_pounds = 30

// How much one key press changes a stock.
pub const stock_step = 100

// What an action did, and what became of the orders because of it.
pub data News { report: Text = "", run_off: Strip? = none, are_stocks_cleared: Bool = false }

pub type Notice = news(News) | problem(Text)

pub type Dialog =
  | warning(Action, Risk)
  | manifest(selected: Size)
  | cans(selected: Size)
  | radio
  | help
  | quit

pub data App { game: Game, notice: Notice = :news(News {}), dialog: Dialog? = none }

pub fn App.new(seed: Int) -> App { App { game: Game(seed), dialog: :help } }

pub fn App.play_again(edit self) { self = App { game: Game(@game.seed +% 1) } }

// One key can lose a promise or the plane, so this asks first if the action would.
pub fn App.attempt(edit self, action: Action) {
  if risks.risk_of(@game, action) is some(risk) {
    @dialog = :warning(action, risk)
  } else {
    @act(action)
  }
}

// Takes the action that the player has been warned about.
pub fn App.go_ahead(edit self) {
  some(:warning(action, _)) = @dialog else panic("no warning is open")
  @act(action)
}

// This needs no warning, since the manifest says what it costs.
pub fn App.abandon(edit self, index: Size) { @act(:abandon(index)) }

// This needs no warning, since a stock never changes the route's stops. The box stays open.
pub fn App.change_stock(edit self, strip: Strip, pounds: Int) {
  open = @dialog
  @act(:set_stock(strip, (@game.orders.stock_at(strip) + pounds).clamp(0, most_stock)))
  @dialog = open
}

// This is private, so that a key can't skip the warning.
fn App.act(edit self, action: Action) {
  @dialog = none
  (before, orders) = (@game.season, @game.orders)
  @game.act(action) catch e {
    @notice = :problem(match e {
      Refusal(refusal) => wording.refusal(refusal)
      Missing(missing) => wording.missing(missing)
    })

    return
  }

  after = @game.season
  @notice = :news(News {
    report: wording.outcome(before, action, after),
    run_off: if @game.orders.run is none and orders.run != after.at { orders.run } else { none },
    are_stocks_cleared: after.day != before.day
      and orders.has_stocks()
      and not @game.orders.has_stocks(),
  })
}

// Loads as much of `pounds` as there is here, without going over the strip's limit.
pub fn App.load_fuel(edit self, pounds: Int) {
  spec before = old @game.season

  // **Loading fuel never makes the plane overweight.**
  claim @game.season.fuel.aboard <= before.fuel.aboard
    or @game.season.fuel.aboard + before.loads.sum(load => load.weight) <= before.at.limit

  // It stops short of `pounds` only at the limit, or when the cans run out.
  claim if pounds > 0 and not before.is_over() {
    after = @game.season
    loaded = after.fuel.aboard - before.fuel.aboard
    is_full = after.fuel.aboard + after.loads.sum(load => load.weight) >= after.at.limit
    is_dry = not after.at.has_pump() and after.fuel.stored_at(after.at) == 0
    0 <= loaded <= pounds and (loaded == pounds or is_full or is_dry)
  }

  season = @game.season
  supply = if season.at.has_pump() { pounds } else { season.fuel.stored_at(season.at) }
  if season.spare_weight() <= 0 {
    @notice = :problem("{season.at.title} is too short to lift any more.")
  } else if supply == 0 {
    @notice = :problem("There's no fuel at {season.at.title}.")
  } else {
    @act(:set_fuel(season.fuel.aboard + min(min(pounds, supply), season.spare_weight())))
  }
}

// Leaves `pounds` in cans here, or all that's aboard if that's less.
pub fn App.unload_fuel(edit self, pounds: Int) {
  aboard = @game.season.fuel.aboard
  if aboard == 0 {
    @notice = :problem("The tanks are empty.")
  } else {
    @act(:set_fuel(aboard - min(pounds, aboard)))
  }
}

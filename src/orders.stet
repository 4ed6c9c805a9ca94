// What a route is asked to do, besides delivering the loads.
import ./routes { Step }
import ./season { Season }
import ./strips { Pounds, Strip, strip_count }

pub const most_stock = 2000

// The stocks are cleared on the morning that winter first shows in the forecast.
pub const clearing_day = 41

// How many pounds of cans the pilot wants at a strip in the bush.
pub type Stock = Int where 0 <= it <= most_stock

// The arrays are in the order of `Strip.all`.
pub data Orders {
  stocks: [Stock; strip_count] = [0; strip_count],
  // A strip that the route should land at, if that costs no promise or load.
  run: Strip? = none,
  // How much of each strip's cans the route left there for its own later use. The rest are the
  // pilot's.
  stashes: [Pounds; strip_count] = [0; strip_count],
  // Whether the route in hand may still have fuel for stocks that have been cleared.
  lays_cleared_stocks: Bool = false,
}

pub fn Orders.stock_at(self, strip: Strip) -> Stock { @stocks[Int(strip)] }

pub fn Orders.has_stocks(self) -> Bool { @stocks.any(stock => stock > 0) }

pub fn Orders.clear_stocks(edit self) {
  @lays_cleared_stocks = @has_stocks()
  @stocks = [0; strip_count]
}

pub fn Orders.stash_at(self, strip: Strip) -> Pounds { @stashes[Int(strip)] }

// Notes that the cans at `strip` have changed by `pounds`. What's taken comes out of the stash
// first.
pub fn Orders.change_stash(edit self, strip: Strip, pounds: Int) {
  @stashes[Int(strip)] = max(@stash_at(strip) + pounds, 0)
}

// Notes a step of the route, which led from `before` to `after`. Of the fuel that it left, only
// what the `rest` of the route takes back is a stash.
pub fn Orders.note_step(edit self, before: Season, after: Season, rest: [Step]) {
  at = before.at
  @change_stash(at, after.fuel.stored_at(at) - before.fuel.stored_at(at))
  @stashes[Int(at)] = min(@stash_at(at), routes.cans_drawn(after, rest)[Int(at)])
}

// Whether there's a run that the route doesn't make.
pub fn Orders.is_run_missed_by(self, route: [Step]) -> Bool {
  @run is some(strip) and routes.days_until_landing(route, strip) is none
}

// Drops whatever a route from `at` isn't going to do.
pub fn Orders.fit_to(edit self, at: Strip, route: [Step]) {
  if @is_run_missed_by(route) { @run = none }
  for strip in Strip.all {
    if not routes.takes_off_from(at, route, strip) { @stashes[Int(strip)] = 0 }
  }
}

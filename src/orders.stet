// What a route is asked to do, besides delivering the loads.
import ./routes { Step }
import ./strips { Strip, strip_count }

pub const most_stock = 2000

// The stocks are cleared on the morning that winter first shows in the forecast.
pub const clearing_day = 41

// How many pounds of cans the pilot wants at a strip in the bush.
pub type Stock = Int where 0 <= it <= most_stock

pub data Orders {
  // These are in the order of `Strip.all`.
  stocks: [Stock; strip_count] = [0; strip_count],
  // A strip that the route should land at, if that costs no promise or load.
  run: Strip? = none,
}

pub fn Orders.stock_at(self, strip: Strip) -> Stock { @stocks[Int(strip)] }

pub fn Orders.has_stocks(self) -> Bool { @stocks.any(stock => stock > 0) }

pub fn Orders.clear_stocks(edit self) { @stocks = [0; strip_count] }

// Whether there's a run that the route doesn't make.
pub fn Orders.is_run_missed_by(self, route: [Step]) -> Bool {
  @run is some(strip) and routes.days_until_landing(route, strip) is none
}

// Calls off the run if the route doesn't make it.
pub fn Orders.fit_to(edit self, route: [Step]) {
  if @is_run_missed_by(route) { @run = none }
}

// A season as the player meets it: the offers that are waiting, and a route for what's aboard.
part proofs/game

import random
import ./loads { Load }
import ./orders { Orders, Stock, clearing_day }
import ./planner
import ./plans { InHand, Plan, make_plan }
import ./reach {
  Morning, can_deliver, cans_left, fuel_bill, gets_to_pump, morning, next_morning, works,
}
import ./routes { Aim, Step }
import ./season { Season }
import ./strips { Pounds, Strip, strip_count }
import ./terms {
  days_left, does_as_well, ends_alike, goes_on, is_at_least, is_by_hand, is_just_step, left_out,
  makes_run, promises_lost, route_of,
}
import ./verdicts { Verdict, judge }
import ./weather { Weather, has_usual_winter, starts_fair }

pub type Action =
  | accept
  | refuse
  | set_fuel(Pounds)
  | follow_plan
  | fly(Strip)
  | wait
  | abandon(index: Size)
  | call_for_fuel
  | set_stock(Strip, Stock)
  | order_run(Strip)
  | call_off_run

// An action that has nothing to act on.
pub type Missing = offer | route | load | run | route_for_run(Strip)

pub data Offer { load: Load, verdict: Verdict }

pub type Game {
  pub readonly seed: Int,
  pub readonly season: Season,
  pub readonly offer: Offer?,
  // The rest of today's offers, which the player can't see until this one is answered.
  queue: List<Load>,
  // This is none if no route was found even to a pump.
  pub readonly plan: Plan?,
  pub readonly orders: Orders = Orders {},
}
  // **Reachable means that there's a route,** from how things stand now and not how they once did.
  claim if @offer is some(offer) and offer.verdict is :reachable(route) {
    can_deliver(@season, offer.load, route)
  }

  claim if @plan is some(plan) { works(morning(@season), plan.in_hand.route, plan.aim) }

  // **A run only stands while the route makes it.**
  claim makes_run(route_of(@plan), @orders.run)

pub fn Game.new(seed: Int) -> Game {
  claim starts_fair(result.season.weather) and has_usual_winter(result.season.weather)

  var rng = random.new(seed)
  season = Season(Weather.generate(edit rng))
  Game.from(seed, season, todays_offers(seed, season))
}

// Plans a route and judges the first offer. `make_plan` says what becomes of the route `in_hand`.
pub fn Game.from(
  seed: Int,
  take season: Season,
  take offers: List<Load>,
  in_hand: InHand = InHand {},
  take orders: Orders = Orders {},
) -> Game {
  claim identical(result.season, old season)
  claim result.orders.stocks == old orders.stocks
  claim result.orders.run is none or result.orders.run == old orders.run
  claim every aim: Aim {
    if works(morning(old season), in_hand.route, aim) { is_at_least(result.plan, aim) }
  }

  claim if works(morning(old season), in_hand.route, :keep_promises)
      and makes_run(in_hand.route, old orders.run) {
    days_left(result.plan) <= in_hand.route.size
  }

  claim if works(morning(old season), in_hand.route, :salvage) {
    does_as_well(old season, route_of(result.plan), old season, in_hand.route)
  }

  claim if works(morning(old season), in_hand.route, :salvage)
      and reach.same_stops(route_of(result.plan), in_hand.route) {
    route_of(result.plan) == in_hand.route
  }

  claim if in_hand.keeps_stops and works(morning(old season), in_hand.route, :salvage) {
    goes_on(old season, route_of(result.plan), in_hand.route)
  }

  plan = make_plan(season, orders, in_hand)
  chosen = in_hand_of(plan)
  orders.fit_to(chosen.route)

  var offer: Offer? = none
  if not offers.is_empty() {
    load = offers.remove(0)
    offer = Offer { load, verdict: judge(season, load, orders, chosen.stashes) }
  }

  Game { seed, season, offer, queue: offers, plan, orders }
}

// Takes one of the player's actions, or fails and changes nothing. The action changes the season,
// the offers or the orders, and `in_hand_after` says what it does to the route. `Game.from` then
// plans from the new position, and judges the next offer.
pub fn Game.act(edit self, action: Action) {
  // The claims are in five groups: the season's rules, accepting an offer, following the route,
  // the route's stops and figures, and stocks and runs.
  spec before = old @season
  spec shown = route_of(old @plan)

  // **1. No action gets around the season's rules.**
  claim if fails { identical(self, old self) }

  // The forecast is never wrong, and time never runs back.
  claim identical(@season.weather, before.weather)
  claim @season.day >= before.day

  // If the plane has moved, what it landed with and what it burned were within the limit of the
  // strip that it left, and both strips were open.
  claim if @season.at != before.at {
    takeoff_fuel = @season.fuel.aboard + @season.fuel.burned - before.fuel.burned
    takeoff_fuel + before.loads.sum(load => load.weight) <= before.at.limit
      and before.weather.is_open(before.at, before.day)
      and before.weather.is_open(@season.at, before.day)
  }

  // A flight that keeps the rules is never refused, and goes where the pilot chose.
  claim if action is :fly(to) {
    succeeds == reach.can_take(morning(before), :fly(to, before.fuel.aboard))
      and (fails or @season.at == to)
  }

  // Away from a pump, only the radio brings fuel. A flight or a wait takes just one day.
  claim if succeeds and action is not :call_for_fuel {
    days = if action is :fly(_) | :wait | :follow_plan { 1 } else { 0 }
    @season.day == before.day + days
      and (before.at.has_pump() or @season.fuel.bought == before.fuel.bought)
  }

  // Nobody is stuck for lack of fuel, whatever the weather.
  claim if action is :call_for_fuel and not before.is_over() {
    succeeds
      and @season.fuel.stored_at(before.at) == before.fuel.stored_at(before.at) + 150
      and (@season.is_over()
        or (@season.spent == before.spent + 750 and @season.day == before.day + 2))
  }

  // **2. A reachable offer can be accepted, and there's still a route afterward.**
  claim if action is :accept
      and old @offer is some(offered)
      and offered.verdict is :reachable(offered_route) {
    succeeds
      and @season.loads == old @season.loads + [offered.load]
      and is_at_least(@plan, :keep_promises)
      and days_left(@plan) <= offered_route.size
  }

  // **3. A pilot who follows the route keeps the promises that it showed.** Its next step is never
  // refused.
  claim if action is :follow_plan and old @plan is not none { succeeds == (shown.size > 0) }

  // Neither that step, moving fuel nor refusing an offer leaves the pilot with a worse route, even
  // if it has late loads or leaves some out. When it has no steps left, its promises are kept.
  claim if action is :follow_plan | :set_fuel(_) | :refuse and old @plan is some(plan) {
    is_at_least(@plan, plan.aim)
  }

  claim if action is :follow_plan | :set_fuel(_) | :refuse and old @plan is not none {
    does_as_well(@season, route_of(@plan), before, shown)
  }

  // A route that's meant to keep every promise doesn't lose one. It never grows, and each step
  // shortens it.
  claim if action is :follow_plan and is_at_least(old @plan, :keep_promises) {
    promises_lost(@season) == promises_lost(old @season)
  }

  claim if succeeds and is_at_least(old @plan, :keep_promises) {
    match action {
      :follow_plan => days_left(@plan) < days_left(old @plan)
      :set_fuel(_) | :refuse => days_left(@plan) <= days_left(old @plan)
      else => true
    }
  }

  // **4. A route keeps its stops to its end,** unless other stops keep more promises.
  claim if succeeds
      and action is :follow_plan | :refuse | :set_fuel(_) | :set_stock(_, _)
      and old @plan is not none {
    rest = if action is :follow_plan { shown[1..] } else { shown }
    goes_on(@season, route_of(@plan), rest)
  }

  // Its next step by hand, with the fuel that Enter would take, keeps its stops and its promises.
  claim if shown.size > 0 and is_by_hand(action, shown[0], before) {
    succeeds
      and goes_on(@season, route_of(@plan), shown[1..])
      and does_as_well(@season, route_of(@plan), before, shown)
  }

  // While its stops stand, it spends and leaves just what it showed. When it has no steps left,
  // that's what has been spent and left.
  claim if succeeds and action is :follow_plan | :refuse and old @plan is not none {
    rest = if action is :follow_plan { shown[1..] } else { shown }
    if reach.same_stops(route_of(@plan), rest) {
      ends_alike(@season, route_of(@plan), before, shown)
    }
  }

  // **5. Stocks and runs cost no promise,** take no time and move no fuel.
  claim if action is :set_stock(_, _) | :order_run(_) | :call_off_run {
    identical(@season, before)
      and if old @plan is some(plan) {
        is_at_least(@plan, plan.aim) and does_as_well(@season, route_of(@plan), before, shown)
      }
  }

  // An order for a run that's taken stands, and landing there ends it.
  claim if succeeds and action is :order_run(strip) { @orders.run == strip }
  claim if succeeds { @orders.run != @season.at }

  // Stocks are cleared as day 41 is reached, which happens just once. Apart from that, only the
  // pilot changes one.
  claim every strip: Strip {
    @orders.stock_at(strip) == match action {
      :set_stock(chosen, stock) if chosen == strip => stock
      else => if before.day < 41 <= @season.day { 0 } else { (old @orders).stock_at(strip) }
    }
  }

  // Clearing them moves no fuel and costs nothing. That day ends as any other would.
  claim if succeeds and not @season.is_over() {
    match action {
      :wait => is_just_step(@season, before, :wait)
      :fly(to) => is_just_step(@season, before, :fly(to, before.fuel.aboard))
      :follow_plan => is_just_step(@season, before, shown[0])
      :call_for_fuel => @season.fuel.aboard == before.fuel.aboard and every strip: Strip {
        strip == before.at or @season.fuel.stored_at(strip) == before.fuel.stored_at(strip)
      }
      else => true
    }
  }

  var season = @season, offers = @offers(), orders = @orders
  match action {
    :accept => {
      offer = @offer else fail Missing.offer
      proof if offer.verdict is :reachable(found) { can_be_accepted(season, offer.load, found) }
      season.accept(offers.remove(0))
      if offer.verdict is :reachable(found) { orders.fit_to(found) }
    }
    :refuse => {
      if offers.is_empty() { fail Missing.offer }
      offers.remove(0)
    }
    :set_fuel(amount) => {
      season.set_fuel(amount)
      proof moving_fuel_keeps_route(morning(@season), morning(season), shown)
    }
    :follow_plan => {
      step = @route().first() else fail Missing.route
      routes.follow(edit season, step)
      proof if @plan is some(plan) and plan.aim is :keep_promises {
        none_is_missed(@season.loads, @season.day, shown)
        prove season.loads == next_morning(morning(@season), step).loads
        prove season.promised == @season.promised
        prove promises_lost(season) == promises_lost(@season)
      }
    }
    :fly(to) => season.fly(to)
    :wait => season.wait()
    :abandon(index) => {
      if index >= season.loads.size { fail Missing.load }
      season.abandon(index)
    }
    :call_for_fuel => season.call_for_fuel()
    :set_stock(strip, stock) => orders.stocks[Int(strip)] = stock
    :order_run(strip) => orders.run = strip
    :call_off_run => {
      if orders.run is none { fail Missing.run }
      orders.run = none
    }
  }

  // Whether by Enter or by hand, the route's next step leaves the rest of it as good as it was.
  proof if @plan is some(plan) and (action is :follow_plan or @is_next_step(action)) {
    rest_does_as_well(morning(@season), shown, plan.aim)
    prove season.kept == @season.kept + routes.on_time(@season.loads, @season.day, [shown[0]])
    prove if action is :follow_plan or is_by_hand(action, shown[0], @season) {
      works(morning(season), shown[1..], plan.aim)
    }
  }

  // Landing ends a run, winter clears the stocks, and offers lapse when the day ends.
  if orders.run == season.at { orders.run = none }
  if @season.day < clearing_day <= season.day { orders.clear_stocks() }
  if season.day != @season.day { offers = todays_offers(@seed, season) }

  next = Game.from(@seed, season, offers, @in_hand_after(action, season, orders), orders)
  if action is :order_run(strip) and next.orders.run is none { fail Missing.route_for_run(strip) }
  self = next
}

// **What each action does to the route in hand,** once it has led to this `season` and `orders`.
fn Game.in_hand_after(self, action: Action, season: Season, orders: Orders) -> InHand {
  var in_hand = InHand { ..@in_hand(), keeps_stops: false }
  match action {
    // A route that's only followed has to spend and leave what it showed, even for stocks that
    // winter has just cleared. So these two don't refuel it.
    :follow_plan => {
      in_hand.route.remove(0)
      in_hand.stashes.note_step(@season, season, in_hand.route)
      if @orders.has_stocks() and not orders.has_stocks() { in_hand.lays_cleared_stocks = true }
      in_hand.keeps_stops = true
    }
    :refuse => in_hand.keeps_stops = true

    // These keep its stops, and refuel it.
    :fly(_) | :wait if @is_next_step(action) => {
      in_hand.route.remove(0)
      in_hand.refuel(season, orders)
      in_hand.keeps_stops = true
    }
    :set_fuel(_) => {
      in_hand.stashes.note_fuel_moved(@season, season)
      in_hand.refuel(season, orders)
      in_hand.keeps_stops = true
    }
    :set_stock(_, _) => {
      in_hand.refuel_on_same_cans(season, orders)
      in_hand.keeps_stops = true
    }

    // After the rest, any route that's as good may take its place.
    :accept => {
      if @offer?.verdict is some(:reachable(found)) { in_hand.route = copy found }
      in_hand.refuel(season, orders)
    }
    :order_run(_) | :call_off_run => if in_hand.lays_cleared_stocks {
      in_hand.refuel_on_same_cans(season, orders)
    }
    :fly(_) | :wait | :abandon(_) | :call_for_fuel => in_hand.refuel(season, orders)
  }

  in_hand
}

// Whether an action that led to `after` counts as following the route. It has to take the next
// step, and leave fuel for the other stops. With less, the rest of the route can't be flown, so
// `make_plan` drops it.
pub fn Game.is_followed_by_hand(self, action: Action, after: Season) -> Bool {
  @is_next_step(action) and planner.has_fuel(after, routes.stops(after.at, @route()[1..]))
}

// Whether the action takes the route's next step by hand, with whatever fuel is aboard.
fn Game.is_next_step(self, action: Action) -> Bool {
  match @route().first() {
    some(:wait) => action is :wait
    some(:fly(to, _)) => action == :fly(to)
    none => false
  }
}

// The steps that are left of the route. There are none if it has ended, or if no route was found.
pub fn Game.route(self) -> [Step] {
  if @plan is some(plan) { plan.in_hand.route } else { [] }
}

// The season as it will be when the route ends.
pub fn Game.ending(self) -> Season {
  claim if @plan is some(plan) {
    result.spent == @season.spent + fuel_bill(morning(@season), plan.in_hand.route)
      and result.fuel.cans == cans_left(morning(@season), plan.in_hand.route)
  }

  routes.ending(@season, @route())
}

// The route with all that's known of it. It's empty if no route was found.
pub fn Game.in_hand(self) -> InHand { in_hand_of(@plan) }

fn in_hand_of(plan: Plan?) -> InHand { plan?.in_hand else InHand {} }

fn Game.offers(self) -> List<Load> {
  if @offer is some(offer) { [offer.load] + @queue } else { [] }
}

// These depend only on the seed, the day and the strip, so two plays of a seed get the same
// chances.
fn todays_offers(seed: Int, season: Season) -> List<Load> {
  if season.is_over() { return [] }
  var rng = random.stream(seed, season.day * strip_count + Int(season.at))
  loads.offers(season.at, season.day, edit rng)
}

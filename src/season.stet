// The plane, the day and the money, and the rules for changing them.
import ./fuel { Fuel }
import ./loads { Load }
import ./strips { Pounds, Strip }
import ./weather { Weather }

pub const kept_bonus = 100
pub const broken_penalty = 300

// A fuel drop is enough for the longest lane, and costs too much to replace a chain of cans.
pub const drop_pounds = 150
pub const drop_price = 750
pub const drop_days = 2

// The charge for ending the season away from a pump.
pub const recovery_fee = 1000

pub type Refusal =
  | season_over
  | no_lane
  | closed(Strip)
  | overweight(pounds: Int)
  | short_of_fuel(pounds: Int)

pub type Season {
  pub readonly weather: Frozen<Weather>,
  pub readonly day: Int = 1,
  pub readonly at: Strip = :anvil_bay,
  pub readonly fuel: Fuel,
  pub readonly loads: List<Load> = [],
  pub readonly earned: Int = 0,
  pub readonly spent: Int = 0,
  pub readonly promised: Int = 0,
  pub readonly kept: Int = 0,
  pub readonly broken: Int = 0,
}
  // **Every promise counts once.**
  claim @promised == @kept + @broken + @loads.size

  // None is left open when the season ends.
  claim every method {
    if @is_over() and not (old self).is_over() { @loads.is_empty() }
  }

  // **Only a flight earns money or keeps a promise.**
  claim every method {
    @at != old @at or (@earned == old @earned and @kept == old @kept)
  }

  // **The plane only moves by a legal flight,** and nothing else burns fuel.
  claim every method {
    if @at == old @at {
      @fuel.burned == old @fuel.burned
    } else {
      is_legal_flight(old self, @at)
        and (old @at).miles_to(@at) is some(miles)
        and @fuel.burned == old @fuel.burned + miles
        and @fuel.aboard == old @fuel.aboard - miles
    }
  }

  // **No fuel is free,** and none is sold back. A pound costs at least a dollar.
  claim every method { 0 <= @fuel.bought - old @fuel.bought <= @spent - old @spent }

  // **Cans stay where they were left,** until the plane is there again.
  claim every method {
    every strip: Strip {
      strip == old @at or @fuel.stored_at(strip) == (old @fuel).stored_at(strip)
    }
  }

spec fn is_legal_flight(before: Season, to: Strip) -> Bool {
  before.fuel.aboard + before.loads.sum(load => load.weight) <= before.at.limit
    and before.weather.is_open(before.at, before.day)
    and before.weather.is_open(to, before.day)
}

// What the pilot owes for how the day has ended.
spec fn recovery_charge(season: Season) -> Int {
  if season.is_over() and not season.at.has_pump() { 1000 } else { 0 }
}

pub fn Season.new(take weather: Weather) -> Season {
  claim result.fuel.bought == 0 and result.earned == 0 and result.kept == 0

  Season { weather: Frozen.of(weather), fuel: Fuel() }
}

// The season ends when winter reaches the plane, which it does everywhere after the last day.
pub fn Season.is_over(self) -> Bool { @weather.sky(@at, @day) is :winter }

pub fn Season.freight(self) -> Int { @loads.sum(load => load.weight) }

// How much more the plane could take off with here. It's negative if the plane is overweight.
pub fn Season.spare_weight(self) -> Int { @at.limit - @freight() - @fuel.aboard }

// The fuel that's aboard or in cans here.
pub fn Season.fuel_at_hand(self) -> Pounds { @fuel.aboard + @fuel.stored_at(@at) }

pub fn Season.profit(self) -> Int { @earned - @spent }

pub fn Season.score(self) -> Int {
  claim result == @earned - @spent + 100 * @kept - 300 * @broken

  @profit() + kept_bonus * @kept - broken_penalty * @broken
}

// What a load pays if it lands on `day`.
pub fn payment(load: Load, day: Int) -> Int {
  if day <= load.due { load.pay } else { load.pay / 2 }
}

// A load may leave the plane overweight, as long as unloading fuel could put that right.
pub fn Season.accept(edit self, load: Load) {
  claim if fails { identical(self, old self) } else { @loads == old @loads + [load] }
  claim succeeds
    == (not (old self).is_over()
      and (old @loads + [load]).sum(carried => carried.weight) <= @at.limit)

  // An offer is judged with its load aboard, so this mustn't add fuel or time.
  claim identical(self, Season { ..old self, loads: @loads, promised: @promised })

  if @is_over() { fail Refusal.season_over }
  excess = @freight() + load.weight - @at.limit
  if excess > 0 { fail Refusal.overweight(excess) }
  @loads.push(load)
  @promised += 1
}

pub fn Season.abandon(edit self, index: Size) {
  require index < @loads.size
  claim @loads == (old @loads).without(index)
  claim identical(self, Season { ..old self, loads: @loads, broken: @broken })

  @loads.remove(index)
  @broken += 1
}

// Loads or unloads fuel until `amount` is aboard. The cans here are used before any is bought.
pub fn Season.set_fuel(edit self, amount: Pounds) {
  claim succeeds
    == (not (old self).is_over() and (@at.has_pump() or amount <= (old self).fuel_at_hand()))
  claim if fails { identical(self, old self) } else { @fuel.aboard == amount }
  claim match @at.pump_price {
    some(price) => @spent - old @spent == price * (@fuel.bought - old @fuel.bought)
    none => @fuel.bought == old @fuel.bought and @spent == old @spent
  }

  // The pilot never pays for fuel that's already at hand, and none is sold back.
  claim if succeeds {
    @fuel.bought == old @fuel.bought + max(amount - (old self).fuel_at_hand(), 0)
  }

  claim identical(self, Season { ..old self, fuel: @fuel, spent: @spent })

  if @is_over() { fail Refusal.season_over }
  missing = amount - @fuel_at_hand()
  if missing > 0 {
    price = @at.pump_price else fail Refusal.short_of_fuel(missing)
    @fuel.buy(@at, missing)
    @spent += price * missing
  }

  @fuel.transfer(@at, amount)
}

// Flies one lane, which takes the day, and delivers whatever is bound for `to`.
pub fn Season.fly(edit self, to: Strip) {
  claim succeeds
    == (is_legal_flight(old self, to)
      and (old @at).miles_to(to) is some(miles)
      and miles <= old @fuel.aboard)
  claim if fails { identical(self, old self) } else { @at == to and @day == old @day + 1 }
  claim @promised == old @promised
  claim if succeeds {
    @kept == old @kept + (old @loads).count(load => load.to == to and old @day <= load.due)
  }

  // **Every load that lands is paid for,** in full if it's on time, and half if it's late.
  claim if succeeds {
    @earned - old @earned
      == (old @loads)
        .filter(load => load.to == to)
        .sum(load => if load.due < old @day { load.pay / 2 } else { load.pay })
  }

  // The rest stay aboard, and the flight costs nothing but the fuel that it burns.
  claim if succeeds and not @is_over() { @loads == (old @loads).filter(load => load.to != to) }
  claim if succeeds { @spent == old @spent + recovery_charge(self) }
  claim @fuel.bought == old @fuel.bought and @fuel.cans == old @fuel.cans

  if @is_over() { fail Refusal.season_over }
  miles = @at.miles_to(to) else fail Refusal.no_lane
  if not @weather.is_open(@at, @day) { fail Refusal.closed(@at) }
  if not @weather.is_open(to, @day) { fail Refusal.closed(to) }
  if @spare_weight() < 0 { fail Refusal.overweight(-@spare_weight()) }
  if miles > @fuel.aboard { fail Refusal.short_of_fuel(miles - @fuel.aboard) }

  @fuel.burn(miles)
  @at = to
  today = @day
  @earned += @loads.filter(load => load.to == to).sum(load => payment(load, today))
  on_time = @loads.count(load => load.to == to and today <= load.due)
  @kept += on_time
  @broken += @loads.count(load => load.to == to) - on_time
  @loads.retain(load => load.to != to)
  @end_day()
}

pub fn Season.wait(edit self) {
  claim succeeds == not (old self).is_over()
  claim if fails { identical(self, old self) } else { @day == old @day + 1 }
  claim @at == old @at and identical(@fuel, old @fuel) and @promised == old @promised
  claim @is_over() or @loads == old @loads
  claim if succeeds { @spent == old @spent + recovery_charge(self) }

  if @is_over() { fail Refusal.season_over }
  @end_day()
}

// Has another pilot drop cans here. This works in any weather, so nobody is stuck for lack of fuel.
pub fn Season.call_for_fuel(edit self) {
  claim succeeds == not (old self).is_over()
  claim if fails { identical(self, old self) }
  claim if succeeds {
    @fuel.stored_at(@at) == (old @fuel).stored_at(@at) + 150
      and @spent == old @spent + 750 + recovery_charge(self)
  }

  claim @at == old @at and @fuel.aboard == old @fuel.aboard and @promised == old @promised
  claim @day >= old @day
  claim @is_over() or (@day == old @day + 2 and @loads == old @loads)

  if @is_over() { fail Refusal.season_over }
  @fuel.buy(@at, drop_pounds)
  @spent += drop_price
  for _ in 0..drop_days {
    if not @is_over() { @end_day() }
  }
}

fn Season.end_day(edit self) {
  @day += 1
  if not @is_over() { return }
  @broken += @loads.size
  @loads.clear()
  if not @at.has_pump() { @spent += recovery_fee }
}

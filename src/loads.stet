// What people want flown, and what they'll pay.
import random
import ./strips { Pounds, Strip }
import ./weather { last_day }

// `cents` is the pay for each pound, on a trip of 100 miles. `slack` is the most days that a
// deadline allows beyond the fewest that the trip could take.
pub table Kind | title: Str   | cents: Int | slack: Int {
  mail         | "Mail"       | 130        | 6
  groceries    | "Groceries"  | 80         | 5
  passengers   | "Passengers" | 100        | 3
}

// `is_from_town` marks what's only offered at a strip that has a pump.
pub table Cargo | kind: Kind | title: Str | lightest: Pounds | heaviest: Pounds
    | is_from_town: Bool {
  letters     | :mail       | "Love letters"     | 20  | 40  | false
  ballots     | :mail       | "Ballot box"       | 30  | 60  | false
  film        | :mail       | "Movie reels"      | 40  | 80  | false
  books       | :mail       | "Library books"    | 60  | 120 | false
  parcels     | :mail       | "Parcel post"      | 80  | 150 | false
  eggs        | :groceries  | "Fresh eggs"       | 70  | 130 | true
  coffee      | :groceries  | "Coffee and sugar" | 120 | 220 | true
  flour       | :groceries  | "Sacks of flour"   | 200 | 320 | true
  stores      | :groceries  | "Winter stores"    | 300 | 420 | true
  salmon      | :groceries  | "Smoked salmon"    | 100 | 240 | false
  nurse       | :passengers | "District nurse"   | 140 | 190 | false
  teacher     | :passengers | "Teacher and tuba" | 180 | 240 | false
  musher      | :passengers | "Musher and dogs"  | 260 | 340 | false
  prospectors | :passengers | "Two prospectors"  | 340 | 420 | true
}

// It's on time if it lands at `to` on day `due` or before.
pub data Load { cargo: Cargo, weight: Pounds, to: Strip, due: Int, pay: Int }

// The day's offers at a strip, in the order that they're made.
pub fn offers(from: Strip, day: Int, edit rng: random.Rng) -> List<Load> {
  count = if from.has_pump() { rng.between(4, 6) } else { rng.between(0, 2) }
  List
    .filled_by(count, _ => offer(from, day, edit rng))
    .filter(load => day + from.flights_to(load.to) - 1 <= load.due)
}

fn offer(from: Strip, day: Int, edit rng: random.Rng) -> Load {
  cargoes = Cargo.all.filter(cargo => from.has_pump() or not cargo.is_from_town)
  cargo = cargoes[rng.below(cargoes.size)]
  weight = 10 * rng.between(cargo.lightest / 10, cargo.heaviest / 10)
  to = Strip.all[rng.weighted(Strip.all.map(strip => demand(from, strip))) else panic("no demand")]
  soonest = day + from.flights_to(to) - 1
  due = min(soonest + rng.between(1, cargo.kind.slack), last_day)
  Load {
    cargo,
    weight,
    to,
    due,
    pay: fare(cargo.kind, weight, from, to) * rng.between(80, 120) / 500 * 5,
  }
}

// How likely a load is to be bound for `to`. Towns send things everywhere, and the bush mostly
// sends them to town or next door.
fn demand(from: Strip, to: Strip) -> F64 {
  if to == from { return 0.0 }
  if from.has_pump() { return 1.0 }

  if to.has_pump() { 8.0 } else if from.flights_to(to) == 1 { 4.0 } else { 0.5 }
}

// The usual pay in dollars.
fn fare(kind: Kind, weight: Pounds, from: Strip, to: Strip) -> Int {
  miles = from.distance_to(to)
  usual = miles / 2 + weight * kind.cents * (200 + miles) / 30_000
  if from.has_pump() { usual + outback_premium(weight, to) } else { usual }
}

// Few pilots can take a load that crowds out the fuel for its round trip, so each such pound pays
// extra. This is what makes a chain of cans worth building.
fn outback_premium(weight: Pounds, to: Strip) -> Int {
  dollars_a_pound = 18
  dollars_a_pound * max(weight + 2 * to.distance_to_pump() - Strip.anvil_bay.limit, 0)
}

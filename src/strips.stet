// The country: its airstrips, and the lanes that a plane can fly between them in a day.

// A weight. The plane burns a pound of fuel a mile, so this measures distances too.
pub type Pounds = Int where it >= 0

pub const strip_count = 12

// The strips, from south to north. `limit` is the most fuel and freight that can take off there,
// and `pump_price` is in dollars a pound.
pub table Strip | title: Str     | limit: Pounds | pump_price: Int? | east: Int {
  anvil_bay     | "Anvil Bay"    | 900           | 1                | 45
  brant_spit    | "Brant Spit"   | 750           | none             | 10
  cinder_town   | "Cinder Town"  | 750           | 2                | 88
  dogleg        | "Dogleg"       | 850           | none             | 54
  eider_lake    | "Eider Lake"   | 650           | none             | 18
  fiddler_bar   | "Fiddler Bar"  | 800           | none             | 46
  grubstake     | "Grubstake"    | 700           | none             | 78
  hardtack      | "Hardtack"     | 550           | none             | 5
  icebox_pass   | "Icebox Pass"  | 650           | none             | 52
  jawbone       | "Jawbone"      | 500           | none             | 95
  kettle_ridge  | "Kettle Ridge" | 500           | none             | 24
  last_lantern  | "Last Lantern" | 450           | none             | 70
}

pub data Lane { south: Strip, north: Strip, miles: Pounds }

pub const lanes: List<Lane> = [
  Lane { south: :anvil_bay, north: :brant_spit, miles: 90 },
  Lane { south: :anvil_bay, north: :cinder_town, miles: 120 },
  Lane { south: :anvil_bay, north: :dogleg, miles: 100 },
  Lane { south: :brant_spit, north: :dogleg, miles: 110 },
  Lane { south: :brant_spit, north: :eider_lake, miles: 110 },
  Lane { south: :cinder_town, north: :dogleg, miles: 100 },
  Lane { south: :cinder_town, north: :grubstake, miles: 150 },
  Lane { south: :dogleg, north: :fiddler_bar, miles: 100 },
  Lane { south: :eider_lake, north: :fiddler_bar, miles: 100 },
  Lane { south: :eider_lake, north: :hardtack, miles: 120 },
  Lane { south: :fiddler_bar, north: :grubstake, miles: 110 },
  Lane { south: :fiddler_bar, north: :icebox_pass, miles: 120 },
  Lane { south: :grubstake, north: :jawbone, miles: 150 },
  Lane { south: :hardtack, north: :kettle_ridge, miles: 120 },
  Lane { south: :icebox_pass, north: :kettle_ridge, miles: 110 },
  Lane { south: :icebox_pass, north: :last_lantern, miles: 130 },
  Lane { south: :jawbone, north: :last_lantern, miles: 130 },
]

pub fn Strip.has_pump(self) -> Bool { @pump_price is not none }

// The strips that have no pump, from Last Lantern down.
pub const bush: List<Strip> = Strip.all.filter(strip => not strip.has_pump()).reversed()

// Each title begins with a different letter, which stands for the strip on the chart.
pub fn Strip.initial(self) -> Str { @title.first_bytes(1) }

pub fn Strip.lane_to(self, other: Strip) -> Lane? {
  lanes.first_where(
    lane => (lane.south == self and lane.north == other)
      or (lane.south == other and lane.north == self)
  )
}

// Returns none if no lane joins the two.
pub fn Strip.miles_to(self, other: Strip) -> Pounds? { @lane_to(other)?.miles }

pub fn Strip.neighbors(self) -> List<Strip> {
  Strip.all.filter(other => @miles_to(other) is not none)
}

// The fewest flights between two strips, whatever the weather, the weight and the fuel.
pub fn Strip.flights_to(self, other: Strip) -> Int { fewest_flights[Int(self)][Int(other)] }

pub fn Strip.flights_to_pump(self) -> Int { fewest_flights_to_pump[Int(self)] }

// The fewest miles between two strips, by any lanes.
pub fn Strip.distance_to(self, other: Strip) -> Int { fewest_miles[Int(self)][Int(other)] }

pub fn Strip.distance_to_pump(self) -> Int { fewest_miles_to_pump[Int(self)] }

const pumps: List<Strip> = Strip.all.filter(strip => strip.has_pump())
const fewest_flights: List<List<Int>> = Strip.all.map(strip => least_costs([strip], _ => 1))
const fewest_flights_to_pump: List<Int> = least_costs(pumps, _ => 1)

const fewest_miles: List<List<Int>> =
  Strip.all.map(strip => least_costs([strip], lane => lane.miles))

const fewest_miles_to_pump: List<Int> = least_costs(pumps, lane => lane.miles)

// For each strip, the least that it costs to get there from any of `starts`.
fn least_costs(starts: [Strip], cost: fn(Lane) -> Int) -> List<Int> {
  most = lanes.sum(lane => cost(lane))
  var costs: List<Int> = Strip.all.map(strip => if starts.has(strip) { 0 } else { most })
  for _ in 0..strip_count {
    for lane in lanes {
      (south, north) = (Int(lane.south), Int(lane.north))
      costs[south] = min(costs[south], costs[north] + cost(lane))
      costs[north] = min(costs[north], costs[south] + cost(lane))
    }
  }

  costs
}

// Where all the fuel is. Only this module can make fuel, move it or burn it.
import ./strips { Pounds, Strip, bush, strip_count }

pub type Fuel {
  pub readonly bought: Pounds = 0,
  pub readonly aboard: Pounds = 0,
  // What's stored at each strip, in the order of `Strip.all`.
  pub readonly cans: [Pounds; strip_count] = [0; strip_count],
  pub readonly burned: Pounds = 0,
}
  // **Every pound is accounted for.** What was bought is aboard, stored somewhere or burned.
  claim @bought == @aboard + @cans.sum() + @burned

pub fn Fuel.new() -> Fuel {
  claim result.bought == 0

  Fuel {}
}

pub fn Fuel.stored_at(self, strip: Strip) -> Pounds { @cans[Int(strip)] }

pub fn Fuel.stored_in_bush(self) -> Int { bush.sum(strip => @stored_at(strip)) }

// New fuel arrives in cans on the ground.
pub fn Fuel.buy(edit self, strip: Strip, amount: Pounds) {
  @bought += amount
  @cans[Int(strip)] += amount
}

// Moves fuel between the plane and the cans at `strip`, until `amount` is aboard.
pub fn Fuel.transfer(edit self, strip: Strip, amount: Pounds) {
  proved require amount <= @aboard + @stored_at(strip)

  @cans[Int(strip)] += @aboard - amount
  @aboard = amount
}

pub fn Fuel.burn(edit self, amount: Pounds) {
  proved require amount <= @aboard

  @aboard -= amount
  @burned += amount
}

test "fuel that's bought at one strip can be left at another" {
  var fuel = Fuel()
  fuel.buy(:anvil_bay, 500)
  fuel.transfer(:anvil_bay, 450)
  fuel.burn(100)
  fuel.transfer(:dogleg, 120)
  expect (fuel.bought, fuel.aboard, fuel.burned) == (500, 120, 100)
  expect (fuel.stored_at(:anvil_bay), fuel.stored_at(:dogleg)) == (50, 230)
}

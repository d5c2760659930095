// What a leg costs, in cogs. The player pays for one leg, and the game's copies are free.
import ./geometry { Hole }
import ./leg { Leg }

pub const pin_price = 2

// A rod costs one cog for each stretch of this many centimeters that it begins.
pub const cm_per_cog = 5

pub data Bill { rod_prices: List<Int>, for_rods: Int, for_pins: Int, total: Int }

fn rod_price(a: Hole, b: Hole) -> Int {
  spec squared_length = (a.x - b.x) * (a.x - b.x) + (a.y - b.y) * (a.y - b.y)

  // The price covers the whole rod, and one cog less wouldn't.
  claim squared_length <= (5 * result) * (5 * result)
  claim result == 1 or (5 * (result - 1)) * (5 * (result - 1)) < squared_length

  // No rod is free.
  claim 1 <= result <= 40
  claim never panics
  claim terminates

  (across, up) = (a.x - b.x, a.y - b.y)
  var price = 1
  while (price * cm_per_cog) * (price * cm_per_cog) < across * across + up * up { price += 1 }
  price
}

pub fn bill_for(leg: Leg) -> Bill {
  claim result.rod_prices
    == leg.rods.map(rod => rod_price(leg.pins[rod.from].at, leg.pins[rod.to].at))
  claim result.for_rods == result.rod_prices.sum() and result.for_pins == 2 * leg.pins.size
  claim result.total == result.for_rods + result.for_pins

  rod_prices = leg.rods.map(rod => rod_price(leg.pins[rod.from].at, leg.pins[rod.to].at))
  (for_rods, for_pins) = (rod_prices.sum(), leg.pins.size * pin_price)
  Bill { rod_prices, for_rods, for_pins, total: for_rods + for_pins }
}

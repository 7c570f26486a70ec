// An order is checked once a second, but the water moves all the time. This proves that her
// stability and lean limits aren't broken between two steps. Both tanks slosh throughout, so the
// heeling moment changes evenly, and the stiffness is least at one end or the other. Her freeboard
// and least draft are judged only at the steps.
import ../geometry { Block, Density, Liters }
import ../limits { Limits, slope_scale }
import ../ship { Route, Ship, can_shift }
import ../stability { Stability }
import ../tank { Tank }
import ./within_limits { is_stable, is_upright }

// The most by which her stiffness between two steps can fall short of a straight line between them,
// since the moment of the water in each of the two tanks is rounded to a whole gram-millimeter. On
// the sample ship, this much stiffness is a five-billionth of a millimeter of GM.
const max_shortfall = 2

pub spec fn is_stable_and_upright(limits: Limits, state: Stability) -> Bool {
  is_stable(limits, state) and is_upright(limits, state)
}

pub spec fn is_safe_but_for_rounding(limits: Limits, state: Stability) -> Bool {
  across = state.stiffness_across + max_shortfall
  along = state.stiffness_along + max_shortfall
  min(across, along) >= limits.min_gm.units * state.displacement
    and state.weight.starboard.abs() * slope_scale <= limits.max_slope * across
}

pub spec fn pumped(ship: Ship, route: Route, shift: Int) -> Stability {
  require can_shift(ship, route, shift)

  ship.shifted(route, shift, :running).stability()
}

// The harm: a ship within those two limits at two steps goes past one at some liter between them.
pub proof fn is_safe_between(ship: Ship, route: Route, low: Int, shift: Int, high: Int) {
  require low < shift < high, can_shift(ship, route, low), can_shift(ship, route, high)
  require is_stable_and_upright(ship.limits, pumped(ship, route, low))
  require is_stable_and_upright(ship.limits, pumped(ship, route, high))
  claim is_safe_but_for_rounding(ship.limits, pumped(ship, route, shift))

  from = ship.tanks[route.from]
  to = ship.tanks[route.to]
  density = ship.density()
  water_moment_is_convex(
    from.size,
    density,
    from.liters - high,
    from.liters - shift,
    from.liters - low,
  )
  water_moment_is_convex(to.size, density, to.liters + low, to.liters + shift, to.liters + high)
  effect_of_pumping(ship, route, low, shift)
  effect_of_pumping(ship, route, high, shift)
  limits_are_convex(
    ship.limits,
    pumped(ship, route, low),
    pumped(ship, route, shift),
    pumped(ship, route, high),
    high - shift,
    shift - low,
  )
}

// The moment about a tank's floor of this much water.
spec fn moment_of_liters(size: Block, liters: Liters, density: Density) -> Int {
  size.water_moment(liters * density, density, :floor)
}

// The moment about their floors of the water in both tanks.
spec fn water_moments(ship: Ship, route: Route, shift: Int) -> Int {
  require can_shift(ship, route, shift)

  from = ship.tanks[route.from]
  to = ship.tanks[route.to]
  moment_of_liters(from.size, from.liters - shift, ship.density())
    + moment_of_liters(to.size, to.liters + shift, ship.density())
}

// Her stiffness changes only by the water that's lifted, and never by more or less sloshing.
proof fn effect_of_pumping(ship: Ship, route: Route, first: Int, second: Int) {
  require can_shift(ship, route, first), can_shift(ship, route, second)

  spec from = ship.tanks[route.from].floor_center
  spec to = ship.tanks[route.to].floor_center
  spec before = pumped(ship, route, first)
  spec after = pumped(ship, route, second)
  spec heeled =
    (second - first) * (ship.density() * (to.starboard_m.units - from.starboard_m.units))
  spec lifted = (second - first) * (ship.density() * (to.up_m.units - from.up_m.units))
    + (water_moments(ship, route, second) - water_moments(ship, route, first))
  claim after.displacement == before.displacement
  claim after.weight.starboard == before.weight.starboard + heeled
  claim after.stiffness_across == before.stiffness_across - lifted
  claim after.stiffness_along == before.stiffness_along - lifted

  only_two_tanks_change(ship, route, first)
  only_two_tanks_change(ship, route, second)
  effect_on_tank(ship.tanks[route.from], ship.density(), -first, -second)
  effect_on_tank(ship.tanks[route.to], ship.density(), first, second)
}

proof fn only_two_tanks_change(ship: Ship, route: Route, shift: Int) {
  require can_shift(ship, route, shift)

  spec from = ship.tanks[route.from]
  spec to = ship.tanks[route.to]
  spec density = ship.density()
  claim ship.shifted(route, shift, :running).ballast_moments()
    == ship.ballast_moments()
      .minus(from.moments(density).plus(to.moments(density)))
      .plus(from.after_gaining(-shift, :running).moments(density))
      .plus(to.after_gaining(shift, :running).moments(density))
}

proof fn effect_on_tank(tank: Tank, density: Density, first: Int, second: Int) {
  require tank.can_gain(first), tank.can_gain(second)

  spec before = tank.after_gaining(first, :running).moments(density)
  spec after = tank.after_gaining(second, :running).moments(density)
  claim after.slosh_across == before.slosh_across and after.slosh_along == before.slosh_along
  spec water_before = moment_of_liters(tank.size, tank.liters + first, density)
  spec water_after = moment_of_liters(tank.size, tank.liters + second, density)
  claim after.starboard - before.starboard
    == (second - first) * (density * tank.floor_center.starboard_m.units)
  claim after.up - before.up
    == (second - first) * (density * tank.floor_center.up_m.units) + (water_after - water_before)
}

proof fn water_moment_is_convex(
  size: Block,
  density: Density,
  low: Liters,
  middle: Liters,
  high: Liters,
) {
  require low < middle < high
  claim (high - low) * (moment_of_liters(size, middle, density) - 1)
    <= (high - middle) * moment_of_liters(size, low, density)
      + (middle - low) * moment_of_liters(size, high, density)

  scale = density * density * geometry.cubic_mm_per_liter
  squares_are_convex(scale, 2 * size.area() * density, low, middle, high)
}

spec fn square_over(liters: Int, scale: Int, divisor: Int) -> Int {
  require divisor > 0

  liters * liters * scale / divisor
}

proof fn squares_are_convex(scale: Int, divisor: Int, low: Int, middle: Int, high: Int) {
  require scale > 0, divisor > 0, 0 <= low < middle < high

  spec a = high - middle
  spec b = middle - low
  spec at_low = square_over(low, scale, divisor)
  spec at_middle = square_over(middle, scale, divisor)
  spec at_high = square_over(high, scale, divisor)
  claim (a + b) * (at_middle - 1) <= a * at_low + b * at_high

  // Before rounding, a chord lies above the parabola by this much.
  prove a * low * low + b * high * high - (a + b) * middle * middle == a * b * (a + b)
  prove a * b * (a + b) >= 0
  prove (a + b) * (divisor * at_middle) <= (a + b) * (middle * middle * scale)
  prove a * (low * low * scale) <= a * (divisor * (at_low + 1))
  prove b * (high * high * scale) <= b * (divisor * (at_high + 1))
}

// `middle` is no worse than an average of the other two, in which they have the weights a and b.
proof fn limits_are_convex(
  limits: Limits,
  low: Stability,
  middle: Stability,
  high: Stability,
  a: Int,
  b: Int,
) {
  require a > 0, b > 0, is_stable_and_upright(limits, low), is_stable_and_upright(limits, high)
  require low.displacement == middle.displacement, high.displacement == middle.displacement
  require (a + b) * middle.weight.starboard == a * low.weight.starboard + b * high.weight.starboard
  require (a + b) * (middle.stiffness_across + max_shortfall)
    >= a * low.stiffness_across + b * high.stiffness_across
  require (a + b) * (middle.stiffness_along + max_shortfall)
    >= a * low.stiffness_along + b * high.stiffness_along
  claim is_safe_but_for_rounding(limits, middle)

  least = limits.min_gm.units * middle.displacement

  // Each end has the least stiffness that she may, on both axes.
  prove a * least <= a * low.stiffness_across and b * least <= b * high.stiffness_across
  prove a * least <= a * low.stiffness_along and b * least <= b * high.stiffness_along

  // These are the most heeling moment that she may have, to either side.
  most = limits.max_slope * (middle.stiffness_across + max_shortfall)
  most_low = limits.max_slope * low.stiffness_across
  most_high = limits.max_slope * high.stiffness_across

  // The average of the ends' bounds is no more than the middle's.
  prove limits.max_slope * (a * low.stiffness_across + b * high.stiffness_across)
    <= limits.max_slope * ((a + b) * (middle.stiffness_across + max_shortfall))

  // Each end is within its own bound, so their average is within the bound for the middle.
  prove -a * most_low <= a * (low.weight.starboard * slope_scale) <= a * most_low

  // The same holds at the other end.
  prove -b * most_high <= b * (high.weight.starboard * slope_scale) <= b * most_high
  prove -(a + b) * most <= (a + b) * (middle.weight.starboard * slope_scale) <= (a + b) * most
}

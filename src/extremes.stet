// The worst readings at any step of a plan that's allowed. Each is rounded as a poll would show it.
import ./geometry { Meters, Millimeters }
import ./judging { are_allowed }
import ./leg { Leg, Legs, has_water_for, ship_before }
import ./limits { Degrees }
import ./readings
import ./ship { Ship }
import ./stability { Stability }
import ./walk { Walk }

// The lean has no sign.
pub data Extremes { peak_lean: Degrees, lowest_gm: Meters, lowest_freeboard: Millimeters }

pub fn Extremes.of(legs: Legs, start: Ship) -> Extremes {
  proved require are_allowed(legs, 0, start, legs.size)

  // She's at rest before the first step, and is no worse then than she is at that step.
  var ship = start, worst = Extremes.at(start.stability())
  for at, leg in legs {
    invariant ship == ship_before(legs, 0, start, at)

    worst.include_leg(leg, ship)
    ship = leg.ship_at_end(ship)
  }

  worst
}

fn Extremes.at(state: Stability) -> Extremes {
  lean = readings.lean(state) else panic("a ship within her limits has a lean")
  freeboard = readings.freeboard(state) else panic("a ship within her limits has a freeboard")
  Extremes { peak_lean: lean.abs(), lowest_gm: readings.gm(state), lowest_freeboard: freeboard }
}

fn Extremes.include(edit self, state: Stability) {
  step = Extremes.at(state)
  @peak_lean = max(@peak_lean, step.peak_lean)
  @lowest_gm = min(@lowest_gm, step.lowest_gm)
  @lowest_freeboard = min(@lowest_freeboard, step.lowest_freeboard)
}

fn Extremes.include_leg(edit self, leg: Leg, start: Ship) {
  proved require has_water_for(leg, start)

  :order(order) = leg else return @include(start.stability())
  walk = Walk(order, start)
  for second in 0..=order.seconds() { @include(walk.stability_at(second)) }
}

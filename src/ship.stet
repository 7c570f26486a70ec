// The hull, tanks and pumps at one instant.
import ./hull { Hull }
import ./moments { Moments }
import ./pump { Pump }
import ./stability { Limits, Stability }
import ./tank { Tank }

pub const max_tanks = 64
pub const max_pumps = 64

pub type Tanks = List<Tank> where it.size <= max_tanks

pub data Ship { hull: Hull, limits: Limits, tanks: Tanks, pumps: List<Pump> }

pub fn Ship.ballast_liters(self) -> Int { @tanks.sum(tank => tank.liters) }

// The liters of water that the ship displaces.
pub fn Ship.displacement(self) -> Int { @hull.weight_in_liters() + @ballast_liters() }

pub fn Ship.ballast_moments(self) -> Moments {
  Moments {
    forward: @tanks.sum(tank => tank.moments().forward),
    starboard: @tanks.sum(tank => tank.moments().starboard),
    up: @tanks.sum(tank => tank.moments().up),
    slosh_across: @tanks.sum(tank => tank.moments().slosh_across),
    slosh_along: @tanks.sum(tank => tank.moments().slosh_along),
  }
}

pub fn Ship.stability(self) -> Stability {
  Stability.of(@hull, @displacement(), @ballast_moments())
}

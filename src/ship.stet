// The hull and its tanks at one instant.
must not panic

import ./hull { Hull }
import ./tank { Tank }

pub const max_tanks = 64

pub type Tanks = List<Tank> where it.size <= max_tanks

pub data Ship { hull: Hull, tanks: Tanks }

pub fn Ship.ballast_liters(self) -> Int { @tanks.sum(tank => tank.liters) }

// The liters of water that the ship displaces.
pub fn Ship.displacement(self) -> Int { @hull.weight_in_liters() + @ballast_liters() }

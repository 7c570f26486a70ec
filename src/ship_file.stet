// The JSON file that describes a ship, and the checks that she could be built and would float.
import json { Json }
import ./geometry { Block, Liters, Point }
import ./hull { Hull }
import ./limits { Limit, Limits, MaxLean, MinGm }
import ./proofs/within_limits { is_safe }
import ./pump { Pump }
import ./ship { Ship, Tanks }
import ./tank { Name, Tank }

pub data LimitsEntry { min_gm_m: MinGm, max_lean_deg: MaxLean }
pub data TankEntry { name: Name, size: Block, floor_center: Point, liters: Liters }

pub data ShipFile { hull: Hull, limits: LimitsEntry, tanks: List<TankEntry>, pumps: List<Pump> }
pub ShipFile is Json

pub type Flaw =
  | too_many_tanks
  | too_many_pumps
  | repeated_name(Text)
  | overfilled(Text)
  | outside_hull(Text)
  | overlap(Text, Text)
  | piped_to_nothing(pump: Text, tank: Text)
  | bad_piping(Text)
  | sinks
  | impossible_center_of_gravity
  | starts_unsafe(Limit)

pub Flaw is Shown {
  fn text(self) -> LogLine {
    match self {
      :too_many_tanks => "there are more than {ship.max_tanks} tanks"
      :too_many_pumps => "there are more than {ship.max_pumps} pumps"
      :repeated_name(name) => "the name {name} is used twice"
      :overfilled(name) => "tank {name} has more water than it can hold"
      :outside_hull(name) => "tank {name} isn't inside the hull"
      :overlap(first, second) => "tanks {first} and {second} overlap"
      :piped_to_nothing(pump, name) => "pump {pump} is piped to {name}, which isn't a tank"
      :bad_piping(pump) => "pump {pump} has to list two or more tanks, each once"
      :sinks => "the ship is too heavy to float"
      :impossible_center_of_gravity =>
        "the hull's center of gravity is below the keel, or beyond the hull's ends or sides"
      :starts_unsafe(limit) => "the ship starts past her {limit.word} limit"
    }
  }
}

// Each tank is as its entry says, with no pump running and its sensor working.
spec fn are_as_listed(tanks: [Tank], entries: [TankEntry]) -> Bool {
  tanks.size == entries.size and every at, entry in entries {
    tanks[at].name == entry.name
      and tanks[at].size == entry.size
      and tanks[at].floor_center == entry.floor_center
      and tanks[at].liters == entry.liters
      and tanks[at].pumping is :stopped
      and tanks[at].sensor is :working
  }
}

spec fn have_own_names(entries: [TankEntry]) -> Bool {
  every at in 0..entries.size {
    every earlier in 0..at { entries[earlier].name != entries[at].name }
  }
}

// The point is on the hull's bottom, edges included, or any way straight above it.
spec fn is_over_the_bottom(point: Point, hull: Block) -> Bool {
  point.up_m >= 0
    and -hull.length_m.units <= 2 * point.forward_m.units <= hull.length_m.units
    and -hull.width_m.units <= 2 * point.starboard_m.units <= hull.width_m.units
}

pub fn ShipFile.to_ship(self) -> Ship {
  claim if succeeds {
    result.hull == @hull
      and result.pumps == Frozen.of(@pumps)
      and result.limits.min_gm == @limits.min_gm_m
      and result.limits.max_lean == @limits.max_lean_deg
      and are_as_listed(result.tanks, @tanks)
  }

  // The harms: a command could mean either of two tanks, or she starts past a limit.
  claim if succeeds {
    have_own_names(@tanks) and is_safe(result.limits, result.stability())
  }

  // An impossible center of gravity never loads, and is reported ahead of a limit.
  claim if succeeds { is_over_the_bottom(@hull.center_of_gravity, @hull.size) }
  claim if fails Flaw(:starts_unsafe(_)) { is_over_the_bottom(@hull.center_of_gravity, @hull.size) }
  claim if fails Flaw(:impossible_center_of_gravity) {
    not is_over_the_bottom(@hull.center_of_gravity, @hull.size)
  }

  limits = Limits(@limits.min_gm_m, @limits.max_lean_deg)
  loaded = Ship { hull: @hull, limits, tanks: build_tanks(@hull, @tanks), pumps: Frozen.of(@pumps) }
  check_pumps(@pumps, @tanks)
  if not loaded.stability().floats() { fail Flaw.sinks }
  check_center_of_gravity(@hull)

  // Every order would be refused at its first step.
  if limits.broken_by(loaded.stability()) is some(limit) { fail Flaw.starts_unsafe(limit) }
  loaded
}

fn build_tanks(hull: Hull, entries: [TankEntry]) -> Tanks {
  claim if succeeds { are_as_listed(result, entries) and have_own_names(entries) }

  if entries.size > ship.max_tanks { fail Flaw.too_many_tanks }

  keel = Point { forward_m: 0, starboard_m: 0, up_m: 0 }
  for at, entry in entries {
    space = space_of(entry.size, entry.floor_center)
    if not space_of(hull.size, keel).encloses(space) { fail Flaw.outside_hull(entry.name) }
    for earlier in entries[..at] {
      if earlier.name == entry.name { fail Flaw.repeated_name(entry.name) }
      if space_of(earlier.size, earlier.floor_center).overlaps(space) {
        fail Flaw.overlap(earlier.name, entry.name)
      }
    }
  }

  entries.map(entry => {
    Tank.filled(entry.name, entry.size, entry.floor_center, entry.liters)
      else fail Flaw.overfilled(entry.name)
  })
}

fn check_pumps(pumps: [Pump], tanks: [TankEntry]) {
  if pumps.size > ship.max_pumps { fail Flaw.too_many_pumps }

  for at, pump in pumps {
    if pumps[..at].any(earlier => earlier.name == pump.name) { fail Flaw.repeated_name(pump.name) }
    if pump.tanks.size < 2 or Set.of(pump.tanks).size != pump.tanks.size {
      fail Flaw.bad_piping(pump.name)
    }

    for name in pump.tanks {
      if not tanks.any(entry => entry.name == name) { fail Flaw.piped_to_nothing(pump.name, name) }
    }
  }
}

// It may be above the deck, since a tall superstructure can put it there.
fn check_center_of_gravity(hull: Hull) {
  center = hull.center_of_gravity
  if center.up_m < 0
      or 2 * center.forward_m.units.abs() > hull.size.length_m.units
      or 2 * center.starboard_m.units.abs() > hull.size.width_m.units {
    fail Flaw.impossible_center_of_gravity
  }
}

// Where a block begins and ends on each axis. These are half millimeters, so that a block of odd
// length can be centered exactly.
data Space { low: [Int; 3], high: [Int; 3] }

fn space_of(size: Block, floor_center: Point) -> Space {
  forward = 2 * floor_center.forward_m.units
  starboard = 2 * floor_center.starboard_m.units
  floor = 2 * floor_center.up_m.units
  Space {
    low: [forward - size.length_m.units, starboard - size.width_m.units, floor],
    high: [
      forward + size.length_m.units,
      starboard + size.width_m.units,
      floor + 2 * size.height_m.units,
    ],
  }
}

fn Space.encloses(self, other: Space) -> Bool {
  every axis in 0..3 {
    @low[axis] <= other.low[axis] and other.high[axis] <= @high[axis]
  }
}

fn Space.overlaps(self, other: Space) -> Bool {
  every axis in 0..3 {
    @low[axis] < other.high[axis] and other.low[axis] < @high[axis]
  }
}

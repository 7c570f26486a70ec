// The sample ship and a few others, for every module's tests.
import json
import ./geometry { Block, Extent, Point }
import ./hull { Hull }
import ./pump { Pump }
import ./ship { Ship }
import ./ship_file { LimitsEntry, ShipFile, TankEntry }

pub const bothnia_json: [u8] = embed "../ships/bothnia.json"

pub fn bothnia_file() -> ShipFile {
  json.decode_strict<ShipFile>(bothnia_json) catch e { panic("the sample can't be read: {e}") }
}

pub fn bothnia() -> Ship {
  bothnia_file().to_ship() catch e { panic("the sample is flawed: {e}") }
}

// The sample ship with a much lighter hull, so that she draws only 1.315 m.
pub fn light_file() -> ShipFile {
  var file = bothnia_file()
  file.hull.weight_kg = 1_000_000
  file
}

// The sample ship with a lower and heavier hull, so that she has only 0.552 m of freeboard.
pub fn deep_file() -> ShipFile {
  var file = bothnia_file()
  file.hull.size.height_m = 9.5
  file.hull.weight_kg = 14_500_000
  file.hull.center_of_gravity.up_m = 7.5
  file
}

// With a height of 5.45 m, 120,000 liters to either side take her deck exactly to the water.
pub fn round_file(height: Extent) -> ShipFile {
  size = Block { length_m: 30, width_m: 4, height_m: 4 }
  ShipFile {
    hull: Hull {
      size: Block { length_m: 100, width_m: 20, height_m: height },
      weight_kg: 9_520_000,
      center_of_gravity: Point { forward_m: 0, starboard_m: 0, up_m: 5 },
      water_kg_per_m3: 1_000,
    },
    limits: LimitsEntry { min_gm_m: 0.5, max_lean_deg: 10 },
    tanks: [
      TankEntry {
        name: "port",
        size,
        floor_center: Point { forward_m: 0, starboard_m: -8, up_m: 1 },
        liters: 240_000,
      },
      TankEntry {
        name: "starboard",
        size,
        floor_center: Point { forward_m: 0, starboard_m: 8, up_m: 1 },
        liters: 240_000,
      },
    ],
    pumps: [Pump { name: "heeling", liters_per_second: 2_000, tanks: ["port", "starboard"] }],
  }
}

// That hull with no ballast. With a height of 5.6 m, she lies with her deck exactly at the water.
pub fn leaning_file(height: Extent) -> ShipFile {
  var file = round_file(height)
  file.tanks = []
  file.pumps = []
  file.hull.weight_kg = 10_000_000
  file.hull.center_of_gravity = Point { forward_m: 0, starboard_m: 0.1, up_m: 7.5 }
  file
}

// The sample ship, for every module's tests.
import json
import ./ship { Ship }
import ./ship_file { ShipFile }

pub const bothnia_json: [u8] = embed "../ships/bothnia.json"

pub fn bothnia_file() -> ShipFile {
  json.decode_strict<ShipFile>(bothnia_json) catch e { panic("the sample can't be read: {e}") }
}

pub fn bothnia() -> Ship {
  bothnia_file().to_ship() catch e { panic("the sample is flawed: {e}") }
}

// The sample ship with a much lighter hull, so that she draws only 1.315 m.
pub fn light_file() -> ShipFile {
  var file = bothnia_file()
  file.hull.weight_kg = 1_000_000
  file
}

// The sample ship with a lower and heavier hull, so that she has only 0.552 m of freeboard.
pub fn deep_file() -> ShipFile {
  var file = bothnia_file()
  file.hull.size.height_m = 9.5
  file.hull.weight_kg = 14_500_000
  file.hull.center_of_gravity.up_m = 7.5
  file
}

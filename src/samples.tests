// The sample ship, for every module's tests.
import json
import ./ship { Ship }
import ./ship_file { ShipFile }

pub const bothnia_json: [u8] = embed "../ships/bothnia.json"

pub fn bothnia_file() -> ShipFile {
  json.decode_strict<ShipFile>(bothnia_json) catch e { panic("the sample can't be read: {e}") }
}

pub fn bothnia() -> Ship {
  bothnia_file().to_ship() catch e { panic("the sample is flawed: {e}") }
}

// Which ships' files the server starts with, and what it says of the others.
import json
import server/scenarios
import ../geometry { Meters, Point }
import ../samples { bothnia_file, bothnia_json, deep_file, leaning_file, light_file }
import ./console { ask, expect_rejected, with_ship }

test "a flawed ship file stops the server from starting" with scenarios {
  (sound, flawed, words) = each(
    (`"liters": 0`, `"liters": 360001`, "bottom-aft"),
    (`"liters": 0`, `"liter": 0`, "liter"),
    (`"liters": 0`, `"liters": -1`, "liters"),
    (`"min_gm_m": 0.5`, `"min_gm_m": 0`, "min_gm_m"),
    (`"max_lean_deg": 6`, `"max_lean_deg": 30.01`, "max_lean_deg"),
    (`"liters_per_second": 500`, `"liters_per_second": 0`, "liters_per_second"),
  )
  expect_rejected(bothnia_json.replace(sound, flawed), words)
}

test "the server names the tank or the pump that's flawed" with scenarios {
  (sound, flawed, words) = each(
    (
      `"bottom-aft","size":{"length_m":12.000`,
      `"bottom-aft","size":{"length_m":12.001`,
      "tanks bottom-fore and bottom-aft overlap",
    ),
    (
      `"port","size":{"length_m":25.000,"width_m":3.000`,
      `"port","size":{"length_m":25.000,"width_m":3.001`,
      "tank port isn't inside the hull",
    ),
    (`"liters":360000`, `"liters":360001`, "tank bottom-fore has more water than it can hold"),
    (`"name":"stern"`, `"name":"bow"`, "the name bow is used twice"),
    (`["port","starboard"]`, `["port","sea"]`, "pump heeling is piped to sea, which isn't a tank"),
    (`["port","starboard"]`, `["port"]`, "pump heeling has to list two or more tanks, each once"),
  )
  expect_rejected(json.encode(bothnia_file()).replace(sound, flawed), words)
}

test "a ship that floats level with her whole deck at the water is too heavy" with scenarios {
  var file = bothnia_file()
  file.hull.weight_kg = 19_899_000
  expect_rejected(json.encode(file), "the ship is too heavy to float")
}

test "a ship that's a kilogram lighter loads, but can't lean" with scenarios {
  var file = bothnia_file()
  file.hull.weight_kg = 19_898_999
  with_ship(file, () => {
    expect ask("mate", "STATUS")
      == "OK lean=0.00 trim=0.000 draft=12.000 gm=1.081 alarm=none pumps=idle"
    expect ask("mate", "STABILITY").ends_with(" freeboard=0.000 least_draft=11.999")
    expect ask("mate", "TRANSFER port starboard 1") == "ERR freeboard second=1 freeboard=-0.001"
  })
}

test "a ship that starts with her deck wet or her bottom dry stops the server" with scenarios {
  (sound, forward, limit) =
    each((deep_file(), 1_000, "freeboard"), (light_file(), 35_000, "least-draft"))
  var file = sound
  file.hull.center_of_gravity.forward_m = Meters.units(forward)
  expect_rejected(json.encode(file), "starts past her {limit} limit")
}

test "a ship may be loaded with the edge of her deck exactly at the water" with scenarios {
  with_ship(leaning_file(5.6), () => {
    expect ask("mate", "STATUS")
      == "OK lean=3.44 trim=0.000 draft=5.000 gm=1.666 alarm=none pumps=idle"
    expect ask("mate", "STABILITY").ends_with(" freeboard=0.000 least_draft=4.400")
  })
}

test "a ship that's loaded with it a millimeter under stops the server" with scenarios {
  expect_rejected(json.encode(leaning_file(5.599)), "starts past her freeboard limit")
}

// With the last two she would also start past a limit.
test "an impossible center of gravity stops the server from starting" with scenarios {
  var file = bothnia_file()
  file.hull.center_of_gravity = each(
    Point { forward_m: 0, starboard_m: 0, up_m: -8.6 },
    Point { forward_m: 0, starboard_m: 0, up_m: -0.001 },
    Point { forward_m: 60, starboard_m: 0, up_m: 8.6 },
    Point { forward_m: 0, starboard_m: -11.001, up_m: 8.6 },
  )
  expect_rejected(json.encode(file), "center of gravity")
}

test "her center of gravity may be on the keel" with scenarios {
  var file = bothnia_file()
  file.hull.center_of_gravity.up_m = 0
  with_ship(file, () => {
    expect ask("mate", "STATUS").ends_with(" alarm=none pumps=idle")
  })
}

test "her center of gravity may be above the deck" with scenarios {
  var file = light_file()
  file.hull.center_of_gravity.up_m = 13
  with_ship(file, () => {
    expect ask("mate", "STATUS")
      == "OK lean=0.00 trim=0.000 draft=1.315 gm=23.756 alarm=none pumps=idle"
  })
}

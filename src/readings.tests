// The expected numbers were worked out separately, from the textbook formulas for a box.
import ./hull { Hull }
import ./limits { Limit }
import ./replies
import ./safety { Breach }
import ./samples { bothnia, bothnia_file }
import ./ship { Route, Ship }
import ./ship_file

// The sample ship, with other levels in her six tanks.
fn loaded(liters: [Int; 6]) -> Stability {
  var file = bothnia_file()
  for at, amount in liters { file.tanks[at].liters = amount }
  file.to_ship().stability()
}

test "the sample ship floats level" {
  state = bothnia().stability()

  // 10,560 m3 over 80 m by 22 m.
  expect draft(state) == 6.000
  expect lean(state) == 0.00
  expect trim(state) == 0.000

  // KG is 82,929 m4 / 10,560 m3. KM is 6 / 2 + 22 * 22 / (12 * 6), or 9.722 m. The four partly
  // full tanks have 1,112.5 m4 of free surface.
  expect arm(state, state.weight.up) == 7.853
  expect arm(state, state.slosh_loss()) == 0.105
  expect gm(state) == 1.763
}

test "she leans toward the heavier side" {
  // 950 m4 of heeling moment, against 18,591.8 m4 of stiffness, is 2.925 degrees.
  expect lean(loaded([250_000, 350_000, 150_000, 210_000, 360_000, 0])) == 2.93
  expect lean(loaded([350_000, 250_000, 150_000, 210_000, 360_000, 0])) == -2.93
}

test "water in the bow puts the bow down" {
  // 7,200 m4 of trimming moment, against 879,178 m4 of stiffness, over 80 m.
  state = loaded([300_000, 300_000, 250_000, 110_000, 360_000, 0])
  expect trim(state) == 0.655
}

test "a barge that's weaker fore and aft still leans by her stiffness across" {
  var file = bothnia_file()
  file.tanks = []
  file.pumps = []
  file.hull = Hull {
    size: geometry.Block { length_m: 10, width_m: 20, height_m: 4 },
    weight_kg: 400_000,
    center_of_gravity: geometry.Point { forward_m: 0.1, starboard_m: 0.5, up_m: 3 },
    water_kg_per_m3: 1_000,
  }

  // She draws 2 m, so GM is 1 + 20 * 20 / 24 - 3, or 14.667 m, across, and 2.167 m fore and aft.
  // By the weaker one, she would lean 13 degrees.
  barge = file.to_ship()
  expect replies.status(barge, :idle)
    == "OK lean=1.96 trim=0.462 draft=2.000 gm=2.166 alarm=none pumps=idle"
  expect replies.stability(barge)
    .starts_with("OK cg_forward=0.100 cg_starboard=0.500 cg_up=3.000 slosh_loss=0.000 gm=2.166 ")
}

test "the loss to sloshing is what comes off her GM, though she's weaker fore and aft" {
  var file = bothnia_file()
  file.hull = Hull {
    size: geometry.Block { length_m: 20, width_m: 20, height_m: 4 },
    weight_kg: 773_000,
    center_of_gravity: geometry.Point { forward_m: 0, starboard_m: 0, up_m: 8 },
    water_kg_per_m3: 1_000,
  }

  file.pumps = []
  file.tanks = [
    ship_file.TankEntry {
      name: "keel",
      size: geometry.Block { length_m: 18, width_m: 3, height_m: 0.5 },
      floor_center: geometry.Point { forward_m: 0, starboard_m: 0, up_m: 0 },
      liters: 27_000,
    },
  ]

  // She displaces 800 m3. The full tank's free surface would be 3 * 18 * 18 * 18 / 12, or 1,458 m4,
  // fore and aft, and only 40.5 m4 across.
  barge = file.to_ship()
  expect replies.stability(barge).contains(" slosh_loss=0.000 gm=9.928 ")
  expect replies.stability(barge.with_sensor(0, :failed)).contains(" slosh_loss=1.823 gm=8.105 ")
}

test "a trim is shown up to her length, by the bow or by the stern" {
  side = each(1, -1)
  var state = bothnia().stability()
  state.weight.forward = side * state.stiffness_along
  expect trim(state) == Meters.units(side * 80_000)
  expect freeboard(state) == -34_000 and least_draft(state) == -34_000
  state.weight.forward += side
  expect trim(state) is none
  expect freeboard(state) is none and least_draft(state) is none
}

test "one liter out of place makes both wide tanks slosh" {
  // Each has 12 * 20 * 20 * 20 / 12, or 8,000 m4, of free surface.
  expect gm(bothnia().shifted(Route { from: 4, to: 5 }, 1, :stopped).stability()) == 0.248
}

test "a ship with no stability has no lean or trim" {
  var state = bothnia().stability()
  stiffness = each(stability.max_overstatement, 1, 0, -1)
  if each(true, false) {
    state.stiffness_across = stiffness
  } else {
    state.stiffness_along = stiffness
  }

  expect lean(state) is none
  expect trim(state) is none
  expect freeboard(state) is none and least_draft(state) is none
}

test "her trim and her lean are added up before anything is rounded" {
  (bow, side) = (each(1, -1), each(1, -1))
  var state = bothnia().stability()
  state.stiffness_along = 120_000 * 7_000_000_000_001
  state.stiffness_across = 33_000 * 9_000_000_000_001

  // She dips by 1,000 and a third millimeters at one end, and 4,999 and two thirds at one side.
  state.weight.forward = bow * 3_001 * 7_000_000_000_001
  state.weight.starboard = side * 14_999 * 9_000_000_000_001
  expect freeboard(state) == 0 and least_draft(state) == 0

  if each(true, false) { state.weight.forward += bow } else { state.weight.starboard += side }
  expect freeboard(state) == -1 and least_draft(state) == -1
}

test "the largest ship has a freeboard, even with next to no stability" {
  var ship = bothnia()
  ship.tanks = []
  ship.hull = Hull {
    size: geometry.Block { length_m: 500, width_m: 500, height_m: 500 },
    weight_kg: 100_000_000_000,
    center_of_gravity: geometry.Point { forward_m: 0, starboard_m: 250, up_m: 252.083 },
    water_kg_per_m3: 1_000,
  }

  // She draws 400 m, and has a third of a millimeter of GM.
  expect replies.stability(ship).ends_with(" freeboard=-187499900.000 least_draft=-187499600.000")
  ship.hull.center_of_gravity.up_m = 252.084
  expect replies.stability(ship).ends_with(" freeboard=unstable least_draft=unstable")

  var state = ship.stability()
  least = i128(stability.max_overstatement + 1)
  state.stiffness_across = least
  state.stiffness_along = least
  expect freeboard(state) == 100_000 + (-250_000 * state.weight.starboard).floor_div(least)
}

test "a reading is past its limit exactly when the ship is" {
  max_lean = Degrees.units(each(1..=3_000))  // every limit that a ship's file may have
  side = each(1, -1)
  limits = Limits(0.5, max_lean)
  var state = bothnia().stability()
  at_limit = state.stiffness_across * limits.max_slope / slope_scale
  for (heeling, is_past) in [(at_limit, false), (at_limit + 1, true)] {
    state.weight.starboard = side * heeling
    expect (limits.broken_by(state) == :lean) == is_past
    expect ((lean(state) else panic("she's stable")).abs() > max_lean) == is_past
  }

  state.weight.starboard = 0
  state.stiffness_across = 500 * 10_560_000 * 1_005
  expect gm(state) == 0.5 and limits.broken_by(state) is none
  state.stiffness_across -= 1
  expect gm(state) == 0.499 and limits.broken_by(state) == :stability
}

test "she may touch the water with her deck, or leave it with her bottom, and go no further" {
  // She draws 6 m. With a hull 12 m high, both limits are broken at once.
  (height, dip, limit) = each(
    (11_000, 5_000, Limit.freeboard),
    (12_000, 6_000, Limit.freeboard),
    (13_000, 6_000, Limit.least_draft),
  )
  limits = bothnia().limits
  var state = bothnia().stability()
  state.hull.height_m = Meters.units(height)
  state.stiffness_along = 40_000 * 1_000_000_000
  state.weight.forward = dip * 1_000_000_000
  expect limits.broken_by(state) is none
  state.weight.starboard = each(1, -1)
  expect limits.broken_by(state) == limit

  state.weight.starboard = state.stiffness_across
  expect limits.broken_by(state) == :lean
  state.stiffness_across = 1
  expect limits.broken_by(state) == :stability
}

test "a trim of more than her length is past her freeboard limit, however high her hull" {
  limits = bothnia().limits
  var state = bothnia().stability()
  state.hull.height_m = 500
  state.displacement = 440_000_000 * 1_005  // She draws 250 m.
  state.stiffness_across = state.stiffness_along
  state.weight.forward = state.stiffness_along
  expect limits.broken_by(state) is none

  state.weight.forward += 1
  expect limits.broken_by(state) == :freeboard
  expect replies.refused(:unsafe(Breach { limit: :freeboard, second: 3, state }), limits)
    == "ERR freeboard second=3 freeboard=unstable"
}

test "any ship has readings, however strange her sizes" (ship: Ship) {
  expect replies.status(ship, :idle).starts_with("OK lean=")
  expect replies.stability(ship).starts_with("OK cg_forward=")
}

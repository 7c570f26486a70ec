import ./geometry { Meters }
import ./samples { bothnia, bothnia_file }

// Loads the sample ship after one change to her file.
fn load_with(change: fn(edit ShipFile)) -> Ship {
  var file = bothnia_file()
  change(edit file)
  file.to_ship()
}

test "the sample loads, though her tanks touch each other and the hull" {
  expect bothnia().ballast_liters() == 1_320_000
  expect bothnia().displacement() == 10_560_000 * 1_005
}

test "a tank can't stick out of the hull by a millimeter" {
  expect load_with(file => file.tanks[0].size.width_m = 3.001) fails :outside_hull("port")
  expect load_with(file => file.tanks[2].floor_center.up_m = 5.001) fails :outside_hull("bow")
  expect load_with(file => file.tanks[3].size.length_m = 8.001) fails :outside_hull("stern")
}

test "tanks can't share space or a name" {
  expect load_with(file => file.tanks[5].size.length_m = 12.001) fails :overlap(
    "bottom-fore",
    "bottom-aft",
  )
  expect load_with(file => file.tanks[3].name = "bow") fails :repeated_name("bow")
}

test "a tank can't start with more than it holds" {
  expect load_with(file => file.tanks[4].liters = 360_001) fails :overfilled("bottom-fore")
}

test "a ship whose deck would be awash is rejected" {
  expect load_with(file => file.hull.weight_kg = 19_899_000) fails :sinks
}

test "a ship floats if her deck is above the water by less than a liter's worth" {
  var file = samples.leaning_file(5)
  file.hull.size.length_m = 100.001
  file.hull.size.width_m = 20.001
  file.hull.center_of_gravity.starboard_m = 0

  // The hull encloses 10,000,600.005 liters.
  file.hull.weight_kg = 10_000_600
  _ = file.to_ship()
  file.hull.weight_kg += 1
  expect file.to_ship() fails :sinks
}

test "a ship has at most 64 tanks and 64 pumps" {
  expect load_with(file => file.pumps = List.filled(65, file.pumps[0])) fails :too_many_pumps
  expect load_with(file => file.tanks = List.filled(65, file.tanks[0])) fails :too_many_tanks
}

test "a pump has its own name, and joins two or more real tanks" {
  expect load_with(file => file.pumps[1].name = "heeling") fails :repeated_name("heeling")
  expect load_with(file => file.pumps[0].tanks = ["port"]) fails :bad_piping("heeling")
  expect load_with(file => file.pumps[0].tanks = ["port", "port"]) fails :bad_piping("heeling")
  expect load_with(file => file.pumps[0].tanks = ["port", "sea"]) fails :piped_to_nothing(
    "heeling",
    "sea",
  )
}

test "a ship has to start within her limits" {
  expect load_with(file => file.hull.center_of_gravity.up_m = 11) fails :starts_unsafe(:stability)
  expect load_with(file => file.hull.center_of_gravity.starboard_m = 1) fails :starts_unsafe(:lean)
}

test "a ship can be unstable fore and aft, though she's stiff from side to side" {
  expect load_with(file => {
    file.hull.size = Block { length_m: 10, width_m: 160, height_m: 12 }
    file.tanks = []
    file.pumps = []
  }) fails :starts_unsafe(:stability)
}

test "the center of gravity may be on the keel, an end or a side, and not a millimeter beyond" {
  side = each(1, -1)
  (forward, starboard, up) = each((1, 0, 0), (0, 1, 0), (0, 0, -1))

  // The water in the opposite corner keeps her nearly level.
  var file = bothnia_file()
  file.hull.weight_kg = 1_005
  file.hull.size = Block { length_m: 4, width_m: 3, height_m: 2 }
  file.hull.center_of_gravity = Point {
    forward_m: Meters.units(side * 2_000),
    starboard_m: Meters.units(side * 1_500),
    up_m: 0,
  }

  file.pumps = []
  file.tanks = [
    TankEntry {
      name: "corner",
      size: Block { length_m: 1, width_m: 1, height_m: 2 },
      floor_center: Point {
        forward_m: Meters.units(-side * 1_500),
        starboard_m: Meters.units(-side * 1_000),
        up_m: 0,
      },
      liters: 1_400,
    },
  ]
  _ = file.to_ship()

  edit center = file.hull.center_of_gravity
  center.forward_m += Meters.units(side * forward)
  center.starboard_m += Meters.units(side * starboard)
  center.up_m += Meters.units(up)
  expect file.to_ship() fails :impossible_center_of_gravity
}

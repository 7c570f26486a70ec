// Makes up lopsided ships with six tanks, which start within their limits but not by much.
import random { Rng }
import ./geometry { Block, Meters, Point }
import ./hull { Hull }
import ./limits { Degrees }
import ./model { Model, Place, meters }
import ./pump { Pump }
import ./ship_file { LimitsEntry, ShipFile, TankEntry }

pub fn random_ship(seed: u64) -> ShipFile {
  var rng = random.new(seed)
  loop {
    file = any_ship(edit rng)
    if expected_flaw(file) is none { return file }
  }
}

// Some words from the message with which the server should reject her, by the model's figures.
fn expected_flaw(file: ShipFile) -> Text? {
  (size, center) = (file.hull.size, file.hull.center_of_gravity)
  figures = Model(file).figures()
  if figures.draft >= meters(size.height_m) { return "too heavy to float" }
  if center.up_m < 0
      or meters(center.forward_m).abs() > meters(size.length_m) / 2.0
      or meters(center.starboard_m).abs() > meters(size.width_m) / 2.0 {
    return "center of gravity"
  }

  "past her {try Model(file).broken_limit(figures)} limit"
}

// She's within her stability and lean limits, but her deck may be wet or her bottom dry.
fn any_ship(edit rng: Rng) -> ShipFile {
  hull = random_hull(edit rng)
  var tanks = List<TankEntry>()
  for place in 0..6 { tanks.push(random_tank(edit rng, hull.size, place)) }

  // Every ship can heel, and the other pumps are piped at random.
  var pumps: List<Pump> = [Pump { name: "heeling", liters_per_second: 2_000, tanks: ["t0", "t1"] }]
  for at in 0..3 {
    pumps.push(Pump {
      name: "p{at}",
      liters_per_second: [700, 2_000, 1_000_000][rng.below(3)],
      tanks: rng.sample(tanks.map(tank => tank.name), rng.between(2, 5)),
    })
  }

  limits = LimitsEntry { min_gm_m: 0.001, max_lean_deg: 30 }
  var file = ShipFile { hull, limits, tanks, pumps }
  balance(edit rng, edit file)
  file
}

fn millimeters(edit rng: Rng, low: Int, high: Int) -> Meters {
  Meters.units(rng.between(low, high))
}

// Half of these are wider than they're long, so that her weaker axis is often fore and aft. A third
// are deeply loaded.
fn random_hull(edit rng: Rng) -> Hull {
  width = rng.between(15_000, 30_000)
  percent = if rng.chance(0.5) { rng.between(80, 99) } else { rng.between(100, 300) }
  length = width * percent / 100
  draft = if rng.below(3) == 0 { rng.between(8, 10) } else { rng.between(2, 5) }
  cubic_meters = length * width * draft / 1_000_000
  density = rng.between(900, 1_300)
  Hull {
    size: Block { length_m: Meters.units(length), width_m: Meters.units(width), height_m: 12 },
    weight_kg: cubic_meters * density,
    center_of_gravity: Point { forward_m: 0, starboard_m: 0, up_m: 0 },
    water_kg_per_m3: density,
  }
}

// The hull has three rows of two cells, and each tank is somewhere inside its own.
fn random_tank(edit rng: Rng, hull: Block, place: Place) -> TankEntry {
  (cell_length, cell_width) = (hull.length_m.units / 3, hull.width_m.units / 2)
  size = Block {
    length_m: millimeters(edit rng, cell_length / 3, cell_length - 1_000),
    width_m: millimeters(edit rng, cell_width / 3, cell_width - 1_000),
    height_m: millimeters(edit rng, 1_000, 6_000),
  }

  (forward, starboard) = ((place / 2 - 1) * cell_length, (place % 2 * 2 - 1) * cell_width / 2)
  floor_center = Point {
    forward_m: millimeters(edit rng, forward - 400, forward + 400),
    starboard_m: millimeters(edit rng, starboard - 400, starboard + 400),
    up_m: millimeters(edit rng, 0, 6_000),
  }

  capacity = size.capacity()
  liters = match rng.below(4) {
    0 => 0
    1 => capacity
    else => rng.between(0, capacity)
  }

  TankEntry { name: "t{place}", size, floor_center, liters }
}

// Moves the hull's weight until she's nearly level and has little GM, and sets her limits close by.
fn balance(edit rng: Rng, edit file: ShipFile) {
  loose = Model(file).figures()
  hull_liters = file.hull.weight_kg * 1_000 / file.hull.water_kg_per_m3
  leverage = F64(hull_liters + file.tanks.sum(tank => tank.liters)) / F64(hull_liters)
  gm = [0.05, 0.3, 1.5][rng.below(3)]
  file.hull.center_of_gravity = Point {
    forward_m: nearest(leverage * (gm * (rng.float() - 0.5) - loose.cg_forward)),
    starboard_m: nearest(leverage * (gm * (rng.float() - 0.5) / 10.0 - loose.cg_starboard)),
    up_m: nearest(leverage * (loose.gm() - gm)),
  }

  lean = (Model(file).figures().lean().abs() * 100.0).ceil().to_int() else panic("it's an angle")
  file.limits = LimitsEntry {
    min_gm_m: nearest(gm * (0.1 + 0.8 * rng.float())),
    max_lean_deg: Degrees.units(lean + rng.between(1, 2_000)),
  }
}

fn nearest(meters: F64) -> Meters {
  Meters.units((meters * 1_000.0).round().to_int() else panic("it's a length on a ship"))
}

test "some random ships are weaker across, and some fore and aft" {
  ships = List.filled_by(100, seed => Model(random_ship(u64(seed))).figures())
  expect 25 <= ships.count(figures => figures.gm_along < figures.gm_across) <= 75
}

test "each of the four limits is the first to stop a transfer on some random ships" {
  var limits = List<Text>()
  for seed in 0..200 {
    var model = Model(random_ship(u64(seed)))
    liters = max(min(model.levels[0], model.capacity(1) - model.levels[1]), 1)
    if model.order(0, 1, liters, 0) is :unsafe(limit, _, _) { limits.push(limit) }
  }

  for limit in ["stability", "lean", "freeboard", "least-draft"] {
    expect limits.count(found => found == limit) >= 3
  }
}

test "a random ship is rejected just when the model finds a flaw, and for that flaw" {
  var rng = random.new(u64(each(0..500)))
  file = any_ship(edit rng)
  _ = file.to_ship() catch flaw {
    expect expected_flaw(file) is some(words) and "{flaw}".contains(words)
    return
  }

  expect expected_flaw(file) is none
}

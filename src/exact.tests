// Works out README.md's formulas in fractions, with nothing rounded, and compares the program's
// readings and verdicts with them. Lengths are in millimeters, and weights in grams.
import big { Integer }
import random { Rng }
import ./geometry { Block, Meters, Point }
import ./hull { Hull }
import ./limits { Limits }
import ./readings
import ./ship { Ship }
import ./tank { Tank }

type Fraction { top: Integer, bottom: Integer }

fn Fraction.new(top: Int, bottom: Int = 1) -> Fraction {
  Fraction { top: Integer.from_int(top), bottom: Integer.from_int(bottom) }
}

fn Fraction.plus(self, other: Fraction) -> Fraction {
  top = @top.mul(other.bottom).add(other.top.mul(@bottom))
  Fraction { top, bottom: @bottom.mul(other.bottom) }
}

fn Fraction.minus(self, other: Fraction) -> Fraction { @plus(other.times(Fraction(-1))) }

fn Fraction.times(self, other: Fraction) -> Fraction {
  Fraction { top: @top.mul(other.top), bottom: @bottom.mul(other.bottom) }
}

fn Fraction.over(self, other: Fraction) -> Fraction {
  Fraction { top: @top.mul(other.bottom), bottom: @bottom.mul(other.top) }
}

fn Fraction.sign(self) -> Int { @top.sign() * @bottom.sign() }

fn Fraction.abs(self) -> Fraction { Fraction { top: @top.abs(), bottom: @bottom.abs() } }

fn Fraction.floor(self) -> i128 {
  @top.div_rounded(@bottom, :floor)?.to_i128() else panic("it's a length on a ship")
}

fn Fraction.is_whole(self) -> Bool {
  @top.div_rounded(@bottom, :floor) == @top.div_rounded(@bottom, :ceiling)
}

fn exactly(length: Meters) -> Fraction { Fraction(length.units) }

fn half(length: Fraction) -> Fraction { length.times(Fraction(1, 2)) }

// The moment of inertia of a rectangle that tilts about a line along its `axis`.
fn inertia(axis: Meters, span: Meters) -> Fraction {
  Fraction(axis.units * span.units, 12).times(Fraction(span.units * span.units))
}

// The center of gravity is `forward` and `starboard` of amidships.
type Figures {
  hull: Block,
  grams: Fraction,
  forward: Fraction,
  starboard: Fraction,
  draft: Fraction,
  gm_across: Fraction,
  gm_along: Fraction,
}

fn Figures.of(ship: Ship) -> Figures {
  (hull, center) = (ship.hull.size, ship.hull.center_of_gravity)
  grams_per_mm3 = Fraction(ship.hull.water_kg_per_m3, 1_000_000)
  var grams = Fraction(ship.hull.weight_kg * 1_000)
  var forward = grams.times(exactly(center.forward_m))
  var starboard = grams.times(exactly(center.starboard_m))
  var up = grams.times(exactly(center.up_m))
  var across = inertia(hull.length_m, hull.width_m), along = inertia(hull.width_m, hull.length_m)
  for tank in ship.tanks {
    (size, floor) = (tank.size, tank.floor_center)
    water = Fraction(tank.liters * ship.hull.water_kg_per_m3)
    depth = Fraction(tank.liters * 1_000_000, size.length_m.units * size.width_m.units)
    grams = grams.plus(water)
    forward = forward.plus(water.times(exactly(floor.forward_m)))
    starboard = starboard.plus(water.times(exactly(floor.starboard_m)))
    up = up.plus(water.times(exactly(floor.up_m).plus(half(depth))))
    if tank.sloshes() {
      across = across.minus(inertia(size.length_m, size.width_m))
      along = along.minus(inertia(size.width_m, size.length_m))
    }
  }

  volume = grams.over(grams_per_mm3)
  draft = volume.over(Fraction(hull.length_m.units * hull.width_m.units))
  kb_less_kg = half(draft).minus(up.over(grams))
  Figures {
    hull,
    grams,
    forward: forward.over(grams),
    starboard: starboard.over(grams),
    draft,
    gm_across: kb_less_kg.plus(across.over(volume)),
    gm_along: kb_less_kg.plus(along.over(volume)),
  }
}

fn Figures.gm(self) -> Fraction {
  if @gm_across.minus(@gm_along).sign() < 0 { @gm_across } else { @gm_along }
}

// There's none if she has no GM, or trims by more than her length.
fn Figures.dip(self) -> Fraction? {
  if @gm().sign() <= 0 or @forward.abs().minus(@gm_along).sign() > 0 { return none }
  trim = exactly(@hull.length_m).times(@forward.abs().over(@gm_along))
  half(trim).plus(half(exactly(@hull.width_m)).times(@starboard.abs().over(@gm_across)))
}

fn Figures.freeboard(self) -> Fraction? { exactly(@hull.height_m).minus(@draft).minus(try @dip()) }

fn Figures.least_draft(self) -> Fraction? { @draft.minus(try @dip()) }

// The most that rounding may add to her GM: 130 gram-millimeters over her weight.
fn Figures.rounding(self) -> Fraction { Fraction(130).over(@grams) }

fn Figures.at_best(self) -> Figures {
  gm_across = @gm_across.plus(@rounding())
  Figures { ..copy self, gm_across, gm_along: @gm_along.plus(@rounding()) }
}

fn expect_between(shown: i128?, least: Fraction?, most: Fraction?) {
  if least is some(exact) { expect shown is some(reading) and reading >= exact.floor() }
  if shown is some(reading) { expect most is some(bound) and reading <= bound.floor() }
}

// She's never judged worse than she is, and better only by the rounding.
fn expect_exact(ship: Ship) {
  exact = Figures.of(ship)
  best = exact.at_best()
  state = ship.stability()
  expect_between(readings.gm(state).units, exact.gm(), best.gm())
  if exact.gm().sign() <= 0 {
    expect readings.lean(state) is none and readings.trim(state) is none
    expect readings.freeboard(state) is none and readings.least_draft(state) is none
  }

  // A GM that could be all rounding may count as none.
  if exact.gm().minus(exact.rounding()).sign() <= 0 { return }
  expect_between(readings.freeboard(state), exact.freeboard(), best.freeboard())
  expect_between(readings.least_draft(state), exact.least_draft(), best.least_draft())

  broken = ship.limits.broken_by(state)
  if exact.keeps(ship.limits) { expect broken is none or broken == :lean }
  if not best.keeps(ship.limits) { expect broken is not none }
}

// This leaves out the lean, which has its own rule.
fn Figures.keeps(self, limits: Limits) -> Bool {
  @gm().minus(exactly(limits.min_gm)).sign() >= 0
    and (@freeboard()?.sign() else -1) >= 0
    and (@least_draft()?.sign() else -1) >= 0
}

fn pick(edit rng: Rng, choices: [Int]) -> Int { choices[rng.below(choices.size)] }

fn round_length(edit rng: Rng, meters: [Int]) -> Meters {
  Meters.units(1_000 * pick(edit rng, meters))
}

fn floor_length(millimeters: Fraction) -> Meters { Meters.units(Int(millimeters.floor())) }

fn round_tank(edit rng: Rng) -> Tank {
  size = Block {
    length_m: round_length(edit rng, [10, 20, 25, 40]),
    width_m: round_length(edit rng, [2, 4, 5]),
    height_m: 4,
  }

  floor_center = Point {
    forward_m: round_length(edit rng, [-10, 0, 10]),
    starboard_m: round_length(edit rng, [-3, 0, 3]),
    up_m: round_length(edit rng, [0, 1]),
  }

  liters = pick(edit rng, [0, 20_000, 40_000, 80_000])
  Tank.filled("round", size, floor_center, liters) else panic("the smallest tank holds that")
}

fn moved(point: Point, step: Point) -> Point {
  Point {
    forward_m: point.forward_m + step.forward_m,
    starboard_m: point.starboard_m + step.starboard_m,
    up_m: point.up_m + step.up_m,
  }
}

// The tanks move with the hull's weight, so that her center of gravity moves by just this step.
fn move_weight(edit ship: Ship, step: Point) {
  ship.hull.center_of_gravity = moved(ship.hull.center_of_gravity, step)
  for edit tank in ship.tanks {
    tank = Tank.filled(tank.name, tank.size, moved(tank.floor_center, step), tank.liters)
      else panic("it held that before")
  }
}

// A ship of round numbers, which is aimed at a round GM and dip, and has her limits as tight as
// they go. Where the millimeters come out even, she's exactly at those limits.
fn round_ship(seed: u64) -> Ship {
  var rng = random.new(seed)
  size = Block {
    length_m: round_length(edit rng, [50, 80, 100]),
    width_m: round_length(edit rng, [12, 15, 20, 30]),
    height_m: 12,
  }

  var tanks = List<Tank>()
  for _ in 0..rng.below(3) { tanks.push(round_tank(edit rng)) }
  draft = pick(edit rng, [1_500, 2_500, 3_000, 5_000])
  density = pick(edit rng, [1_000, 1_025, 1_200])
  liters = size.area() * draft / 1_000_000 - tanks.sum(tank => tank.liters)
  var ship = Ship {
    hull: Hull {
      size,
      weight_kg: liters * pick(edit rng, [density, density, 1_000]) / 1_000,
      center_of_gravity: Point { forward_m: 0, starboard_m: 0, up_m: 0 },
      water_kg_per_m3: density,
    },
    limits: Limits(0.5, 30),
    tanks,
    pumps: Frozen.of([]),
  }

  gm = Fraction(pick(edit rng, [0, 1_500, 2_000, 3_000, 5_000]), 3)
  rise = floor_length(Figures.of(ship).gm().minus(gm))
  move_weight(edit ship, Point { forward_m: 0, starboard_m: 0, up_m: rise })

  // She dips by leaning or by trimming, and sometimes until her bottom leaves the water.
  raised = Figures.of(ship)
  twice_dip = Fraction(2 * pick(edit rng, [-draft, -600, 0, 450, draft]))
  var forward = Fraction(0), starboard = Fraction(0)
  if rng.chance(0.5) {
    forward = twice_dip.times(raised.gm_along).over(exactly(size.length_m))
  } else {
    starboard = twice_dip.times(raised.gm_across).over(exactly(size.width_m))
  }

  move_weight(edit ship, Point {
    forward_m: floor_length(forward.minus(raised.forward)),
    starboard_m: floor_length(starboard.minus(raised.starboard)),
    up_m: 0,
  })

  aimed = Figures.of(ship)
  ship.limits = Limits(max(floor_length(aimed.gm()), 0.001), 30)
  if aimed.freeboard() is some(spare) and spare.sign() > 0 {
    ship.hull.size.height_m -= floor_length(spare)
  }

  ship
}

test "a ship at her limits is within them, and a millimeter past one she isn't" {
  var ship = round_ship(u64(each(0..4_000)))
  expect_exact(ship)
  ship.hull.size.height_m -= 0.001
  expect_exact(ship)
  ship.hull.size.height_m += 0.001
  ship.limits = Limits(ship.limits.min_gm + 0.001, 30)
  expect_exact(ship)
}

test "many of those ships are exactly at each limit, or have a GM of exactly zero" {
  ships = List.filled_by(4_000, seed => Figures.of(round_ship(u64(seed))))
  expect ships.count(ship => ship.gm().sign() > 0 and ship.gm().is_whole()) >= 20
  expect ships.count(ship => ship.gm().sign() == 0) >= 20
  expect ships.count(ship => ship.freeboard()?.sign() == 0) >= 20
  expect ships.count(ship => ship.least_draft()?.sign() == 0) >= 20
}

test "any ship is judged by her exact figures, however strange her sizes" (ship: Ship) {
  expect_exact(ship)
}

// A plain model of a rehearsal on any ship with six tanks. It works in meters and floats from the
// textbook formulas, and calls none of the program's code.
import ./geometry { Meters }
import ./ship_file { ShipFile }

pub type Place = Int where 0 <= it < 6  // a tank's position in the ship's file
type Levels = [Int; 6]

pub data Model {
  file: ShipFile,
  levels: Levels,
  failed: [Bool; 6] = [false; 6],
  pumped: List<Place> = [],
  to_come: List<Levels> = [],  // the levels after each second that's left of the order or leg
  ending: Text = "idle",       // what the pumps show once nothing is left to come
  plan: Text? = none,
  leg: Int = 1,
  later: List<Course> = [],    // the plan's legs after this one
  typed: List<TypedLeg> = [],  // all the legs that the run began with
}

// What one leg will do. A wait pumps no tanks.
pub data Course { pumped: List<Place>, to_come: List<Levels> }

pub type TypedLeg = order(from: Place, to: Place, liters: Int, cycles: Int) | wait(Int)

pub fn Model.new(file: ShipFile) -> Model {
  var levels = [0; 6]
  for at, tank in file.tanks { levels[at] = tank.liters }
  Model { file, levels }
}

// What an officer should read, before it's rounded.
pub data Figures {
  cg_forward: F64,
  cg_starboard: F64,
  cg_up: F64,
  gm_if_frozen: F64,  // her GM if none of the water could slosh
  gm_across: F64,
  gm_along: F64,
  draft: F64,
  trim: F64,
  dip: F64,
  freeboard: F64,
  is_steady: Bool,  // Without this, the trim, dip and freeboard mean nothing.
}

pub fn Figures.gm(self) -> F64 { min(@gm_across, @gm_along) }

pub fn Figures.lean(self) -> F64 { (@cg_starboard / @gm_across).atan().to_degrees() }

pub fn Figures.least_draft(self) -> F64 { @draft - @dip }

pub fn meters(length: Meters) -> F64 { F64(length.units) / 1_000.0 }

pub fn Model.name(self, place: Place) -> Str { @file.tanks[place].name }

pub fn Model.capacity(self, place: Place) -> Int {
  size = @file.tanks[place].size
  size.length_m.units * size.width_m.units * size.height_m.units / 1_000_000
}

fn Model.figures_at(self, levels: Levels, pumped: [Place]) -> Figures {
  hull = @file.hull
  var volume = F64(hull.weight_kg) / F64(hull.water_kg_per_m3)
  var forward = volume * meters(hull.center_of_gravity.forward_m)
  var starboard = volume * meters(hull.center_of_gravity.starboard_m)
  var up = volume * meters(hull.center_of_gravity.up_m)
  var surface_across = 0.0, surface_along = 0.0
  for at, tank in @file.tanks {
    (length, width) = (meters(tank.size.length_m), meters(tank.size.width_m))
    water = F64(levels[at]) / 1_000.0
    volume += water
    forward += water * meters(tank.floor_center.forward_m)
    starboard += water * meters(tank.floor_center.starboard_m)
    up += water * (meters(tank.floor_center.up_m) + water / (length * width) / 2.0)
    if 0 < levels[at] < @capacity(at) or @failed[at] or pumped.has(at) {
      surface_across += length * width.powi(3) / 12.0
      surface_along += width * length.powi(3) / 12.0
    }
  }

  (length, beam) = (meters(hull.size.length_m), meters(hull.size.width_m))
  draft = volume / (length * beam)
  frozen_across = draft / 2.0 + beam * beam / (12.0 * draft) - up / volume
  frozen_along = draft / 2.0 + length * length / (12.0 * draft) - up / volume
  gm_along = frozen_along - surface_along / volume
  gm_across = frozen_across - surface_across / volume
  trim = length * forward / volume / gm_along
  dip = trim.abs() / 2.0 + beam / 2.0 * (starboard / volume / gm_across).abs()
  Figures {
    cg_forward: forward / volume,
    cg_starboard: starboard / volume,
    cg_up: up / volume,
    gm_if_frozen: min(frozen_across, frozen_along),
    gm_across,
    gm_along,
    draft,
    trim,
    dip,
    freeboard: meters(hull.size.height_m) - draft - dip,
    is_steady: gm_across > 0.0 and gm_along > 0.0 and trim.abs() <= length,
  }
}

pub fn Model.figures(self) -> Figures {
  @figures_at(@levels, if @to_come.is_empty() { [] } else { @pumped[..] })
}

pub fn Model.broken_limit(self, figures: Figures) -> Text? {
  if figures.gm() < meters(@file.limits.min_gm_m) { return "stability" }

  // NOTES.md has the limit's tangent rounded down to a millionth.
  tangent = (F64(@file.limits.max_lean_deg.units) / 100.0).to_radians().tan()
  max_slope = (tangent * 1_000_000.0).floor() / 1_000_000.0
  if (figures.cg_starboard / figures.gm_across).abs() > max_slope { return "lean" }
  if not figures.is_steady or figures.freeboard < 0.0 { return "freeboard" }
  if figures.least_draft() < 0.0 { "least-draft" } else { none }
}

// A refusal for a limit goes on to show a reading, which is rounded from these figures.
pub type Answer = exactly(Text) | unsafe(limit: Text, second: Size, Figures)

// With no cycles, the order is a transfer.
pub fn Model.order(edit self, from: Place, to: Place, liters: Int, cycles: Int) -> Answer {
  if not @to_come.is_empty() { return :exactly("ERR busy") }
  if from == to { return :exactly("ERR same-tank") }

  var pump = "", rate = 0
  for other in @file.pumps {
    is_piped = [from, to].all(place => other.tanks.has(@file.tanks[place].name))
    if is_piped and other.liters_per_second > rate {
      pump = other.name
      rate = other.liters_per_second
    }
  }

  if rate == 0 { return :exactly("ERR no-pump") }
  if @shortage(from, to, liters) is some(reply) { return :exactly(reply) }
  if cycles > 0 and @shortage(to, from, liters) is some(reply) { return :exactly(reply) }

  path = shifts(liters, cycles, rate).map(shift => {
    var levels = @levels
    levels[from] -= shift
    levels[to] += shift
    levels
  })

  for second, levels in path {
    figures = @figures_at(levels, [from, to])
    if @broken_limit(figures) is some(limit) { return :unsafe(limit, second, figures) }
  }

  @pumped = [from, to]
  @to_come = copy path[1..]
  @ending = "done"
  @plan = none
  :exactly("OK pump={pump} seconds={@to_come.size}")
}

fn Model.wait(edit self, seconds: Int) -> Answer {
  if @broken_limit(@figures()) is some(limit) { return :unsafe(limit, 0, @figures()) }
  @pumped = []
  @to_come = List.filled(seconds, @levels)
  :exactly("OK")
}

// The figures at this step of the order or leg, and at each one that's left of it.
fn Model.steps_left(self) -> List<Figures> {
  ([@levels][..] + @to_come).map(levels => @figures_at(levels, @pumped))
}

pub type Verdict = busy | refused(leg: Int, Answer) | accepted(seconds: Int, steps: List<Figures>)

// Types each leg into a copy of the ship, as the one before ends. No plan here is near a day long.
pub fn Model.run(edit self, name: Str, legs: [TypedLeg]) -> Verdict {
  if not @to_come.is_empty() { return :busy }

  var trial = copy self, courses = List<Course>(), steps = List<Figures>()
  for at, leg in legs {
    answer = match leg {
      :order(from, to, liters, cycles) => trial.order(from, to, liters, cycles)
      :wait(seconds) => trial.wait(seconds)
    }

    if trial.to_come.is_empty() { return :refused(at + 1, answer) }
    courses.push(Course { pumped: trial.pumped, to_come: trial.to_come })
    steps += trial.steps_left()
    trial.pass_time(trial.to_come.size)
  }

  @plan = name
  @leg = 0
  @later = courses
  @typed = legs
  @ending = "done"
  @begin_next_leg()
  :accepted(@seconds_left(), steps)
}

// What running them would answer.
pub fn Model.verdict(self, legs: [TypedLeg]) -> Verdict {
  var trial = copy self
  trial.run("trial", legs)
}

pub type Skip = exactly(Text) | refused(leg: Int, Answer)

// Stops a copy of the ship, and runs the later legs on it as a plan of their own.
pub fn Model.skip(edit self) -> Skip {
  if @plan is none or @to_come.is_empty() { return :exactly("ERR no-plan-running") }

  var trial = copy self
  trial.stop()
  if @later.is_empty() {
    self = trial
    return :exactly("OK pumps=stopped")
  }

  if trial.run("rest", @typed[@leg..]) is :refused(leg, answer) {
    return :refused(@leg + leg, answer)
  }

  @pumped = trial.pumped
  @to_come = trial.to_come
  @later = trial.later
  @leg += 1
  :exactly("OK leg={@leg} seconds_left={@seconds_left()}")
}

fn Model.begin_next_leg(edit self) {
  if @later.is_empty() { return }
  next = @later.remove(0)
  @pumped = next.pumped
  @to_come = next.to_come
  @leg += 1
}

pub fn Model.seconds_left(self) -> Size { @to_come.size + @later.sum(leg => leg.to_come.size) }

fn Model.shortage(self, giver: Place, taker: Place, liters: Int) -> Text? {
  (water, room) = (@levels[giver], @capacity(taker) - @levels[taker])
  if water < liters {
    return "ERR not-enough-water tank={@name(giver)} liters={water}"
  }

  if room < liters { "ERR not-enough-room tank={@name(taker)} room={room}" } else { none }
}

// The net liters that have moved at each step of an order.
fn shifts(liters: Int, cycles: Int, rate: Int) -> List<Int> {
  var stroke = List<Int>()
  for moved in 0..liters by rate { stroke.push(moved) }
  if cycles == 0 { return stroke + [liters] }

  out_and_back = stroke + [liters] + stroke[1..].reversed()
  var rocking = List<Int>()
  for _ in 0..cycles { rocking += out_and_back + out_and_back.map(shift => -shift) }
  rocking + [0]
}

// Returns the reply.
pub fn Model.set_sensor(edit self, place: Place, has_failed: Bool) -> Text {
  @failed[place] = has_failed
  var trial = copy self
  while not trial.to_come.is_empty() {
    if trial.steps_left().filter_map(figures => @broken_limit(figures)).first() is some(limit) {
      @stop()
      @ending = "halted limit={limit}"
      return if @plan is none { "OK pumps={@ending}" } else { "OK pumps={@ending} leg={trial.leg}" }
    }

    trial.pass_time(trial.to_come.size)
  }

  "OK"
}

pub fn Model.stop(edit self) {
  if not @to_come.is_empty() { @ending = "stopped" }
  @to_come.clear()
  @later.clear()
}

pub fn Model.pass_time(edit self, seconds: Int) {
  for _ in 0..min(seconds, @seconds_left()) {
    @levels = @to_come.remove(0)
    if @to_come.is_empty() { @begin_next_leg() }
  }
}

pub fn Model.activity(self) -> Text {
  if @to_come.is_empty() { return @ending }
  name = @plan else return "running seconds_left={@to_come.size}"
  doing = if @pumped.is_empty() { "waiting" } else { "running" }
  "{doing} seconds_left={@seconds_left()} plan={name} leg={@leg}"
}

pub fn Model.tank_listing(self) -> Text {
  var listing = "OK 6"
  for place, liters in @levels {
    var level = "partly-full"
    if liters == 0 { level = "empty" }
    if liters == @capacity(place) { level = "full" }
    if @failed[place] { level = "assumed-partly-full" }
    listing.add("\n{@name(place)} liters={liters} capacity={@capacity(place)} level={level}")
  }

  listing
}

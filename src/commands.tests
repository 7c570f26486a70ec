// Plays random rehearsals on the sample ship against a plain model. The model works in meters and
// floats from the textbook formulas, and calls none of the program's code.
import ./samples { bothnia }

table Place   | word: Str     | length: F64 | width: F64 | floor: F64 | side: F64 | capacity: Int {
  port        | "port"        | 25.0        | 3.0        | 1.5        | -9.5      | 600_000
  starboard   | "starboard"   | 25.0        | 3.0        | 1.5        | 9.5       | 600_000
  bow         | "bow"         | 6.0         | 10.0       | 1.5        | 0.0       | 420_000
  stern       | "stern"       | 6.0         | 10.0       | 1.5        | 0.0       | 420_000
  bottom_fore | "bottom-fore" | 12.0        | 20.0       | 0.0        | 0.0       | 360_000
  bottom_aft  | "bottom-aft"  | 12.0        | 20.0       | 0.0        | 0.0       | 360_000
}

table model_rate(from: Place, to: Place) -> Int? {
  :port or :starboard | :port or :starboard => 4_000
  :bow or :stern      | :bow or :stern      => 2_000
  :bow                | _                   => none
  _                   | :bow                => none
  _                   | _                   => 500
}

type Levels = [Int; 6]

type Model {
  levels: Levels = [300_000, 300_000, 150_000, 210_000, 360_000, 0],
  failed: [Bool; 6] = [false; 6],
  pumped: List<Place> = [],
  to_come: List<Levels> = [],  // the levels after each second that's left of the order
}

fn Model.broken_limit(self, levels: Levels, pumped: [Place]) -> Text? {
  volume = 10_560.0
  var up = 9_240.0 * 8.6, side = 0.0, free_surface = 0.0
  for at, place in Place.all {
    water = F64(levels[at]) / 1_000.0
    up += water * (place.floor + water / (place.length * place.width) / 2.0)
    side += water * place.side
    if 0 < levels[at] < place.capacity or @failed[at] or pumped.has(place) {
      free_surface += place.length * place.width.powi(3) / 12.0
    }
  }

  gm = 6.0 / 2.0 + 22.0 * 22.0 / (12.0 * 6.0) - (up + free_surface) / volume
  if gm < 0.5 { return "stability" }

  // This is the tangent of 6 degrees.
  if (side / volume / gm).abs() > 0.105104 { "lean" } else { none }
}

// Returns how the reply has to begin.
fn Model.order(edit self, from: Place, to: Place, liters: Int, cycles: Int) -> Text {
  if not @to_come.is_empty() { return "ERR busy" }
  if from == to { return "ERR same-tank" }
  rate = model_rate(from, to) else return "ERR no-pump"

  var stroke = List<Int>()
  for moved in 0..liters by rate { stroke.push(moved) }
  out_and_back = stroke + [liters] + stroke[1..].reversed()
  var shifts = List<Int>()
  if cycles == 0 { shifts = copy stroke }
  for _ in 0..cycles { shifts += out_and_back + out_and_back.map(shift => -shift) }
  shifts.push(if cycles == 0 { liters } else { 0 })

  path = shifts.map(shift => {
    var levels = @levels
    levels[Int(from)] -= shift
    levels[Int(to)] += shift
    levels
  })

  if not path.all(levels => Place.all.all(place => 0 <= levels[Int(place)] <= place.capacity)) {
    return "ERR not-enough-"
  }

  for second, levels in path {
    if @broken_limit(levels, [from, to]) is some(limit) { return "ERR {limit} second={second} " }
  }

  @pumped = [from, to]
  @to_come = copy path[1..]
  "OK pump="
}

fn Model.set_sensor(edit self, place: Place, has_failed: Bool) -> Text {
  @failed[Int(place)] = has_failed
  if @to_come.is_empty() { return "OK" }

  limits = ([@levels][..] + @to_come).filter_map(levels => @broken_limit(levels, @pumped))
  limit = limits.first() else return "OK"
  @to_come.clear()
  "OK pumps=halted limit={limit}"
}

fn Model.pass_time(edit self, seconds: Int) {
  for _ in 0..min(seconds, @to_come.size) { @levels = @to_come.remove(0) }
}

// Amounts are counted in these lots, so that tanks often end up exactly full or empty.
const lot = 30_000

type Lots = Int where 1 <= it <= 12
type FewCycles = Int where 0 <= it <= 2  // 0 is a transfer.

type Step =
  | order(from: Place, to: Place, Lots, FewCycles)
  | heel(to_port: Bool, Lots, FewCycles)
  | sensor(Place, has_failed: Bool)
  | wait(u8)
  | finish
  | stop
  | reset

type Pair { rehearsal: Rehearsal, model: Model = Model {}, now: Size = 0 }

fn Pair.ask(edit self, line: Str) -> Text { carry_out(edit @rehearsal, protocol.parse(line), @now) }

fn Pair.order(edit self, from: Place, to: Place, lots: Lots, cycles: FewCycles) {
  words = "{from.word} {to.word} {lots * lot}"
  reply = @ask(if cycles == 0 { "TRANSFER {words}" } else { "ROCK {words} {cycles}" })
  expect reply.starts_with(@model.order(from, to, lots * lot, cycles))
}

fn Pair.wait(edit self, seconds: Size) {
  @now += seconds
  @model.pass_time(seconds)
}

fn Pair.play(edit self, step: Step) {
  match step {
    :order(from, to, lots, cycles) => @order(from, to, lots, cycles)
    :heel(true, lots, cycles) => @order(:starboard, :port, lots, cycles)
    :heel(false, lots, cycles) => @order(:port, :starboard, lots, cycles)
    :sensor(place, has_failed) => {
      reply = @ask("SENSOR {place.word} {if has_failed { "FAIL" } else { "REPAIR" }}")
      expect reply == @model.set_sensor(place, has_failed)
    }
    :wait(seconds) => @wait(seconds)
    :finish => @wait(@model.to_come.size)
    :stop => {
      expect @ask("STOP") == "OK"
      @model.to_come.clear()
    }
    :reset => {
      expect @ask("RESET") == "OK"
      @model = Model {}
    }
  }
}

test "a rehearsal agrees with the model" (steps: List<Step>) {
  var pair = Pair { rehearsal: Rehearsal(bothnia()) }
  for step in steps {
    pair.play(step)
    model = pair.model

    tanks = pair.ask("TANKS")
    for at, place in Place.all {
      expect tanks.contains("\n{place.word} liters={model.levels[at]} ")
    }

    left = model.to_come.size
    alarm = model.broken_limit(model.levels, if left > 0 { model.pumped[..] } else { [] })
    status = pair.ask("STATUS")
    expect status.contains(" alarm={alarm else "none"} ")
    expect status.ends_with(" seconds_left={left}") == (left > 0)
  }
}

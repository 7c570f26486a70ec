// The wording of each reply, without its final line break.
import ./extremes { Extremes }
import ./geometry { Millimeters }
import ./job { Halt, Job }
import ./judging { are_allowed }
import ./leg { Leg, Legs, seconds_from }
import ./limits { Limits }
import ./order { Order }
import ./plan_book { Plan }
import ./protocol { BadLine, Verb }
import ./readings { arm }
import ./refusals { LegRefusal, Refusal }
import ./rehearsal { Activity }
import ./safety { Breach }
import ./ship { Ship }
import ./stability { Stability }
import ./tank { Tank }

// The count comes first, so that a client knows how many lines follow.
fn listing(lines: [Text]) -> Text {
  var reply = "OK {lines.size}"
  for line in lines { reply.add("\n{line}") }
  reply
}

pub fn status(ship: Ship, doing: Activity) -> Text {
  state = ship.stability()
  [
    "OK lean={lean(state)}",
    "trim={readings.trim(state)?.text() else "unstable"}",
    "draft={readings.draft(state)}",
    "gm={readings.gm(state)}",
    "alarm={ship.limits.broken_by(state)?.word else "none"}",
    "pumps={activity(doing)}",
  ].join(" ")
}

fn activity(doing: Activity) -> Text {
  match doing {
    :idle => "idle"
    :running(job) => progress(job)
    :done => "done"
    :stopped => "stopped"
    :halted(limit) => "halted limit={limit.word}"
  }
}

fn progress(job: Job) -> Text {
  doing = if job.leg() is :wait(_) { "waiting" } else { "running" }
  place = if job.plan is some(name) { " plan={name} leg={job.at + 1}" } else { "" }
  "{doing} seconds_left={job.seconds_left()}{place}"
}

fn lean(state: Stability) -> Text { readings.lean(state)?.text() else "unstable" }

fn clearance(length: Millimeters?) -> Text {
  signed = length else return "unstable"
  sign = if signed < 0 { "-" } else { "" }
  "{sign}{signed.abs() / 1_000}.{Int(signed.abs() % 1_000).zero_pad(3)}"
}

pub fn stability(ship: Ship) -> Text {
  state = ship.stability()
  [
    "OK cg_forward={arm(state, state.weight.forward)}",
    "cg_starboard={arm(state, state.weight.starboard)}",
    "cg_up={arm(state, state.weight.up)}",
    "slosh_loss={arm(state, state.slosh_loss())}",
    "gm={readings.gm(state)}",
    "min_gm={ship.limits.min_gm}",
    "max_lean={ship.limits.max_lean}",
    "freeboard={clearance(readings.freeboard(state))}",
    "least_draft={clearance(readings.least_draft(state))}",
  ].join(" ")
}

pub fn tanks(ship: Ship) -> Text {
  listing(ship.tanks.map(tank => {
    "{tank.name} liters={tank.liters} capacity={tank.size.capacity()} level={level(tank)}"
  }))
}

fn level(tank: Tank) -> Str {
  if tank.sensor is :failed { return "assumed-partly-full" }
  if tank.liters == 0 { "empty" } else if tank.room() == 0 { "full" } else { "partly-full" }
}

pub fn pumps(ship: Ship) -> Text {
  listing(ship.pumps.map(pump => {
    "{pump.name} liters_per_second={pump.liters_per_second} tanks={pump.tanks.join(",")}"
  }))
}

pub fn plans(all: [Plan]) -> Text {
  listing(all.map(plan => "{plan.name} legs={plan.legs.size}"))
}

pub fn plan_legs(plan: Plan, ship: Ship) -> Text {
  listing(List.filled_by(plan.legs.size, at => "{at + 1} {as_typed(plan.legs.value[at], ship)}"))
}

fn as_typed(leg: Leg, ship: Ship) -> Text {
  match leg {
    :order(order) => {
      words = "{ship.tanks[order.route.from].name} {ship.tanks[order.route.to].name} {order.liters}"
      if order.motion is :rock(cycles) { "ROCK {words} {cycles}" } else { "TRANSFER {words}" }
    }
    :wait(seconds) => "WAIT {seconds}"
  }
}

pub fn written(leg_count: Size) -> Text { "OK legs={leg_count}" }

pub fn started(order: Order) -> Text { "OK pump={order.pump} seconds={order.seconds()}" }

pub fn accepted(legs: Legs, start: Ship) -> Text {
  proved require are_allowed(legs, 0, start, legs.size)
  claim result.starts_with("OK ")

  worst = Extremes.of(legs, start)
  "OK legs={legs.size} seconds={seconds_from(legs, 0)} peak_lean={worst.peak_lean}"
    + " lowest_gm={worst.lowest_gm} lowest_freeboard={clearance(worst.lowest_freeboard)}"
}

pub fn skipped(doing: Activity) -> Text {
  :running(job) = doing else return "OK pumps={activity(doing)}"
  "OK leg={job.at + 1} seconds_left={job.seconds_left()}"
}

pub fn halted(halt: Halt) -> Text {
  place = if halt.leg is some(number) { " leg={number}" } else { "" }
  "OK pumps={activity(:halted(halt.limit))}{place}"
}

pub fn refused(why: Refusal, limits: Limits) -> Text {
  claim result.starts_with("ERR ")

  match why {
    :busy => "ERR busy"
    :no_such_tank(name) => "ERR no-such-tank tank={name}"
    :same_tank => "ERR same-tank"
    :no_pump => "ERR no-pump"
    :not_enough_water(name, liters) => "ERR not-enough-water tank={name} liters={liters}"
    :not_enough_room(name, room) => "ERR not-enough-room tank={name} room={room}"
    :too_long(seconds) => "ERR too-long seconds={seconds} max_seconds={judging.max_seconds}"
    :unsafe(breach) => "ERR {broken_limit(breach, limits)}"
    :no_such_plan(name) => "ERR no-such-plan plan={name}"
    :no_such_leg => "ERR no-such-leg"
    :too_many_plans => "ERR too-many-plans"
    :no_plan_running => "ERR no-plan-running"
  }
}

pub fn refused_leg(refusal: LegRefusal, limits: Limits) -> Text {
  claim result.starts_with("ERR ")

  "{refused(refusal.why, limits)} leg={refusal.leg}"
}

fn broken_limit(breach: Breach, limits: Limits) -> Text {
  reading_and_limit = match breach.limit {
    :stability => "gm={readings.gm(breach.state)} min_gm={limits.min_gm}"
    :lean => "lean={lean(breach.state)} max_lean={limits.max_lean}"
    :freeboard => "freeboard={clearance(readings.freeboard(breach.state))}"
    :least_draft => "least_draft={clearance(readings.least_draft(breach.state))}"
  }

  "{breach.limit.word} second={breach.second} {reading_and_limit}"
}

pub fn help() -> Text {
  listing(Verb.all.map(verb => "{verb.usage} - {verb.purpose}"))
}

pub fn bad_line(why: BadLine) -> Text {
  match why {
    :unknown_verb => "ERR unknown-command try HELP"
    :usage(verb) => "ERR usage {verb.usage}"
  }
}

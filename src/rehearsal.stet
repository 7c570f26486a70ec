// The one ship that all officers share, their plans, and the job that her pumps are carrying out.
must only panic explicitly

import ./job { Halt, Job, effect_of_sensor, has_water_to_the_end, is_safe_now, is_safe_to_the_end }
import ./judging { are_allowed, is_allowed, is_first_refusal, is_over_a_day }
import ./leg {
  LegNumber, Legs, handover_moves_no_water, seconds_between, sensor_survives_step, ship_before,
  ship_during, stays_safe,
}
import ./order { Order, both_slosh }
import ./plan_book { Plan, PlanBook, has_written, is_written_for, write_refusal }
import ./refusals { LegRefusal, Refusal }
import ./requests { LegRequest, Request }
import ./ship { Ship, is_at_rest, is_same_ship }
import ./stability { Limit, is_safe }
import ./tank { Name, Sensor }

// Every case but `running` is a way for the pumps to be at rest. A plan is running in its waits
// too.
pub type Activity = idle | running(Job) | done | stopped | halted(Limit)

pub type Rehearsal {
  pub readonly as_loaded: Ship,
  pub readonly at_rest: Ship,  // The ship as she was when the current leg began, if there is one.
  pub readonly activity: Activity = :idle,
  pub readonly clock: Size = 0,  // in the ship's seconds
  pub readonly book: PlanBook,
}
  // She's always the same ship, with the water that she was loaded with.
  claim @at_rest.ballast_liters() == @as_loaded.ballast_liters()
  claim is_same_ship(@at_rest, @as_loaded)
  claim every method { @as_loaded == old @as_loaded }

  // However an order ends, its tanks no longer count as being pumped.
  claim if is_at_rest(@as_loaded) { is_at_rest(@at_rest) }

  // Only time moves the clock.
  claim every method except [advance_to] { @clock == old @clock }

  // Only writing or forgetting a plan changes the plans.
  claim every method except [write_leg, forget] { @book == old @book }
  claim is_written_for(@book, @as_loaded)

  // While a job runs, this step and all those to come, in every leg, are within the limits.
  claim if @activity is :running(job) { is_safe_to_the_end(job, @at_rest) }
  claim if @activity is :running(job) {
    not is_over_a_day(seconds_between(job.legs.value, 0, job.legs.size))
  }

pub fn Rehearsal.new(ship: Ship) -> Rehearsal {
  claim result.as_loaded == ship and result.at_rest == ship and result.activity == :idle

  Rehearsal { as_loaded: ship, at_rest: ship, book: PlanBook() }
}

// The ship as she is now. Every reading comes from here.
pub fn Rehearsal.ship(self) -> Ship {
  // The harms: officers never see water appear or vanish, or a pump running past a limit.
  claim result.ballast_liters() == @as_loaded.ballast_liters()
  claim if @activity is :running(_) { is_safe(@as_loaded.limits, result.stability()) }

  // She's where the job has got to.
  claim if @activity is :running(job) {
    result == ship_during(job.leg(), @at_rest, job.second, :running)
      and if job.leg() is :order(order) { both_slosh(result, order.route) } else { true }
  } else {
    result == @at_rest
  }

  proof if @activity is :running(job) {
    is_safe_now(job, @at_rest)
    stays_safe(job.leg(), @at_rest, job.second, job.second)
  }

  if @activity is :running(job) { job.leg().ship_at(@at_rest, job.second) } else { @at_rest }
}

// The order is all that she's carrying out, and it's at its first step.
pub spec fn has_just_begun(activity: Activity, order: Order) -> Bool {
  activity is :running(job)
    and job.plan is none
    and job.legs.size == 1
    and job.leg() == :order(order)
    and job.second == 0
}

// The pumps are at rest, and the request names two tanks that share a pump and keeps every limit.
pub spec fn can_start(rehearsal: Rehearsal, request: Request) -> Bool {
  rehearsal.activity is not :running(_)
    and requests.order_for(rehearsal.at_rest, request) returns order
    and is_allowed(order, rehearsal.at_rest)
}

pub spec fn is_true_refusal(rehearsal: Rehearsal, request: Request, why: Refusal) -> Bool {
  if rehearsal.activity is :running(_) { return why == :busy }
  if requests.order_for(rehearsal.at_rest, request) returns order {
    judging.would_break(order, rehearsal.at_rest, 0, why)
  } else {
    requests.is_misdirected(request, rehearsal.at_rest, why)
  }
}

// Returns the order if it could start now. Starting an order and checking one both ask this.
fn Rehearsal.allowed_order(self, request: Request) -> Order fails Refusal {
  if @activity is :running(_) { fail Refusal.busy }
  order = requests.order_for(@at_rest, request)
  if judging.why_refuse_order(order, @at_rest) is some(why) { fail why }
  order
}

pub fn Rehearsal.start(edit self, request: Request) -> Order fails Refusal {
  claim succeeds == can_start(old self, request)
  claim if fails Refusal(why) { is_true_refusal(old self, request, why) }

  // It passes on the very refusal that was found.
  claim if old @activity is not :running(_) {
    if requests.order_for(old @at_rest, request) fails found { fails found }
  }

  claim if old @activity is not :running(_) {
    if requests.order_for(old @at_rest, request) returns order
        and judging.why_refuse_order(order, old @at_rest) is some(found) {
      fails found
    }
  }

  claim if succeeds {
    requests.is_order_for(result, @at_rest, request)
      and has_just_begun(@activity, result)
      and @at_rest == old @at_rest
  }

  claim if fails { self == old self }

  order = @allowed_order(request)
  legs: Legs = [:order(order)]
  @activity = :running(Job { plan: none, legs: Frozen.of(legs) })
  order
}

// Runs the pumps up to a time on the ship's clock.
pub fn Rehearsal.advance_to(edit self, now: Size) {
  claim @clock == max(old @clock, now)
  spec passed = max(now - old @clock, 0)

  // A job takes one step for each second, and ends when its last is taken and no sooner. Each leg
  // that's over has moved all that was asked, and the last leaves her within her limits.
  claim if old @activity is :running(job) {
    if passed < job.seconds_left() {
      @activity is :running(later)
        and later.plan == job.plan
        and later.legs == job.legs
        and later.at >= job.at
        and later.seconds_left() == job.seconds_left() - passed
        and @at_rest == ship_before(job.legs.value, job.at, old @at_rest, later.at)
    } else {
      @activity == :done
        and @at_rest == ship_before(job.legs.value, job.at, old @at_rest, job.legs.size)
        and is_safe(@as_loaded.limits, @at_rest.stability())
    }
  } else {
    @activity == old @activity and @at_rest == old @at_rest
  }

  if now <= @clock { return }
  elapsed = now - @clock
  @clock = now

  :running(job) = @activity else return
  (later, ship) = job.after(@at_rest, elapsed)
  @at_rest = ship
  @activity = if later is some(going) { :running(going) } else { :done }
}

// A running job has stopped where it had got to, within the limits. Otherwise nothing changed.
pub spec fn has_stopped(after: Rehearsal, before: Rehearsal) -> Bool {
  :running(job) = before.activity else return after == before
  after.activity == :stopped
    and after.at_rest == ship_during(job.leg(), before.at_rest, job.second, :stopped)
    and is_safe(after.as_loaded.limits, after.at_rest.stability())
}

// Ends the whole job, if there is one, and leaves the water where it is.
pub fn Rehearsal.stop(edit self) {
  claim has_stopped(self, old self)

  :running(job) = @activity else return
  proof is_safe_now(job, @at_rest)
  proof stays_safe(job.leg(), @at_rest, job.second, job.second)
  @at_rest = job.leg().ship_stopped_at(@at_rest, job.second)
  @activity = :stopped
}

// The named tank has this sensor, no other sensor has changed, and no water has moved. A job
// goes on if all the rest of it is safe, and otherwise halts at the first limit that it would
// break.
pub spec fn has_set_sensor(
  after: Rehearsal,
  before: Rehearsal,
  at: Size,
  sensor: Sensor,
  halted_by: Halt?,
) -> Bool {
  require at < before.at_rest.tanks.size

  changed = before.at_rest.with_sensor(at, sensor)
  ship.has_one_sensor_set(after.ship(), before.ship(), at, sensor)
    and ship.has_same_water(after.ship(), before.ship())
    and if before.activity is :running(job) and not is_safe_to_the_end(job, changed) {
      halted_by is some(halt)
        and after.activity == :halted(halt.limit)
        and has_water_to_the_end(job, changed)
        and job.first_breach(changed) == halt
    } else {
      halted_by is none and after.activity == before.activity and after.at_rest == changed
    }
}

// The rest of a running job is simulated again, and it halts at once if it's no longer safe.
// Returns what halted it.
pub fn Rehearsal.set_sensor(edit self, name: Name, sensor: Sensor) -> Halt? fails Refusal {
  claim succeeds == (old @at_rest).tanks.any(tank => tank.name == name)
  claim if succeeds {
    @at_rest.tanks.any(tank => tank.name == name and tank.sensor == sensor)
      and has_set_sensor(self, old self, requests.find_tank(old @at_rest, name), sensor, result)
  }

  claim if fails Refusal(why) { why == :no_such_tank(name) and self == old self }

  // The harm: mending a sensor stops an order or a plan.
  claim if sensor is :working { @activity == old @activity }

  at = requests.find_tank(@at_rest, name)
  changed = @at_rest.with_sensor(at, sensor)
  proof if @activity is :running(job) {
    effect_of_sensor(job, @at_rest, at, sensor)
    sensor_survives_step(job.leg(), @at_rest, job.second, at, sensor, :running)
    sensor_survives_step(job.leg(), @at_rest, job.second, at, sensor, :stopped)
  }

  if @activity is :running(job) and job.first_breach(changed) is some(halt) {
    @at_rest = job.leg().ship_stopped_at(changed, job.second)
    @activity = :halted(halt.limit)
    prove @at_rest.ballast_liters() == changed.ballast_liters()
    prove @at_rest.tanks[at].name == name and @at_rest.tanks[at].sensor == sensor
    return halt
  }

  @at_rest = changed
  none
}

pub fn Rehearsal.reset(edit self) {
  claim @at_rest == @as_loaded and @activity == :idle

  @at_rest = @as_loaded
  @activity = :idle
}

// The ship, and whatever her pumps are doing, are as they were.
pub spec fn has_left_ship_alone(after: Rehearsal, before: Rehearsal) -> Bool {
  after.at_rest == before.at_rest and after.activity == before.activity
}

// Returns how many legs the plan then has.
pub fn Rehearsal.write_leg(edit self, name: Name, number: LegNumber, request: LegRequest) -> Size
    fails Refusal {
  claim has_left_ship_alone(self, old self)
  claim succeeds == (write_refusal(old @book, name, number, request, @as_loaded) is none)
  claim if fails Refusal(why) {
    write_refusal(old @book, name, number, request, @as_loaded) == why
  }

  claim if succeeds {
    has_written(@book, old @book, name, number, request, @as_loaded)
  }

  claim if fails { self == old self }

  @book.write(name, number, request, @as_loaded)
}

pub fn Rehearsal.forget(edit self, name: Name) fails Refusal {
  claim has_left_ship_alone(self, old self)
  claim if (old @book).position(name) is some(at) {
    succeeds and @book.plans == (old @book.plans).without(at)
  } else {
    fails :no_such_plan(missing) and missing == name and self == old self
  }

  @book.forget(name)
}

// There's such a plan, the pumps are at rest, and all its legs are allowed from where she is.
pub spec fn can_run(rehearsal: Rehearsal, name: Name) -> Bool {
  rehearsal.book.find(name) returns plan
    and rehearsal.activity is not :running(_)
    and are_allowed(plan.legs.value, 0, rehearsal.at_rest, plan.legs.size)
}

// An unknown name is reported ahead of busy pumps.
spec fn is_unknown_or_busy(rehearsal: Rehearsal, name: Name, why: Refusal) -> Bool {
  if rehearsal.book.position(name) is none { return why == :no_such_plan(name) }
  rehearsal.activity is :running(_) and why == :busy
}

spec fn is_true_leg_refusal(rehearsal: Rehearsal, name: Name, refused: LegRefusal) -> Bool {
  rehearsal.book.find(name) returns plan
    and rehearsal.activity is not :running(_)
    and is_first_refusal(plan.legs.value, 0, rehearsal.at_rest, refused)
}

// Returns the plan if it could run now.
pub fn Rehearsal.check_plan(self, name: Name) -> Plan fails Refusal | LegRefusal {
  claim succeeds == can_run(self, name)
  claim if succeeds { result == @book.find(name) }
  claim if fails Refusal(why) { is_unknown_or_busy(self, name, why) }
  claim if fails LegRefusal(refused) { is_true_leg_refusal(self, name, refused) }

  plan = @book.find(name)
  if @activity is :running(_) { fail Refusal.busy }
  if judging.first_refused_leg(plan.legs.value, @at_rest) is some(refused) { fail refused }
  plan
}

// Returns the order as a plan of one leg, if it could start now.
pub fn Rehearsal.check_order(self, request: Request) -> Legs fails Refusal | LegRefusal {
  claim succeeds == can_start(self, request)
  claim if succeeds { are_allowed(result, 0, @at_rest, result.size) }

  order = @allowed_order(request) catch why {
    if why is :busy { fail why }
    fail LegRefusal { leg: 1, why }
  }

  [:order(order)]
}

// The plan is at its first step, and no water has moved yet.
pub spec fn has_begun_plan(after: Rehearsal, before: Rehearsal, plan: Plan) -> Bool {
  after.activity == :running(Job { plan: plan.name, legs: plan.legs })
    and after.at_rest == before.at_rest
}

// The job keeps the legs as they are now, whatever happens to the plan.
pub fn Rehearsal.run(edit self, name: Name) -> Plan fails Refusal | LegRefusal {
  claim succeeds == can_run(old self, name)
  claim if succeeds {
    result == @book.find(name) and has_begun_plan(self, old self, result)
  }

  claim if (old self).check_plan(name) fails found { fails found }
  claim if fails { self == old self }

  plan = @check_plan(name)
  @activity = :running(Job { plan: plan.name, legs: plan.legs })
  plan
}

// A single order isn't a plan.
pub spec fn is_running_plan(rehearsal: Rehearsal) -> Bool {
  rehearsal.activity is :running(job) and job.plan is not none
}

// A plan is running, and each of its later legs is allowed if this one ends where it has got to.
pub spec fn can_skip(rehearsal: Rehearsal) -> Bool {
  :running(job) = rehearsal.activity else return false
  here = ship_during(job.leg(), rehearsal.at_rest, job.second, :stopped)
  job.plan is not none and are_allowed(job.legs.value, job.at + 1, here, job.legs.size)
}

pub spec fn is_true_skip_refusal(rehearsal: Rehearsal, refused: LegRefusal) -> Bool {
  :running(job) = rehearsal.activity else return false
  here = ship_during(job.leg(), rehearsal.at_rest, job.second, :stopped)
  job.plan is not none and is_first_refusal(job.legs.value, job.at + 1, here, refused)
}

// The same run is at the first step of its next leg, or has stopped if there's none.
pub spec fn has_skipped(after: Rehearsal, before: Rehearsal) -> Bool {
  :running(job) = before.activity else return false
  if job.at + 1 == job.legs.size { return has_stopped(after, before) }
  after.activity == :running(Job { plan: job.plan, legs: job.legs, at: job.at + 1, second: 0 })
    and after.at_rest == ship_during(job.leg(), before.at_rest, job.second, :stopped)
}

// Ends a plan's leg where it has got to, and begins the next. The later legs were judged from where
// the whole leg would have left her, so they're judged again from here.
pub fn Rehearsal.skip(edit self) fails Refusal | LegRefusal {
  claim succeeds == can_skip(old self)
  claim if succeeds { has_skipped(self, old self) }
  claim if fails Refusal(why) { why == :no_plan_running and not is_running_plan(old self) }
  claim if fails LegRefusal(refused) { is_true_skip_refusal(old self, refused) }
  claim if fails { self == old self }

  // The harms: water jumps from one tank to another, or a plan that was let run is called too long.
  claim ship.has_same_water(@ship(), (old self).ship())
  claim if fails LegRefusal(refused) { refused.why is not :too_long(_) }

  :running(job) = @activity else fail Refusal.no_plan_running
  if job.plan is none { fail Refusal.no_plan_running }
  next = job.at + 1
  proof handover_moves_no_water(job.leg(), @at_rest, job.second, job.legs.get(next) else job.leg())
  if next == job.legs.size { return @stop() }

  here = job.leg().ship_stopped_at(@at_rest, job.second)
  if judging.first_refused_leg(job.legs.value, here, first: next) is some(refused) { fail refused }
  @activity = :running(Job { ..job, at: next, second: 0 })
  @at_rest = here
}

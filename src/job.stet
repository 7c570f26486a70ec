// What she's carrying out, and how far she has got. Here `start` is always the ship as she was when
// the current leg began.
must only panic explicitly

import ./leg {
  Leg, LegNumber, Legs, ends_safely, has_water_for, is_safe_from, repair_keeps_leg_safe,
  resumes_anywhere, seconds_add_up, seconds_from, sensor_survives_leg, sensor_survives_legs,
  ship_before,
}
import ./limits { Limit }
import ./proofs/within_limits { is_safe }
import ./ship { Ship }
import ./tank { Name, Sensor }

// A single order is a job of one leg, with no plan. `second` counts from the current leg's start.
pub data Job { plan: Name?, legs: Frozen<Legs>, at: Size = 0, second: Size = 0 }
  where at < legs.size and (plan is not none or legs.size == 1)

pub fn Job.leg(self) -> read Leg { @legs.value[@at] }

pub fn Job.seconds_left(self) -> Int { seconds_from(@legs.value, @at) - @second }

// The first step of a leg that isn't yet past.
fn Job.first_step_left(self, at: Size) -> Size {
  if at == @at { @second } else { 0 }
}

pub spec fn has_water_to_the_end(job: Job, start: Ship) -> Bool {
  opaque

  every at in job.at..job.legs.size {
    has_water_for(job.legs.value[at], ship_before(job.legs.value, job.at, start, at))
  }
}

// Every step that's left of the legs before `end` is within the limits.
pub spec fn is_safe_before(job: Job, start: Ship, end: Int) -> Bool {
  end <= job.legs.size and every at in job.at..end {
    is_safe_from(
      job.legs.value[at],
      ship_before(job.legs.value, job.at, start, at),
      if at == job.at { job.second } else { 0 },  // Not first_step_left, which this checks.
    )
  }
}

pub spec fn is_safe_to_the_end(job: Job, start: Ship) -> Bool {
  job.second < job.leg().seconds() and is_safe_before(job, start, job.legs.size)
}

// Where the job has got to after some more seconds, or none if it's over. With it comes the ship as
// she was when the last leg ended. Where two legs meet, she's in the new one.
pub fn Job.after(self, start: Ship, seconds: Size) -> (Job?, Ship) {
  proved require is_safe_to_the_end(self, start)
  claim (result.0 is none) == (seconds >= @seconds_left())
  claim if result.0 is some(later) {
    later.plan == @plan
      and later.legs == @legs
      and later.at >= @at
      and later.seconds_left() == @seconds_left() - seconds
      and result.1 == ship_before(@legs.value, @at, start, later.at)
      and is_safe_to_the_end(later, result.1)
  } else {
    result.1 == ship_before(@legs.value, @at, start, @legs.size)
      and is_safe(start.limits, result.1.stability())
  }

  var ship = start, second: Int = @second + seconds
  for at in @at..@legs.size {
    invariant ship == ship_before(@legs.value, @at, start, at)
    invariant at == @at or is_safe(start.limits, ship.stability())

    leg = @legs.value[at]
    proof seconds_add_up(@legs.value, @at, at, @legs.size)
    proof seconds_add_up(@legs.value, @at, at + 1, @legs.size)
    if second < leg.seconds() {
      later = Job { ..self, at, second }
      proof is_safe_later(self, start, later)
      return (later, ship)
    }

    proof ends_safely(leg, ship, @first_step_left(at))
    ship = leg.ship_at_end(ship)
    second -= leg.seconds()
  }

  (none, ship)
}

// The limit that a job would break first, and the leg in which it would. Only a plan's legs have
// numbers.
pub data Halt { limit: Limit, leg: LegNumber? }

pub fn Job.first_breach(self, start: Ship) -> Halt? {
  proved require has_water_to_the_end(self, start)
  claim (result is none) == is_safe_before(self, start, @legs.size)
  claim if result is some(halt) {
    at = (halt.leg else 1) - 1
    @at <= at < @legs.size
      and is_safe_before(self, start, at)
      and @legs.value[at].first_breach(
        ship_before(@legs.value, @at, start, at),
        @first_step_left(at),
      )?.limit == halt.limit
      and (halt.leg is none) == (@plan is none)
  }

  var ship = start
  for at in @at..@legs.size {
    invariant ship == ship_before(@legs.value, @at, start, at), is_safe_before(self, start, at)

    leg = @legs.value[at]
    if leg.first_breach(ship, @first_step_left(at)) is some(breach) {
      return Halt { limit: breach.limit, leg: if @plan is none { none } else { at + 1 } }
    }

    ship = leg.ship_at_end(ship)
  }

  none
}

// A job that's safe to the end still is at any later step.
pub proof fn is_safe_later(job: Job, start: Ship, later: Job) {
  require is_safe_to_the_end(job, start), later.legs == job.legs, later.at >= job.at
  require job.first_step_left(later.at) <= later.second < later.leg().seconds()

  spec legs = job.legs.value
  spec ship = ship_before(legs, job.at, start, later.at)
  claim is_safe_to_the_end(later, ship)

  prove every at in later.at..legs.size {
    is_safe_from(legs[at], ship_before(legs, later.at, ship, at), later.first_step_left(at))
  } by {
    resumes_anywhere(legs, job.at, start, later.at, at)
  }
}

pub proof fn is_safe_now(job: Job, start: Ship) {
  require is_safe_to_the_end(job, start)
  claim is_safe_from(job.leg(), start, job.second)
}

// A sensor moves no water, so every leg still has what it needs. A repair leaves every step safe.
pub proof fn effect_of_sensor(job: Job, start: Ship, tank: Size, sensor: Sensor) {
  require tank < start.tanks.size, is_safe_to_the_end(job, start)

  spec legs = job.legs.value
  spec changed = start.with_sensor(tank, sensor)
  claim has_water_to_the_end(job, changed)
  claim if sensor is :working { is_safe_to_the_end(job, changed) }

  prove every at in job.at..legs.size {
    ship = ship_before(legs, job.at, changed, at)
    has_water_for(legs[at], ship)
      and (sensor is :failed or is_safe_from(legs[at], ship, job.first_step_left(at)))
  } by {
    before = ship_before(legs, job.at, start, at)
    sensor_survives_legs(legs, job.at, start, at, tank, sensor)
    sensor_survives_leg(legs[at], before, tank, sensor)
    repair_keeps_leg_safe(legs[at], before, job.first_step_left(at), tank)
  }
}

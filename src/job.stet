// What she's carrying out, and how far she has got. Here `start` is always the ship as she was when
// the current leg began.
must only panic explicitly

import ./leg { Leg, LegNumber, Legs, has_water_for, is_safe_from, seconds_of, ship_before }
import ./ship { Ship }
import ./stability { Limit }
import ./tank { Name }

// A single order is a job of one leg, with no plan. `second` counts from the current leg's start.
pub data Job { plan: Name?, legs: Frozen<Legs>, at: Size = 0, second: Size = 0 }
  where at < legs.size

pub fn Job.leg(self) -> read Leg { @legs.value[@at] }

pub fn Job.seconds_left(self) -> Int { seconds_of(@legs.value[@at..]) - @second }

// The first step of a leg that isn't yet past.
fn Job.first_step_left(self, at: Size) -> Size {
  if at == @at { @second } else { 0 }
}

pub spec fn has_water_to_the_end(job: Job, start: Ship) -> Bool {
  every at in job.at..job.legs.size {
    has_water_for(job.legs.value[at], ship_before(job.legs.value, job.at, start, at))
  }
}

// Every step that's left of the legs before `end` is within the limits.
pub spec fn is_safe_before(job: Job, start: Ship, end: Int) -> Bool {
  end <= job.legs.size and every at in job.at..end {
    is_safe_from(
      job.legs.value[at],
      ship_before(job.legs.value, job.at, start, at),
      job.first_step_left(at),
    )
  }
}

pub spec fn is_safe_to_the_end(job: Job, start: Ship) -> Bool {
  job.second < job.leg().seconds() and is_safe_before(job, start, job.legs.size)
}

// The limit that a job would break first, and the leg in which it would.
pub data Halt { limit: Limit, leg: LegNumber, is_of_plan: Bool }

pub fn Job.first_breach(self, start: Ship) -> Halt? {
  proved require has_water_to_the_end(self, start)
  claim (result is none) == is_safe_before(self, start, @legs.size)
  claim if result is some(halt) {
    at = halt.leg - 1
    @at <= at < @legs.size
      and is_safe_before(self, start, at)
      and @legs.value[at].first_breach(
        ship_before(@legs.value, @at, start, at),
        @first_step_left(at),
      )?.limit == halt.limit
      and halt.is_of_plan == (@plan is not none)
  }

  var ship = start
  for at in @at..@legs.size {
    invariant ship == ship_before(@legs.value, @at, start, at), is_safe_before(self, start, at)

    leg = @legs.value[at]
    if leg.first_breach(ship, @first_step_left(at)) is some(breach) {
      return Halt { limit: breach.limit, leg: at + 1, is_of_plan: @plan is not none }
    }

    ship = leg.ship_at_end(ship)
  }

  none
}

// The one ship that all officers share, their plans, and the job that her pumps are carrying out.
// This file has what always holds of a rehearsal, with STOP and RESET. Its parts have the rest.
must only panic explicitly

part rehearsal/clock, rehearsal/orders, rehearsal/plans, rehearsal/sensors, rehearsal/skip

import ./job { Halt, Job, effect_of_sensor, has_water_to_the_end, is_safe_now, is_safe_to_the_end }
import ./judging { are_allowed, is_allowed, is_first_refusal, is_over_a_day }
import ./leg {
  LegNumber, Legs, handover_moves_no_water, seconds_between, sensor_survives_step, ship_before,
  ship_during, stays_safe,
}
import ./limits { Limit }
import ./order { Order, both_slosh }
import ./plan_book { Plan, PlanBook, has_written, is_written_for, write_refusal }
import ./proofs/within_limits { is_safe }
import ./refusals { LegRefusal, Refusal }
import ./requests { LegRequest, Request }
import ./ship { Ship, is_at_rest, is_same_ship }
import ./tank { Name, Sensor }

// Every case but `running` is a way for the pumps to be at rest. A plan is running in its waits
// too.
pub type Activity = idle | running(Job) | done | stopped | halted(Limit)

pub type Rehearsal {
  pub readonly as_loaded: Ship,
  pub readonly at_rest: Ship,  // The ship as she was when the current leg began, if there is one.
  pub readonly activity: Activity = :idle,
  pub readonly clock: Size = 0,  // in the ship's seconds
  pub readonly book: PlanBook,
}
  // She's always the same ship, with the water that she was loaded with.
  claim @at_rest.ballast_liters() == @as_loaded.ballast_liters()
  claim is_same_ship(@at_rest, @as_loaded)
  claim every method { @as_loaded == old @as_loaded }

  // However an order ends, its tanks no longer count as being pumped.
  claim if is_at_rest(@as_loaded) { is_at_rest(@at_rest) }

  // Only time moves the clock.
  claim every method except [advance_to] { @clock == old @clock }

  // Only writing or forgetting a plan changes the plans.
  claim every method except [write_leg, forget] { @book == old @book }
  claim is_written_for(@book, @as_loaded)

  // While a job runs, this step and all those to come, in every leg, are within the limits.
  claim if @activity is :running(job) { is_safe_to_the_end(job, @at_rest) }
  claim if @activity is :running(job) {
    not is_over_a_day(seconds_between(job.legs.value, 0, job.legs.size))
  }

pub fn Rehearsal.new(ship: Ship) -> Rehearsal {
  claim result.as_loaded == ship and result.at_rest == ship and result.activity == :idle

  Rehearsal { as_loaded: ship, at_rest: ship, book: PlanBook() }
}

// The ship as she is now. Every reading comes from here.
pub fn Rehearsal.ship(self) -> Ship {
  // The harms: officers never see water appear or vanish, or a pump running past a limit.
  claim result.ballast_liters() == @as_loaded.ballast_liters()
  claim if @activity is :running(_) { is_safe(@as_loaded.limits, result.stability()) }

  // She's where the job has got to.
  claim if @activity is :running(job) {
    result == ship_during(job.leg(), @at_rest, job.second, :running)
      and if job.leg() is :order(order) { both_slosh(result, order.route) } else { true }
  } else {
    result == @at_rest
  }

  proof if @activity is :running(job) {
    is_safe_now(job, @at_rest)
    stays_safe(job.leg(), @at_rest, job.second, job.second)
  }

  if @activity is :running(job) { job.leg().ship_at(@at_rest, job.second) } else { @at_rest }
}

// A running job has stopped where it had got to, within the limits. Otherwise nothing changed.
pub spec fn has_stopped(after: Rehearsal, before: Rehearsal) -> Bool {
  :running(job) = before.activity else return after == before
  after.activity == :stopped
    and after.at_rest == ship_during(job.leg(), before.at_rest, job.second, :stopped)
    and is_safe(after.as_loaded.limits, after.at_rest.stability())
}

// Ends the whole job, if there is one, and leaves the water where it is.
pub fn Rehearsal.stop(edit self) {
  claim has_stopped(self, old self)

  :running(job) = @activity else return
  proof is_safe_now(job, @at_rest)
  proof stays_safe(job.leg(), @at_rest, job.second, job.second)
  @at_rest = job.leg().ship_stopped_at(@at_rest, job.second)
  @activity = :stopped
}

pub fn Rehearsal.reset(edit self) {
  claim @at_rest == @as_loaded and @activity == :idle

  @at_rest = @as_loaded
  @activity = :idle
}

// Skipping the rest of a plan's leg.
part of rehearsal

// Ends a plan's leg where it has got to, and begins the next. The later legs were judged from where
// the whole leg would have left her, so they're judged again from here.
pub fn Rehearsal.skip(edit self) fails Refusal | LegRefusal {
  claim succeeds == can_skip(old self)
  claim if succeeds { has_skipped(self, old self) }
  claim if fails Refusal(why) { why == :no_plan_running and not is_running_plan(old self) }
  claim if fails LegRefusal(refused) { is_true_skip_refusal(old self, refused) }
  claim if fails { self == old self }

  // The harms: water jumps from one tank to another, or a plan that was let run is called too long.
  claim ship.has_same_water(@ship(), (old self).ship())
  claim if fails LegRefusal(refused) { refused.why is not :too_long(_) }

  :running(job) = @activity else fail Refusal.no_plan_running
  if job.plan is none { fail Refusal.no_plan_running }
  next = job.at + 1
  proof handover_moves_no_water(job.leg(), @at_rest, job.second, job.legs.get(next) else job.leg())
  if next == job.legs.size { return @stop() }

  here = job.leg().ship_stopped_at(@at_rest, job.second)
  if judging.first_refused_leg(job.legs.value, here, first: next) is some(refused) { fail refused }
  @activity = :running(Job { ..job, at: next, second: 0 })
  @at_rest = here
}

// The rest of this file is for the claims.

// A single order isn't a plan.
pub spec fn is_running_plan(rehearsal: Rehearsal) -> Bool {
  rehearsal.activity is :running(job) and job.plan is not none
}

// A plan is running, and each of its later legs is allowed if this one ends where it has got to.
pub spec fn can_skip(rehearsal: Rehearsal) -> Bool {
  :running(job) = rehearsal.activity else return false
  here = ship_during(job.leg(), rehearsal.at_rest, job.second, :stopped)
  job.plan is not none and are_allowed(job.legs.value, job.at + 1, here, job.legs.size)
}

pub spec fn is_true_skip_refusal(rehearsal: Rehearsal, refused: LegRefusal) -> Bool {
  :running(job) = rehearsal.activity else return false
  here = ship_during(job.leg(), rehearsal.at_rest, job.second, :stopped)
  job.plan is not none and is_first_refusal(job.legs.value, job.at + 1, here, refused)
}

// The same run is at the first step of its next leg, or has stopped if there's none.
pub spec fn has_skipped(after: Rehearsal, before: Rehearsal) -> Bool {
  :running(job) = before.activity else return false
  if job.at + 1 == job.legs.size { return has_stopped(after, before) }
  after.activity == :running(Job { plan: job.plan, legs: job.legs, at: job.at + 1, second: 0 })
    and after.at_rest == ship_during(job.leg(), before.at_rest, job.second, :stopped)
}

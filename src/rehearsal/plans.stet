// Writing, forgetting, checking and running a plan.
part of rehearsal

// Returns how many legs the plan then has.
pub fn Rehearsal.write_leg(edit self, name: Name, number: LegNumber, request: LegRequest) -> Size
    fails Refusal {
  claim has_left_ship_alone(self, old self)
  claim succeeds == (write_refusal(old @book, name, number, request, @as_loaded) is none)
  claim if fails Refusal(why) {
    write_refusal(old @book, name, number, request, @as_loaded) == why
  }

  claim if succeeds {
    has_written(@book, old @book, name, number, request, @as_loaded)
  }

  claim if fails { self == old self }

  @book.write(name, number, request, @as_loaded)
}

pub fn Rehearsal.forget(edit self, name: Name) fails Refusal {
  claim has_left_ship_alone(self, old self)
  claim if (old @book).position(name) is some(at) {
    succeeds and @book.plans == (old @book.plans).without(at)
  } else {
    fails :no_such_plan(missing) and missing == name and self == old self
  }

  @book.forget(name)
}

// Returns the plan if it could run now.
pub fn Rehearsal.check_plan(self, name: Name) -> Plan fails Refusal | LegRefusal {
  claim succeeds == can_run(self, name)
  claim if succeeds { result == @book.find(name) }
  claim if fails Refusal(why) { is_unknown_or_busy(self, name, why) }
  claim if fails LegRefusal(refused) { is_true_leg_refusal(self, name, refused) }

  plan = @book.find(name)
  if @activity is :running(_) { fail Refusal.busy }
  if judging.first_refused_leg(plan.legs.value, @at_rest) is some(refused) { fail refused }
  plan
}

// The job keeps the legs as they are now, whatever happens to the plan.
pub fn Rehearsal.run(edit self, name: Name) -> Plan fails Refusal | LegRefusal {
  claim succeeds == can_run(old self, name)
  claim if succeeds {
    result == @book.find(name) and has_begun_plan(self, old self, result)
  }

  claim if (old self).check_plan(name) fails found { fails found }
  claim if fails { self == old self }

  plan = @check_plan(name)
  @activity = :running(Job { plan: plan.name, legs: plan.legs })
  plan
}

// The rest of this file is for the claims.

// The ship, and whatever her pumps are doing, are as they were.
pub spec fn has_left_ship_alone(after: Rehearsal, before: Rehearsal) -> Bool {
  after.at_rest == before.at_rest and after.activity == before.activity
}

// There's such a plan, the pumps are at rest, and all its legs are allowed from where she is.
pub spec fn can_run(rehearsal: Rehearsal, name: Name) -> Bool {
  rehearsal.book.find(name) returns plan
    and rehearsal.activity is not :running(_)
    and are_allowed(plan.legs.value, 0, rehearsal.at_rest, plan.legs.size)
}

// An unknown name is reported ahead of busy pumps.
spec fn is_unknown_or_busy(rehearsal: Rehearsal, name: Name, why: Refusal) -> Bool {
  if rehearsal.book.position(name) is none { return why == :no_such_plan(name) }
  rehearsal.activity is :running(_) and why == :busy
}

spec fn is_true_leg_refusal(rehearsal: Rehearsal, name: Name, refused: LegRefusal) -> Bool {
  rehearsal.book.find(name) returns plan
    and rehearsal.activity is not :running(_)
    and is_first_refusal(plan.legs.value, 0, rehearsal.at_rest, refused)
}

// The plan is at its first step, and no water has moved yet.
pub spec fn has_begun_plan(after: Rehearsal, before: Rehearsal, plan: Plan) -> Bool {
  after.activity == :running(Job { plan: plan.name, legs: plan.legs })
    and after.at_rest == before.at_rest
}

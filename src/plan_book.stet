// The plans that officers have written. A ship's tanks and pumps never change, so a leg's are
// chosen as it's written.
must only panic explicitly

import ./leg { Leg, LegNumber, Legs, is_aboard }
import ./refusals { Refusal }
import ./requests { LegRequest }
import ./ship { Ship }
import ./tank { Name }

const max_plans = 16

// Each command copies the book, so the legs are shared between the copies.
pub data Plan { name: Name, legs: Frozen<Legs> }

// The plans are oldest first.
pub type PlanBook { pub readonly plans: List<Plan> = [] }
  claim @plans.size <= 16
  claim every at in 0..@plans.size {
    every earlier in 0..at { @plans[earlier].name != @plans[at].name }
  }

pub fn PlanBook.new() -> PlanBook { PlanBook {} }

pub spec fn is_written_for(book: PlanBook, ship: Ship) -> Bool {
  every plan in book.plans {
    every leg in plan.legs.value { is_aboard(leg, ship) }
  }
}

pub fn PlanBook.position(self, name: Name) -> Size? {
  claim if result is some(at) {
    at < @plans.size and @plans[at].name == name
  } else {
    not @plans.any(plan => plan.name == name)
  }

  @plans.find_where(plan => plan.name == name)
}

pub fn PlanBook.find(self, name: Name) -> Plan fails Refusal {
  claim if @position(name) is some(at) {
    succeeds and result == @plans[at]
  } else {
    fails :no_such_plan(missing) and missing == name
  }

  at = @position(name) else fail Refusal.no_such_plan(name)
  @plans[at]
}

// A name that isn't in the book has no legs.
pub spec fn leg_count(book: PlanBook, name: Name) -> Int {
  if book.position(name) is some(at) { book.plans[at].legs.size } else { 0 }
}

// The first reason that there is to refuse the leg.
pub spec fn write_refusal(
  book: PlanBook,
  name: Name,
  number: LegNumber,
  request: LegRequest,
  ship: Ship,
) -> Refusal? {
  if number > leg_count(book, name) + 1 { return :no_such_leg }
  if book.position(name) is none and book.plans.size == 16 { return :too_many_plans }
  if requests.leg_for(ship, request) fails why { why } else { none }
}

// The plan has that leg, and its other legs and every other plan are as they were.
pub spec fn has_written(
  after: PlanBook,
  before: PlanBook,
  name: Name,
  number: LegNumber,
  request: LegRequest,
  ship: Ship,
) -> Bool {
  at = before.position(name) else before.plans.size
  plan = after.plans.get(at) else return false
  old_size = leg_count(before, name)
  plan.name == name
    and plan.legs.size == max(old_size, number)
    and number <= old_size + 1
    and requests.leg_for(ship, request) returns leg
    and plan.legs.value[number - 1] == leg
    and every other in 0..old_size {
      other == number - 1 or plan.legs.value[other] == before.plans[at].legs.value[other]
    }
    and after.plans.size == max(before.plans.size, at + 1)
    and every other, kept in before.plans { other == at or after.plans[other] == kept }
}

// Replaces a leg, or adds it as the next. Returns how many legs the plan then has.
pub fn PlanBook.write(
  edit self,
  name: Name,
  number: LegNumber,
  request: LegRequest,
  ship: Ship,
) -> Size fails Refusal {
  claim succeeds == (write_refusal(old self, name, number, request, ship) is none)
  claim if fails Refusal(why) { write_refusal(old self, name, number, request, ship) == why }
  claim if succeeds { has_written(self, old self, name, number, request, ship) }
  claim if fails { self == old self }
  claim if is_written_for(old self, ship) { is_written_for(self, ship) }

  at = @position(name) else {
    if number > 1 { fail Refusal.no_such_leg }
    if @plans.size >= max_plans { fail Refusal.too_many_plans }
    legs: Legs = [requests.leg_for(ship, request)]
    @plans.push(Plan { name, legs: Frozen.of(legs) })
    return 1
  }

  var legs: List<Leg> = copy @plans[at].legs.value
  if number > legs.size + 1 { fail Refusal.no_such_leg }
  leg = requests.leg_for(ship, request)
  if number > legs.size { legs.push(leg) } else { legs[number - 1] = leg }
  @plans[at] = Plan { name, legs: Frozen.of(legs) }
  @plans[at].legs.size
}

pub fn PlanBook.forget(edit self, name: Name) fails Refusal {
  claim if (old self).position(name) is some(at) {
    succeeds and @plans == (old @plans).without(at)
  } else {
    fails :no_such_plan(missing) and missing == name and self == old self
  }

  at = @position(name) else fail Refusal.no_such_plan(name)
  _ = @plans.remove(at)
}

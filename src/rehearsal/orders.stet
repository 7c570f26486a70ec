// Checking and starting a single order.
part of rehearsal

// Returns the order if it could start now. Starting an order and checking one both ask this.
fn Rehearsal.allowed_order(self, request: Request) -> Order fails Refusal {
  if @activity is :running(_) { fail Refusal.busy }
  order = requests.order_for(@at_rest, request)
  if judging.why_refuse_order(order, @at_rest) is some(why) { fail why }
  order
}

// Returns the order as a plan of one leg, if it could start now.
pub fn Rehearsal.check_order(self, request: Request) -> Legs fails Refusal | LegRefusal {
  claim succeeds == can_start(self, request)
  claim if succeeds { are_allowed(result, 0, @at_rest, result.size) }

  order = @allowed_order(request) catch why {
    if why is :busy { fail why }
    fail LegRefusal { leg: 1, why }
  }

  [:order(order)]
}

pub fn Rehearsal.start(edit self, request: Request) -> Order fails Refusal {
  claim succeeds == can_start(old self, request)
  claim if fails Refusal(why) { is_true_refusal(old self, request, why) }

  // It passes on the very refusal that was found.
  claim if old @activity is not :running(_) {
    if requests.order_for(old @at_rest, request) fails found { fails found }
  }

  claim if old @activity is not :running(_) {
    if requests.order_for(old @at_rest, request) returns order
        and judging.why_refuse_order(order, old @at_rest) is some(found) {
      fails found
    }
  }

  claim if succeeds {
    requests.is_order_for(result, @at_rest, request)
      and has_just_begun(@activity, result)
      and @at_rest == old @at_rest
  }

  claim if fails { self == old self }

  order = @allowed_order(request)
  legs: Legs = [:order(order)]
  @activity = :running(Job { plan: none, legs: Frozen.of(legs) })
  order
}

// The rest of this file is for the claims.

// The pumps are at rest, and the request names two tanks that share a pump and keeps every limit.
pub spec fn can_start(rehearsal: Rehearsal, request: Request) -> Bool {
  rehearsal.activity is not :running(_)
    and requests.order_for(rehearsal.at_rest, request) returns order
    and is_allowed(order, rehearsal.at_rest)
}

pub spec fn is_true_refusal(rehearsal: Rehearsal, request: Request, why: Refusal) -> Bool {
  if rehearsal.activity is :running(_) { return why == :busy }
  if requests.order_for(rehearsal.at_rest, request) returns order {
    judging.would_break(order, rehearsal.at_rest, 0, why)
  } else {
    requests.is_misdirected(request, rehearsal.at_rest, why)
  }
}

// The order is all that she's carrying out, and it's at its first step.
pub spec fn has_just_begun(activity: Activity, order: Order) -> Bool {
  activity is :running(job)
    and job.plan is none
    and job.legs.size == 1
    and job.leg() == :order(order)
    and job.second == 0
}

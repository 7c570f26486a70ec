// What each command has to do and say, for the claims in commands.stet. In each of these,
// `before` is the rehearsal once it has been brought up to date.
import ../job { Halt }
import ../leg { LegNumber }
import ../plan_book { has_written, write_refusal }
import ../protocol { Command }
import ../refusals { LegRefusal, Refusal }
import ../rehearsal {
  Rehearsal, can_run, can_skip, can_start, has_begun_plan, has_just_begun, has_left_ship_alone,
  has_set_sensor, has_skipped, has_stopped, is_running_plan, is_true_refusal, is_true_skip_refusal,
}
import ../replies
import ../requests { LegRequest, Request }
import ../ship
import ../tank { Name, Sensor }

// What time alone does to a rehearsal. Only claims use this, since they can't call advance_to.
pub fn advanced(rehearsal: Rehearsal, now: Size) -> Rehearsal {
  var later = copy rehearsal
  later.advance_to(now)
  later
}

// A poll shows her as she is, and leaves her alone.
pub spec fn has_answered(
  after: Rehearsal,
  before: Rehearsal,
  command: Command,
  reply: Text,
) -> Bool {
  match command {
    :status => after == before and reply == replies.status(before.ship(), before.activity)
    :stability => after == before and reply == replies.stability(before.ship())
    :tanks => after == before and reply == replies.tanks(before.ship())
    :pumps => after == before and reply == replies.pumps(before.ship())
    :plans => after == before and reply == replies.plans(before.book.plans)
    :legs(_) | :help | :quit => after == before
    :order(request) => has_answered_order(after, before, request, reply)
    :check_order(request) => after == before and is_ok(reply) == can_start(before, request)
    :write_leg(name, number, request) =>
      has_answered_write(after, before, name, number, request, reply)
    :forget(name) => has_forgotten(after, before, name)
    :check_plan(name) => after == before and is_verdict_on_plan(before, name, reply)
    :run(name) => has_answered_run(after, before, name, reply)
    :skip => has_answered_skip(after, before, reply)
    :stop => has_stopped(after, before) and reply == "OK"
    :sensor(name, sensor) => has_answered_sensor(after, before, name, sensor, reply)
    :reset => after.ship() == before.as_loaded and after.activity == :idle and reply == "OK"
  }
}

spec fn is_ok(reply: Text) -> Bool { reply.starts_with("OK") }

// The order has started if it may. If it may not, the reply gives a true reason.
spec fn has_answered_order(
  after: Rehearsal,
  before: Rehearsal,
  request: Request,
  reply: Text,
) -> Bool {
  if is_ok(reply) != can_start(before, request) { return false }
  if can_start(before, request) {
    after.activity is :running(job)
      and job.leg() is :order(order)
      and has_just_begun(after.activity, order)
      and requests.is_order_for(order, before.at_rest, request)
      and after.at_rest == before.at_rest
      and reply == replies.started(order)
  } else {
    after == before and any why: Refusal {
      is_true_refusal(before, request, why)
        and reply == replies.refused(why, before.as_loaded.limits)
    }
  }
}

// The leg has been written if it may be. If it may not, the reply gives the first reason.
spec fn has_answered_write(
  after: Rehearsal,
  before: Rehearsal,
  name: Name,
  number: LegNumber,
  request: LegRequest,
  reply: Text,
) -> Bool {
  if write_refusal(before.book, name, number, request, before.as_loaded) is some(why) {
    after == before and reply == replies.refused(why, before.as_loaded.limits)
  } else {
    has_left_ship_alone(after, before)
      and has_written(after.book, before.book, name, number, request, before.as_loaded)
  }
}

spec fn has_forgotten(after: Rehearsal, before: Rehearsal, name: Name) -> Bool {
  at = before.book.position(name) else return after == before
  has_left_ship_alone(after, before) and after.book.plans == before.book.plans.without(at)
}

// The plan has begun if it may, and the reply is the one that CHECK gives.
spec fn has_answered_run(after: Rehearsal, before: Rehearsal, name: Name, reply: Text) -> Bool {
  is_verdict_on_plan(before, name, reply)
    and if can_run(before, name) {
      before.book.find(name) returns plan and has_begun_plan(after, before, plan)
    } else {
      after == before
    }
}

// The reply is OK exactly when the plan may run, and is worded from what check_plan finds.
spec fn is_verdict_on_plan(before: Rehearsal, name: Name, reply: Text) -> Bool {
  if is_ok(reply) != can_run(before, name) { return false }
  if before.check_plan(name) returns plan {
    reply == replies.accepted(plan.legs.value, before.at_rest)
  } else if before.check_plan(name) fails LegRefusal(refused) {
    reply == replies.refused_leg(refused, before.as_loaded.limits)
  } else {
    before.check_plan(name) fails Refusal(why)
      and reply == replies.refused(why, before.as_loaded.limits)
  }
}

// The leg has been skipped if it may be. If it may not, the reply gives a true reason.
spec fn has_answered_skip(after: Rehearsal, before: Rehearsal, reply: Text) -> Bool {
  if is_ok(reply) != can_skip(before) { return false }
  if can_skip(before) {
    return has_skipped(after, before) and reply == replies.skipped(after.activity)
  }

  after == before
    and if is_running_plan(before) {
      any refused: LegRefusal {
        is_true_skip_refusal(before, refused)
          and reply == replies.refused_leg(refused, before.as_loaded.limits)
      }
    } else {
      reply == "ERR no-plan-running"
    }
}

spec fn has_answered_sensor(
  after: Rehearsal,
  before: Rehearsal,
  name: Name,
  sensor: Sensor,
  reply: Text,
) -> Bool {
  if not before.at_rest.tanks.any(tank => tank.name == name) {
    return after == before
      and reply == replies.refused(:no_such_tank(name), before.as_loaded.limits)
  }

  at = requests.find_tank(before.at_rest, name) catch _ { return false }
  if before.activity is :running(_) and after.activity is :halted(_) {
    any halt: Halt {
      has_set_sensor(after, before, at, sensor, halt) and reply == replies.halted(halt)
    }
  } else {
    has_set_sensor(after, before, at, sensor, none) and reply == "OK"
  }
}

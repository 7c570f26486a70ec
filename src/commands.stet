// Carries out one command on the rehearsal. Nothing here waits.
import ./job { Halt }
import ./plan_book { has_written, write_refusal }
import ./protocol { Command }
import ./refusals { LegRefusal, Refusal }
import ./rehearsal {
  Rehearsal, can_run, can_skip, can_start, has_begun_plan, has_just_begun, has_left_ship_alone,
  has_set_sensor, has_skipped, has_stopped, is_running_plan, is_true_refusal, is_true_skip_refusal,
}
import ./replies
import ./requests { Request }
import ./ship
import ./tank { Name, Sensor }

// What time alone does to a rehearsal. Only claims use this, since they can't call advance_to.
fn advanced(rehearsal: Rehearsal, now: Size) -> Rehearsal {
  var later = copy rehearsal
  later.advance_to(now)
  later
}

// The order has started if it may. If it may not, the reply gives a true reason.
spec fn has_answered_order(
  after: Rehearsal,
  before: Rehearsal,
  request: Request,
  reply: Text,
) -> Bool {
  if can_start(before, request) {
    after.activity is :running(job)
      and job.leg() is :order(order)
      and has_just_begun(after.activity, order)
      and requests.is_order_for(order, before.at_rest, request)
      and after.at_rest == before.at_rest
      and reply == replies.started(order)
  } else {
    after == before and any why: Refusal {
      is_true_refusal(before, request, why)
        and reply == replies.refused(why, before.as_loaded.limits)
    }
  }
}

spec fn has_answered_sensor(
  after: Rehearsal,
  before: Rehearsal,
  name: Name,
  sensor: Sensor,
  reply: Text,
) -> Bool {
  if not before.at_rest.tanks.any(tank => tank.name == name) {
    return after == before
      and reply == replies.refused(:no_such_tank(name), before.as_loaded.limits)
  }

  at = requests.find_tank(before.at_rest, name) catch _ { return false }
  if before.activity is :running(_) and after.activity is :halted(_) {
    any halt: Halt {
      has_set_sensor(after, before, at, sensor, halt) and reply == replies.halted(halt)
    }
  } else {
    has_set_sensor(after, before, at, sensor, none) and reply == "OK"
  }
}

// The leg has been skipped if it may be. If it may not, the reply gives a true reason.
spec fn has_answered_skip(after: Rehearsal, before: Rehearsal, reply: Text) -> Bool {
  if can_skip(before) {
    return has_skipped(after, before) and reply == replies.skipped(after.activity)
  }

  after == before
    and if is_running_plan(before) {
      any refused: LegRefusal {
        is_true_skip_refusal(before, refused)
          and reply == replies.refused_leg(refused, before.as_loaded.limits)
      }
    } else {
      reply == "ERR no-plan-running"
    }
}

// Returns the reply. `now` is the time on the ship's clock.
pub fn carry_out(edit rehearsal: Rehearsal, command: Command, now: Size) -> Text {
  spec before = advanced(old rehearsal, now)
  claim rehearsal.as_loaded == before.as_loaded and rehearsal.clock == before.clock

  // Every command acts on the ship as she is at this second. A poll shows her, and leaves her
  // alone.
  claim match command {
    :status => rehearsal == before and result == replies.status(before.ship(), before.activity)
    :stability => rehearsal == before and result == replies.stability(before.ship())
    :tanks => rehearsal == before and result == replies.tanks(before.ship())
    :pumps => rehearsal == before and result == replies.pumps(before.ship())
    :plans => rehearsal == before and result == replies.plans(before.book.plans)
    :legs(_) | :check_plan(_) | :check_order(_) | :help | :quit => rehearsal == before
    :write_leg(name, number, request) => if write_refusal(
      before.book, name, number, request, before.as_loaded,
    ) is some(why) {
      rehearsal == before and result == replies.refused(why, before.as_loaded.limits)
    } else {
      has_left_ship_alone(rehearsal, before)
        and has_written(rehearsal.book, before.book, name, number, request, before.as_loaded)
    }
    :forget(name) => if before.book.position(name) is some(at) {
      has_left_ship_alone(rehearsal, before)
        and rehearsal.book.plans == before.book.plans.without(at)
    } else {
      rehearsal == before
    }
    :order(request) => has_answered_order(rehearsal, before, request, result)
    :run(name) => if can_run(before, name) {
      has_begun_plan(rehearsal, before, before.book.find(name))
    } else {
      rehearsal == before
    }
    :skip => has_answered_skip(rehearsal, before, result)
    :stop => has_stopped(rehearsal, before) and result == "OK"
    :sensor(name, sensor) => has_answered_sensor(rehearsal, before, name, sensor, result)
    :reset =>
      rehearsal.ship() == before.as_loaded and rehearsal.activity == :idle and result == "OK"
  }

  // CHECK and RUN give the same reply, which is worded from what check_plan finds.
  claim if command is :check_plan(name) | :run(name) {
    if before.check_plan(name) returns plan {
      result == replies.accepted(plan.legs.value, before.at_rest)
    } else if before.check_plan(name) fails LegRefusal(refused) {
      result == replies.refused_leg(refused, before.as_loaded.limits)
    } else {
      before.check_plan(name) fails Refusal(why)
        and result == replies.refused(why, before.as_loaded.limits)
    }
  }

  // Only writing or forgetting a plan changes the plans.
  claim command is :write_leg(_, _, _) | :forget(_) or rehearsal.book == before.book

  // The harms: an officer is told ERR though something changed, or OK though an order didn't start.
  claim if result.starts_with("ERR") { rehearsal == before }
  claim if command is :order(request) | :check_order(request) {
    result.starts_with("OK") == can_start(before, request)
  }

  claim if command is :run(name) | :check_plan(name) {
    result.starts_with("OK") == can_run(before, name)
  }

  claim if command is :skip {
    result.starts_with("OK") == can_skip(before)
      and ship.has_same_water(rehearsal.ship(), before.ship())
  }

  rehearsal.advance_to(now)
  obey(edit rehearsal, command) catch failure {
    match failure {
      Refusal(why) => replies.refused(why, rehearsal.at_rest.limits)
      LegRefusal(refused) => replies.refused_leg(refused, rehearsal.at_rest.limits)
    }
  }
}

fn obey(edit rehearsal: Rehearsal, command: Command) -> Text fails Refusal | LegRefusal {
  match command {
    :status => replies.status(rehearsal.ship(), rehearsal.activity)
    :stability => replies.stability(rehearsal.ship())
    :tanks => replies.tanks(rehearsal.ship())
    :pumps => replies.pumps(rehearsal.ship())
    :order(request) => replies.started(rehearsal.start(request))
    :write_leg(name, number, request) => replies.written(rehearsal.write_leg(name, number, request))
    :legs(name) => replies.plan_legs(rehearsal.book.find(name), rehearsal.as_loaded)
    :plans => replies.plans(rehearsal.book.plans)
    :forget(name) => {
      rehearsal.forget(name)
      "OK"
    }
    :check_plan(name) => replies.accepted(rehearsal.check_plan(name).legs.value, rehearsal.at_rest)
    :check_order(request) => replies.accepted(rehearsal.check_order(request), rehearsal.at_rest)
    :run(name) => {
      plan = rehearsal.run(name)
      replies.accepted(plan.legs.value, rehearsal.at_rest)
    }
    :skip => {
      rehearsal.skip()
      replies.skipped(rehearsal.activity)
    }
    :stop => {
      rehearsal.stop()
      "OK"
    }
    :sensor(name, sensor) => {
      if rehearsal.set_sensor(name, sensor) is some(halt) { replies.halted(halt) } else { "OK" }
    }
    :reset => {
      rehearsal.reset()
      "OK"
    }
    :help => replies.help()
    :quit => "OK bye"
  }
}

// Carries out one command on the rehearsal. Nothing here waits.
import ./proofs/answers { advanced, has_answered }
import ./protocol { Command }
import ./refusals { LegRefusal, Refusal }
import ./rehearsal { Rehearsal }
import ./replies
import ./ship

// Returns the reply. `now` is the time on the ship's clock.
pub fn carry_out(edit rehearsal: Rehearsal, command: Command, now: Size) -> Text {
  spec before = advanced(old rehearsal, now)
  claim rehearsal.as_loaded == before.as_loaded and rehearsal.clock == before.clock

  // Every command acts on the ship as she is at this second.
  claim has_answered(rehearsal, before, command, result)

  // Only writing or forgetting a plan changes the plans.
  claim command is :write_leg(_, _, _) | :forget(_) or rehearsal.book == before.book

  // The harms: an officer is told ERR though something changed, or SKIP moves water.
  claim if result.starts_with("ERR") { rehearsal == before }
  claim if command is :skip { ship.has_same_water(rehearsal.ship(), before.ship()) }

  rehearsal.advance_to(now)
  obey(edit rehearsal, command) catch failure {
    match failure {
      Refusal(why) => replies.refused(why, rehearsal.at_rest.limits)
      LegRefusal(refused) => replies.refused_leg(refused, rehearsal.at_rest.limits)
    }
  }
}

fn obey(edit rehearsal: Rehearsal, command: Command) -> Text fails Refusal | LegRefusal {
  // With a claim for each way that this can end, carry_out's proof is much quicker.
  spec limits = (old rehearsal).as_loaded.limits
  claim if succeeds { has_answered(rehearsal, old rehearsal, command, result) }
  claim if fails Refusal(why) {
    has_answered(rehearsal, old rehearsal, command, replies.refused(why, limits))
  }

  claim if fails LegRefusal(refused) {
    has_answered(rehearsal, old rehearsal, command, replies.refused_leg(refused, limits))
  }

  match command {
    :status => replies.status(rehearsal.ship(), rehearsal.activity)
    :stability => replies.stability(rehearsal.ship())
    :tanks => replies.tanks(rehearsal.ship())
    :pumps => replies.pumps(rehearsal.ship())
    :order(request) => replies.started(rehearsal.start(request))
    :write_leg(name, number, request) => replies.written(rehearsal.write_leg(name, number, request))
    :legs(name) => replies.plan_legs(rehearsal.book.find(name), rehearsal.as_loaded)
    :plans => replies.plans(rehearsal.book.plans)
    :forget(name) => {
      rehearsal.forget(name)
      "OK"
    }
    :check_plan(name) => replies.accepted(rehearsal.check_plan(name).legs.value, rehearsal.at_rest)
    :check_order(request) => replies.accepted(rehearsal.check_order(request), rehearsal.at_rest)
    :run(name) => {
      plan = rehearsal.run(name)
      replies.accepted(plan.legs.value, rehearsal.at_rest)
    }
    :skip => {
      rehearsal.skip()
      replies.skipped(rehearsal.activity)
    }
    :stop => {
      rehearsal.stop()
      "OK"
    }
    :sensor(name, sensor) => {
      if rehearsal.set_sensor(name, sensor) is some(halt) { replies.halted(halt) } else { "OK" }
    }
    :reset => {
      rehearsal.reset()
      "OK"
    }
    :help => replies.help()
    :quit => "OK bye"
  }
}

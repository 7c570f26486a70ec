// Carries out one command on the rehearsal. Nothing here waits.
import ./protocol { Command }
import ./rehearsal { Rehearsal }
import ./replies

// Returns the reply. `now` is the time on the ship's clock.
pub fn carry_out(edit rehearsal: Rehearsal, command: Command, now: Size) -> Text {
  rehearsal.advance_to(now)
  match command {
    :status => replies.status(rehearsal)
    :stability => replies.balance(rehearsal.ship())
    :tanks => replies.tanks(rehearsal.ship())
    :pumps => replies.pumps(rehearsal.ship())
    :order(request) => {
      order = rehearsal.start(request) catch why {
        return replies.refusal(why, rehearsal.at_rest.limits)
      }

      replies.started(order)
    }
    :stop => {
      rehearsal.stop()
      "OK"
    }
    :sensor(name, sensor) => {
      halted_by = rehearsal.set_sensor(name, sensor) catch why {
        return replies.refusal(why, rehearsal.at_rest.limits)
      }

      if halted_by is some(limit) { replies.halted(limit) } else { "OK" }
    }
    :reset => {
      rehearsal.reset()
      "OK"
    }
    :help => replies.help()
    :quit => "OK bye"
  }
}

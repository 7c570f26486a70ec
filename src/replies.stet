// The wording of each reply, without its final line break.
import ./protocol { BadLine, Verb }
import ./readings { arm }
import ./ship { Ship }
import ./stability { Stability }
import ./tank { Tank }

// The count comes first, so that a client knows how many lines follow.
fn listing(lines: [Text]) -> Text {
  var reply = "OK {lines.size}"
  for line in lines { reply.add("\n{line}") }
  reply
}

pub fn status(ship: Ship) -> Text {
  state = ship.stability()
  [
    "OK lean={lean(state)}",
    "trim={readings.trim(ship.hull, state)?.text() else "unstable"}",
    "draft={readings.draft(ship.hull, state)}",
    "gm={readings.gm(state)}",
    "alarm={ship.limits.broken_by(state)?.name else "none"}",
  ].join(" ")
}

fn lean(state: Stability) -> Text { readings.lean(state)?.text() else "unstable" }

pub fn balance(ship: Ship) -> Text {
  state = ship.stability()
  [
    "OK cg_forward={arm(state, state.weight.forward)}",
    "cg_starboard={arm(state, state.weight.starboard)}",
    "cg_up={arm(state, state.weight.up)}",
    "slosh_loss={arm(state, state.weight.slosh_across)}",
    "gm={readings.gm(state)}",
    "min_gm={ship.limits.min_gm}",
    "max_lean={ship.limits.max_lean}",
  ].join(" ")
}

pub fn tanks(ship: Ship) -> Text {
  listing(ship.tanks.map(tank => {
    "{tank.name} liters={tank.liters} capacity={tank.size.capacity()} level={level(tank)}"
  }))
}

fn level(tank: Tank) -> Str {
  if tank.liters == 0 { "empty" } else if tank.room() == 0 { "full" } else { "partly-full" }
}

pub fn pumps(ship: Ship) -> Text {
  listing(ship.pumps.map(pump => {
    "{pump.name} liters_per_second={pump.liters_per_second} tanks={pump.tanks.join(",")}"
  }))
}

pub fn help() -> Text {
  listing(Verb.all.map(verb => "{verb.usage} - {verb.purpose}"))
}

pub fn bad_line(why: BadLine) -> Text {
  match why {
    :unknown_verb => "ERR unknown-command try HELP"
    :usage(verb) => "ERR usage {verb.usage}"
  }
}

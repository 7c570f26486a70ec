// The wording of each reply, without its final line break.
import ./protocol { BadLine, Verb }
import ./ship { Ship }
import ./tank { Tank }

// The count comes first, so that a client knows how many lines follow.
fn listing(lines: [Text]) -> Text {
  var reply = "OK {lines.size}"
  for line in lines { reply.add("\n{line}") }
  reply
}

pub fn tanks(ship: Ship) -> Text {
  listing(ship.tanks.map(tank => {
    "{tank.name} liters={tank.liters} capacity={tank.size.capacity()} level={level(tank)}"
  }))
}

fn level(tank: Tank) -> Str {
  if tank.liters == 0 { "empty" } else if tank.room() == 0 { "full" } else { "partly-full" }
}

pub fn help() -> Text {
  listing(Verb.all.map(verb => "{verb.usage} - {verb.purpose}"))
}

pub fn bad_line(why: BadLine) -> Text {
  match why {
    :unknown_verb => "ERR unknown-command try HELP"
    :usage(verb) => "ERR usage {verb.usage}"
  }
}

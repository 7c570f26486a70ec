// The reasons for which a command is refused. replies.stet words them.
import ./geometry { Liters }
import ./leg { LegNumber }
import ./safety { Breach }
import ./tank { Name }

pub type Refusal =
  | busy
  | no_such_tank(Name)
  | same_tank
  | no_pump
  | not_enough_water(tank: Name, liters: Liters)
  | not_enough_room(tank: Name, room: Liters)
  | too_long(seconds: Size)
  | unsafe(Breach)
  | no_such_plan(Name)
  | no_such_leg
  | too_many_plans
  | no_plan_running

pub data LegRefusal { leg: LegNumber, why: Refusal }

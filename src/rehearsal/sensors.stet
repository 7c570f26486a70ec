// Failing and repairing a sensor.
part of rehearsal

// The rest of a running job is simulated again, and it halts at once if it's no longer safe.
// Returns what halted it.
pub fn Rehearsal.set_sensor(edit self, name: Name, sensor: Sensor) -> Halt? fails Refusal {
  claim succeeds == (old @at_rest).tanks.any(tank => tank.name == name)
  claim if succeeds {
    @at_rest.tanks.any(tank => tank.name == name and tank.sensor == sensor)
      and has_set_sensor(self, old self, requests.find_tank(old @at_rest, name), sensor, result)
  }

  claim if fails Refusal(why) { why == :no_such_tank(name) and self == old self }

  // The harm: mending a sensor stops an order or a plan.
  claim if sensor is :working { @activity == old @activity }

  at = requests.find_tank(@at_rest, name)
  changed = @at_rest.with_sensor(at, sensor)
  proof if @activity is :running(job) {
    effect_of_sensor(job, @at_rest, at, sensor)
    sensor_survives_step(job.leg(), @at_rest, job.second, at, sensor, :running)
    sensor_survives_step(job.leg(), @at_rest, job.second, at, sensor, :stopped)
  }

  if @activity is :running(job) and job.first_breach(changed) is some(halt) {
    @at_rest = job.leg().ship_stopped_at(changed, job.second)
    @activity = :halted(halt.limit)
    prove @at_rest.ballast_liters() == changed.ballast_liters()
    prove @at_rest.tanks[at].name == name and @at_rest.tanks[at].sensor == sensor
    return halt
  }

  @at_rest = changed
  none
}

// The rest of this file is for the claims.

// The named tank has this sensor, no other sensor has changed, and no water has moved. A job
// goes on if all the rest of it is safe, and otherwise halts at the first limit that it would
// break.
pub spec fn has_set_sensor(
  after: Rehearsal,
  before: Rehearsal,
  at: Size,
  sensor: Sensor,
  halted_by: Halt?,
) -> Bool {
  require at < before.at_rest.tanks.size

  changed = before.at_rest.with_sensor(at, sensor)
  ship.has_one_sensor_set(after.ship(), before.ship(), at, sensor)
    and ship.has_same_water(after.ship(), before.ship())
    and if before.activity is :running(job) and not is_safe_to_the_end(job, changed) {
      halted_by is some(halt)
        and after.activity == :halted(halt.limit)
        and has_water_to_the_end(job, changed)
        and job.first_breach(changed) == halt
    } else {
      halted_by is none and after.activity == before.activity and after.at_rest == changed
    }
}

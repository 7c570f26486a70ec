// What time does to a rehearsal.
part of rehearsal

// Runs the pumps up to a time on the ship's clock.
pub fn Rehearsal.advance_to(edit self, now: Size) {
  claim @clock == max(old @clock, now)
  spec passed = max(now - old @clock, 0)

  // A job takes one step for each second, and ends when its last is taken and no sooner. Each leg
  // that's over has moved all that was asked, and the last leaves her within her limits.
  claim if old @activity is :running(job) {
    if passed < job.seconds_left() {
      @activity is :running(later)
        and later.plan == job.plan
        and later.legs == job.legs
        and later.at >= job.at
        and later.seconds_left() == job.seconds_left() - passed
        and @at_rest == ship_before(job.legs.value, job.at, old @at_rest, later.at)
    } else {
      @activity == :done
        and @at_rest == ship_before(job.legs.value, job.at, old @at_rest, job.legs.size)
        and is_safe(@as_loaded.limits, @at_rest.stability())
    }
  } else {
    @activity == old @activity and @at_rest == old @at_rest
  }

  if now <= @clock { return }
  elapsed = now - @clock
  @clock = now

  :running(job) = @activity else return
  (later, ship) = job.after(@at_rest, elapsed)
  @at_rest = ship
  @activity = if later is some(going) { :running(going) } else { :done }
}

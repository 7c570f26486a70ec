// Proves that less sloshing never breaks a limit. That's why it's safe to stop a pump or to repair
// a sensor, and why a failed sensor never hides a broken limit.
import ../fractions
import ../geometry { Density }
import ../limits { Limits }
import ../moments { is_calmer }
import ../ship { Ship }
import ../stability { Stability }
import ../tank { Tank }
import ./within_limits {
  dips_at_most, has_freeboard, has_least_draft, heeling_term, is_safe, is_stable, is_upright,
  trimming_term,
}

// The same water is in each tank, and sloshes no more in `calm` than in `rough`.
pub spec fn are_calmer(calm: [Tank], rough: [Tank], density: Density) -> Bool {
  calm.size == rough.size and every at in 0..calm.size {
    calm[at].liters == rough[at].liters
      and is_calmer(calm[at].moments(density), rough[at].moments(density))
  }
}

// The same weight is in the same place, and `rough` resists it no better.
pub spec fn looks_no_safer(rough: Stability, calm: Stability) -> Bool {
  rough.hull == calm.hull
    and rough.density == calm.density
    and rough.displacement == calm.displacement
    and is_calmer(calm.weight, rough.weight)
    and rough.stiffness_across <= calm.stiffness_across
    and rough.stiffness_along <= calm.stiffness_along
}

// Each limit that `rough` keeps is kept by `calm` too, whether or not the others are.
pub spec fn keeps_no_more(limits: Limits, rough: Stability, calm: Stability) -> Bool {
  (not is_stable(limits, rough) or is_stable(limits, calm))
    and (not is_upright(limits, rough) or is_upright(limits, calm))
    and (not has_freeboard(rough, 0) or has_freeboard(calm, 0))
    and (not has_least_draft(rough, 0) or has_least_draft(calm, 0))
}

// Less sloshing never breaks a limit.
pub proof fn calmer_is_as_safe(calm: Ship, rough: Ship) {
  require calm.hull == rough.hull, are_calmer(calm.tanks, rough.tanks, rough.density())
  claim looks_no_safer(rough.stability(), calm.stability())
  claim keeps_no_more(rough.limits, rough.stability(), calm.stability())

  calmer_in_total(calm.tanks, rough.tanks, rough.density())
  calmer_keeps_each_limit(rough.limits, calm.stability(), rough.stability())
}

pub proof fn repair_is_as_safe(ship: Ship, at: Size) {
  require at < ship.tanks.size, is_safe(ship.limits, ship.stability())
  claim is_safe(ship.limits, ship.with_sensor(at, :working).stability())

  calmer_is_as_safe(ship.with_sensor(at, :working), ship)
}

proof fn calmer_in_total(calm: [Tank], rough: [Tank], density: Density) {
  require are_calmer(calm, rough, density)
  claim calm.sum(tank => tank.liters) == rough.sum(tank => tank.liters)
  claim calm.sum(tank => tank.moments(density).forward)
    == rough.sum(tank => tank.moments(density).forward)
  claim calm.sum(tank => tank.moments(density).starboard)
    == rough.sum(tank => tank.moments(density).starboard)
  claim calm.sum(tank => tank.moments(density).up) == rough.sum(tank => tank.moments(density).up)
  claim calm.sum(tank => tank.moments(density).slosh_across)
    <= rough.sum(tank => tank.moments(density).slosh_across)
  claim calm.sum(tank => tank.moments(density).slosh_along)
    <= rough.sum(tank => tank.moments(density).slosh_along)

  if calm.size > 0 {
    calmer_in_total(calm[..calm.size - 1], rough[..rough.size - 1], density)
  }
}

pub proof fn calmer_keeps_each_limit(limits: Limits, calm: Stability, rough: Stability) {
  require looks_no_safer(rough, calm)
  claim keeps_no_more(limits, rough, calm)

  draft = rough.displacement * 1_000_000
  calmer_dips_no_more(calm, rough, rough.hull.height_m.units * rough.parts_per_mm() - draft)

  // That was the room under her deck, and this is the room over her bottom.
  calmer_dips_no_more(calm, rough, draft)
}

proof fn calmer_dips_no_more(calm: Stability, rough: Stability, room: Int) {
  require looks_no_safer(rough, calm)
  claim if dips_at_most(rough, room) { dips_at_most(calm, room) }

  if dips_at_most(rough, room) {
    fractions.larger_denominators_give_less(
      trimming_term(rough),
      rough.stiffness_along,
      heeling_term(rough),
      rough.stiffness_across,
      calm.stiffness_along,
      calm.stiffness_across,
      2 * room,
    )
  }
}

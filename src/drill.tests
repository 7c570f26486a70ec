import ./order { Amount, Motion }
import ./planning { Request }
import ./safety { Breach }
import ./samples { bothnia }
import ./ship { Route }
import ./tank { Name }

fn pump(from: Name, to: Name, liters: Amount, motion: Motion = :transfer) -> Leg {
  :order(planning.order_for(bothnia(), Request { from, to, liters, motion }))
}

test "a leg is judged from where the one before leaves her" {
  heel = pump("port", "starboard", 60_000)
  expect refusal([heel, pump("starboard", "port", 60_000), heel], bothnia()) is none
  expect refusal([heel, :wait(5), heel], bothnia())
    is some(LegRefusal { leg: 3, why: :unsafe(Breach { limit: :lean, second: 11, .. }) })
}

test "legs that are left out move no water, and the rest keep their numbers" {
  heel = pump("port", "starboard", 60_000)
  legs: Legs = [pump("starboard", "port", 60_000), heel, heel]
  expect refusal(legs, bothnia()) is none
  expect refusal(legs, bothnia(), first: 1)
    is some(LegRefusal { leg: 3, why: :unsafe(Breach { limit: :lean, second: 11, .. }) })
  expect refusal(legs, bothnia(), first: 2) is none
}

test "where two legs meet, she's checked with the new leg's tanks sloshing too" {
  legs: Legs = [pump("port", "starboard", 100_000), pump("stern", "bottom-aft", 1)]
  expect refusal(legs, bothnia())
    is some(LegRefusal { leg: 2, why: :unsafe(Breach { limit: :lean, second: 0, .. }) })
}

test "a wait is judged on the ship at rest" {
  listing = bothnia().shifted(Route { from: 0, to: 1 }, 100_000, :stopped)
  expect refusal([:wait(5)], listing) is none
  expect refusal([:wait(5)], listing.with_sensor(5, :failed))
    is some(LegRefusal { leg: 1, why: :unsafe(Breach { limit: :lean, second: 0, .. }) })
}

test "a plan may take a day, counted to the end of the first leg that's over" {
  trim = pump("bow", "stern", 2_000)
  expect refusal([:wait(86_399), trim], bothnia()) is none
  expect refusal([:wait(86_400), trim, trim], bothnia())
    == LegRefusal { leg: 2, why: :too_long(86_401) }
  expect refusal([trim, :wait(86_400), trim], bothnia())
    == LegRefusal { leg: 2, why: :too_long(86_401) }
}

test "a late leg is refused for its water first, and for its length ahead of a limit" {
  expect refusal([:wait(86_400), pump("bow", "stern", 150_001)], bothnia())?.why
    == :not_enough_water("bow", 150_000)
  expect refusal([:wait(86_400), pump("port", "starboard", 200_000)], bothnia())?.why
    == :too_long(86_450)
}

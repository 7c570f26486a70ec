import ./order { Motion }
import ./requests { Request, order_for }
import ./safety { Breach }
import ./samples { bothnia, bothnia_file }
import ./ship { Route }

fn verdict(
  ship: Ship,
  from: Name,
  to: Name,
  liters: Amount,
  motion: Motion = :transfer,
) -> Refusal? {
  order = order_for(ship, Request { from, to, liters, motion }) catch why { return why }
  why_refuse_order(order, ship)
}

test "a request needs two different tanks that share a pump" {
  expect verdict(bothnia(), "galley", "port", 1) == :no_such_tank("galley")
  expect verdict(bothnia(), "port", "galley", 1) == :no_such_tank("galley")
  expect verdict(bothnia(), "port", "port", 1) == :same_tank
  expect verdict(bothnia(), "port", "bow", 1) == :no_pump
}

test "a tank can be emptied or filled to the last liter, and no further" {
  expect verdict(bothnia(), "bow", "stern", 150_000) is none
  expect verdict(bothnia(), "bow", "stern", 150_001) == :not_enough_water("bow", 150_000)
  expect verdict(bothnia(), "bottom-fore", "stern", 210_000) is none
  expect verdict(bothnia(), "bottom-fore", "stern", 210_001) == :not_enough_room("stern", 210_000)
}

test "an order may take a day" {
  var file = bothnia_file()
  file.pumps[1].liters_per_second = 1
  expect verdict(file.to_ship(), "bow", "stern", 86_400) is none
  expect verdict(file.to_ship(), "bow", "stern", 86_401) == :too_long(86_401)
}

test "an unsafe order is refused with its limit" {
  expect verdict(bothnia(), "port", "starboard", 200_000)
    is some(:unsafe(Breach { limit: :lean, .. }))
}

test "rocking needs water and room for the swing back too" {
  expect verdict(bothnia(), "stern", "bow", 150_000, :rock(1)) is none
  expect verdict(bothnia(), "stern", "bow", 150_001, :rock(1)) == :not_enough_water("bow", 150_000)
  expect verdict(bothnia(), "bottom-fore", "stern", 1, :rock(1))
    == :not_enough_room("bottom-fore", 0)
}

test "rocking is refused if only the swing back leans her too far" {
  listing = bothnia().shifted(Route { from: 1, to: 0 }, 50_000, :stopped)
  expect verdict(listing, "port", "starboard", 60_000) is none

  // The pump passes the starting point at second 30, and has taken 56,000 liters more by 44.
  expect verdict(listing, "port", "starboard", 60_000, :rock(3))
    is some(:unsafe(Breach { limit: :lean, second: 44, .. }))
}

fn pump(from: Name, to: Name, liters: Amount, motion: Motion = :transfer) -> Leg {
  :order(order_for(bothnia(), Request { from, to, liters, motion }))
}

test "a leg is judged from where the one before leaves her" {
  heel = pump("port", "starboard", 60_000)
  expect first_refused_leg([heel, pump("starboard", "port", 60_000), heel], bothnia()) is none
  expect first_refused_leg([heel, :wait(5), heel], bothnia())
    is some(LegRefusal { leg: 3, why: :unsafe(Breach { limit: :lean, second: 11, .. }) })
}

test "legs that are left out move no water, and the rest keep their numbers" {
  heel = pump("port", "starboard", 60_000)
  legs: Legs = [pump("starboard", "port", 60_000), heel, heel]
  expect first_refused_leg(legs, bothnia()) is none
  expect first_refused_leg(legs, bothnia(), first: 1)
    is some(LegRefusal { leg: 3, why: :unsafe(Breach { limit: :lean, second: 11, .. }) })
  expect first_refused_leg(legs, bothnia(), first: 2) is none
}

test "where two legs meet, she's checked with the new leg's tanks sloshing too" {
  legs: Legs = [pump("port", "starboard", 100_000), pump("stern", "bottom-aft", 1)]
  expect first_refused_leg(legs, bothnia())
    is some(LegRefusal { leg: 2, why: :unsafe(Breach { limit: :lean, second: 0, .. }) })
}

test "a wait is judged on the ship at rest" {
  listing = bothnia().shifted(Route { from: 0, to: 1 }, 100_000, :stopped)
  expect first_refused_leg([:wait(5)], listing) is none
  expect first_refused_leg([:wait(5)], listing.with_sensor(5, :failed))
    is some(LegRefusal { leg: 1, why: :unsafe(Breach { limit: :lean, second: 0, .. }) })
}

test "a plan may take a day, counted to the end of the first leg that's over" {
  trim = pump("bow", "stern", 2_000)
  expect first_refused_leg([:wait(86_399), trim], bothnia()) is none
  expect first_refused_leg([:wait(86_400), trim, trim], bothnia())
    == LegRefusal { leg: 2, why: :too_long(86_401) }
  expect first_refused_leg([trim, :wait(86_400), trim], bothnia())
    == LegRefusal { leg: 2, why: :too_long(86_401) }
}

test "a late leg is refused for its water first, and for its length ahead of a limit" {
  expect first_refused_leg([:wait(86_400), pump("bow", "stern", 150_001)], bothnia())?.why
    == :not_enough_water("bow", 150_000)
  expect first_refused_leg([:wait(86_400), pump("port", "starboard", 200_000)], bothnia())?.why
    == :too_long(86_450)
}

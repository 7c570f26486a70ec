import ./samples { bothnia, bothnia_file }

fn verdict(
  ship: Ship,
  from: Name,
  to: Name,
  liters: Amount,
  motion: Motion = :transfer,
) -> Refusal? {
  order = order_for(ship, Request { from, to, liters, motion }) catch why { return why }
  refusal(order, ship)
}

test "a request needs two different tanks that share a pump" {
  expect verdict(bothnia(), "galley", "port", 1) == :no_such_tank("galley")
  expect verdict(bothnia(), "port", "galley", 1) == :no_such_tank("galley")
  expect verdict(bothnia(), "port", "port", 1) == :same_tank
  expect verdict(bothnia(), "port", "bow", 1) == :no_pump
}

test "a tank can be emptied or filled to the last liter, and no further" {
  expect verdict(bothnia(), "bow", "stern", 150_000) is none
  expect verdict(bothnia(), "bow", "stern", 150_001) == :not_enough_water("bow", 150_000)
  expect verdict(bothnia(), "bottom-fore", "stern", 210_000) is none
  expect verdict(bothnia(), "bottom-fore", "stern", 210_001) == :not_enough_room("stern", 210_000)
}

test "an order may take a day" {
  var file = bothnia_file()
  file.pumps[1].liters_per_second = 1
  expect verdict(file.to_ship(), "bow", "stern", 86_400) is none
  expect verdict(file.to_ship(), "bow", "stern", 86_401) == :too_long(86_401)
}

test "an unsafe order is refused with its limit" {
  expect verdict(bothnia(), "port", "starboard", 200_000)
    is some(:unsafe(Breach { limit: :lean, .. }))
}

test "rocking needs water and room for the swing back too" {
  expect verdict(bothnia(), "stern", "bow", 150_000, :rock(1)) is none
  expect verdict(bothnia(), "stern", "bow", 150_001, :rock(1)) == :not_enough_water("bow", 150_000)
  expect verdict(bothnia(), "bottom-fore", "stern", 1, :rock(1))
    == :not_enough_room("bottom-fore", 0)
}

test "rocking is refused if only the swing back leans her too far" {
  listing = bothnia().shifted(Route { from: 1, to: 0 }, 50_000, :stopped)
  expect verdict(listing, "port", "starboard", 60_000) is none

  // The pump passes the starting point at second 30, and has taken 56,000 liters more by 44.
  expect verdict(listing, "port", "starboard", 60_000, :rock(3))
    is some(:unsafe(Breach { limit: :lean, second: 44, .. }))
}

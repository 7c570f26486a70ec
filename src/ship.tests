import ./readings
import ./samples { bothnia }

const bottom_tanks: Route = Route { from: 4, to: 5 }

test "a shift moves water either way between two tanks" {
  route = Route { from: 0, to: 1 }
  expect bothnia().shifted(route, 7, :stopped).tanks.map(tank => tank.liters)
    == [299_993, 300_007, 150_000, 210_000, 360_000, 0]
  expect bothnia().shifted(route, -300_000, :stopped).tanks.map(tank => tank.liters)
    == [600_000, 0, 150_000, 210_000, 360_000, 0]
}

test "a full or empty tank sloshes only while it's being pumped" {
  shift = each(0, 360_000)
  expect readings.gm(bothnia().shifted(bottom_tanks, shift, :stopped).stability()) == 1.763
  expect readings.gm(bothnia().shifted(bottom_tanks, shift, :running).stability()) == 0.248
}

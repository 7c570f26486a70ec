import ./order { Amount }
import ./pump { Rate }
import ./samples { bothnia, bothnia_file }
import ./ship { Route }

fn transfer(from: Size, to: Size, liters: Amount, liters_per_second: Rate) -> Order {
  Order { route: Route { from, to }, liters, motion: :transfer, pump: "p", liters_per_second }
}

test "a transfer is stopped by the lean limit on either side" {
  (from, to) = each((0, 1), (1, 0))

  // She reaches 6 degrees between 102,259 and 102,260 liters.
  expect first_breach(transfer(from, to, 102_259, 4_000), bothnia()) is none
  expect first_breach(transfer(from, to, 102_260, 4_000), bothnia())
    is some(Breach { limit: :lean, second: 26, .. })
  expect first_breach(transfer(from, to, 300_000, 4_000), bothnia())?.second == 26
}

test "a transfer that starts and ends safely is unsafe while two wide tanks slosh" {
  // The faster pump would empty the tank in a single step.
  order = transfer(4, 5, 360_000, each(500, 1_000_000))
  finished = bothnia().shifted(order.route, order.liters, :stopped)
  expect finished.limits.broken_by(finished.stability()) is none
  expect first_breach(order, bothnia()) is some(Breach { limit: :stability, second: 0, .. })
}

test "lifting water can use up her stability partway through" {
  var file = bothnia_file()
  file.limits.min_gm_m = 0.99
  expect first_breach(transfer(4, 3, 200_000, 500), file.to_ship())
    is some(Breach { limit: :stability, second: 1..=399, .. })
}

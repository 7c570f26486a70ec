fn order(liters: Amount, motion: Motion, liters_per_second: Rate) -> Order {
  Order { route: Route { from: 0, to: 1 }, liters, motion, pump: "p", liters_per_second }
}

fn Order.shifts(self) -> List<Int> { List.filled_by(@seconds() + 1, second => @shift_at(second)) }

test "a transfer runs at the pump's rate until it's done" {
  expect order(25, :transfer, 10).shifts() == [0, 10, 20, 25]
  expect order(30, :transfer, 10).shifts() == [0, 10, 20, 30]
  expect order(25, :transfer, 10).shift_at(4) == 25
}

test "rocking swings as far to each side, and comes back" {
  expect order(15, :rock(1), 10).shifts() == [0, 10, 15, 10, 0, -10, -15, -10, 0]
  expect order(1, :rock(2), 10).shifts() == [0, 1, 0, -1, 0, 1, 0, -1, 0]
}

test "every cycle reaches both sides, and the pump never idles or beats its rate" {
  liters = each(1..13)
  rate = each(1..6)
  cycles = each(1..4)
  shifts = order(liters, :rock(cycles), rate).shifts()
  expect shifts.count(shift => shift == liters) == cycles
  expect shifts.count(shift => shift == -liters) == cycles
  for at in 1..shifts.size { expect 1 <= (shifts[at] - shifts[at - 1]).abs() <= rate }
}

import ./readings
import ./safety { Breach }
import ./samples { bothnia }

fn Rehearsal.levels(self) -> List<Int> { @ship().tanks.map(tank => tank.liters) }

const heel: Request = Request { from: "port", to: "starboard", liters: 10_000 }

test "a transfer moves water a second at a time, from when it's ordered" {
  var rehearsal = Rehearsal(bothnia())
  rehearsal.advance_to(100)
  expect rehearsal.start(heel).seconds() == 3
  expect rehearsal.levels()[..2] == [300_000, 300_000]
  rehearsal.advance_to(102)
  expect rehearsal.levels()[..2] == [292_000, 308_000]
  rehearsal.advance_to(each(103, 1 << 56))
  expect rehearsal.levels() == [290_000, 310_000, 150_000, 210_000, 360_000, 0]
  expect rehearsal.activity == :done
}

test "one order runs at a time" {
  var rehearsal = Rehearsal(bothnia())
  _ = rehearsal.start(heel)
  rehearsal.advance_to(2)
  expect rehearsal.start(Request { from: "bow", to: "stern", liters: 1 }) fails :busy
  rehearsal.advance_to(3)
  _ = rehearsal.start(heel)
}

test "a tank that has been pumped empty stops sloshing" {
  var rehearsal = Rehearsal(bothnia())
  _ = rehearsal.start(Request { from: "bow", to: "stern", liters: 150_000 })
  rehearsal.advance_to(75)
  expect not rehearsal.ship().tanks[2].sloshes()
}

test "a stop leaves the water where it is, and the next order starts from there" {
  var rehearsal = Rehearsal(bothnia())
  _ = rehearsal.start(heel)
  rehearsal.advance_to(1)
  rehearsal.stop()
  rehearsal.advance_to(50)
  expect rehearsal.levels()[..2] == [296_000, 304_000]

  _ = rehearsal.start(heel)
  rehearsal.advance_to(60)
  rehearsal.stop()
  expect rehearsal.levels()[..2] == [286_000, 314_000]
  expect rehearsal.activity == :done
}

test "a failed sensor makes a full or empty tank slosh, until it's repaired" {
  name: Name = each("bottom-fore", "bottom-aft")
  hard_over = Request { ..heel, liters: 100_000 }
  var rehearsal = Rehearsal(bothnia())
  expect rehearsal.set_sensor(name, :failed) is none
  expect readings.gm(rehearsal.ship().stability()) == 1.006
  expect rehearsal.start(hard_over) fails :unsafe(Breach { limit: :lean, .. })

  expect rehearsal.set_sensor(name, :working) is none
  _ = rehearsal.start(hard_over)
}

test "a tank that's already partly full loses nothing more with its sensor" {
  var rehearsal = Rehearsal(bothnia())
  _ = rehearsal.set_sensor("port", :failed)
  expect rehearsal.ship().stability() == bothnia().stability()
}

test "a failure halts an order whose later steps are no longer safe" {
  var rehearsal = Rehearsal(bothnia())
  _ = rehearsal.start(Request { ..heel, liters: 100_000 })
  rehearsal.advance_to(2)
  expect rehearsal.set_sensor("bottom-aft", :failed)?.limit == :lean
  rehearsal.advance_to(100)
  expect rehearsal.activity == :halted(:lean)
  expect rehearsal.levels()[..2] == [292_000, 308_000]
}

test "a failure lets an order go on if only its past steps would now be unsafe" {
  var rehearsal = Rehearsal(bothnia())
  _ = rehearsal.start(Request { ..heel, liters: 100_000, motion: :rock(1) })
  rehearsal.advance_to(95)
  expect rehearsal.set_sensor("bottom-aft", :failed) is none
  rehearsal.advance_to(100)
  expect rehearsal.activity == :done
  expect rehearsal.ship().tanks[5].sensor == :failed
}

test "a time that has already passed changes nothing" {
  var rehearsal = Rehearsal(bothnia())
  _ = rehearsal.start(heel)
  rehearsal.advance_to(2)
  before = copy rehearsal
  rehearsal.advance_to(each(0, 1, 2))
  expect rehearsal == before
}

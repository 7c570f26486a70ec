// What a failed sensor does to the ship, and to an order or a plan that's running.
import tasks
import server/scenarios { wait }
import ../samples { deep_file }
import ./console { ask, free_extremes, with_server, with_ship, write_free, write_plan }

test "a failed sensor halts the rocking, and she stays put until it's repaired" with scenarios {
  with_server(() => {
    expect ask("mate", "ROCK port starboard 100000 5").starts_with("OK")
    wait(20s)
    expect ask("instructor", "SENSOR galley FAIL") == "ERR no-such-tank tank=galley"
    expect ask("instructor", "SENSOR bottom-aft FAIL") == "OK pumps=halted limit=lean"
    expect ask("mate", "TANKS").ends_with("liters=0 capacity=360000 level=assumed-partly-full")
    expect ask("mate", "STATUS")
      == "OK lean=8.21 trim=0.000 draft=6.000 gm=0.998 alarm=lean pumps=halted limit=lean"
    expect ask("mate", "TRANSFER starboard port 80000")
      == "ERR lean second=0 lean=8.21 max_lean=6.00"

    expect ask("instructor", "sensor bottom-aft repair") == "OK"
    expect ask("mate", "TRANSFER starboard port 80000") == "OK pump=heeling seconds=20"
  })
}

test "a failed sensor halts rocking that would put her deck under water" with scenarios {
  with_ship(deep_file(), () => {
    expect ask("mate", "ROCK port starboard 72000 2") == "OK pump=heeling seconds=144"
    wait(5s)
    expect ask("instructor", "SENSOR bottom-aft FAIL") == "OK pumps=halted limit=freeboard"
    expect ask("mate", "STATUS").ends_with(" alarm=none pumps=halted limit=freeboard")
  })
}

test "her lean and trim add up, and a failed sensor can put her deck under water" with scenarios {
  with_ship(deep_file(), () => {
    expect ask("mate", "TRANSFER port starboard 72000") == "OK pump=heeling seconds=18"
    wait(18s)
    expect ask("mate", "TRANSFER stern bow 20000") == "ERR freeboard second=5 freeboard=-0.007"
    expect ask("mate", "SENSOR bottom-aft FAIL") == "OK"
    expect ask("mate", "STATUS")
      == "OK lean=3.81 trim=0.000 draft=8.948 gm=1.307 alarm=freeboard pumps=done"
    expect ask("mate", "STABILITY").ends_with(" freeboard=-0.179 least_draft=8.216")
    expect ask("mate", "TRANSFER starboard port 72000") == "ERR freeboard second=0 freeboard=-0.179"
  })
}

// The order is safe only with the sensor working, so it's either refused or halted.
test "a failure that races with an order never leaves it running" with scenarios {
  with_server(() => {
    lines = ["TRANSFER port starboard 100000", "SENSOR bottom-aft FAIL"]
    replies = simulate(only: [], () => tasks.map(lines, line => ask(line, line)))
    expect replies == ["OK pump=heeling seconds=25", "OK pumps=halted limit=lean"]
      or replies == ["ERR lean second=15 lean=6.16 max_lean=6.00", "OK"]
    expect not ask("mate", "STATUS").contains("running")
  })
}

test "a failed sensor halts a plan at once, for a leg that's still to come" with scenarios {
  with_server(() => {
    write_free(90_000)
    expect ask("mate", "PLAN free 3 WAIT 5") == "OK legs=4"
    expect ask("mate", "RUN free") == "OK legs=4 seconds=289 {free_extremes}"
    wait(10s)
    expect ask("instructor", "SENSOR port FAIL") == "OK"
    expect ask("instructor", "SENSOR bottom-aft FAIL") == "OK pumps=halted limit=lean leg=2"
    expect ask("mate", "STATUS")
      == "OK lean=0.00 trim=-0.131 draft=6.000 gm=1.003 alarm=none pumps=halted limit=lean"
    expect ask("mate", "TANKS").contains("\nbow liters=130000 ")
    expect ask("mate", "RESET") == "OK"
    expect ask("mate", "PLANS") == "OK 1\nfree legs=4"
  })
}

test "a failed sensor halts a wait, but a leg that's over no longer counts" with scenarios {
  (seconds, reply) = each(
    (24s, "OK pumps=halted limit=lean leg=1"),
    (25s, "OK pumps=halted limit=lean leg=2"),
    (30s, "OK pumps=halted limit=lean leg=3"),
    (55s, "OK"),
  )
  with_server(() => {
    write_plan("over", [
      "TRANSFER port starboard 100000",
      "WAIT 5",
      "TRANSFER starboard port 100000",
      "WAIT 5",
    ])
    expect ask("mate", "RUN over").starts_with("OK legs=4 seconds=60 ")
    wait(seconds)
    expect ask("instructor", "SENSOR bottom-aft FAIL") == reply
  })
}

test "a failure late in one leg counts the next leg from its first step" with scenarios {
  with_server(() => {
    write_plan("late", ["WAIT 120", "ROCK port starboard 100000 1"])
    expect ask("mate", "RUN late").starts_with("OK legs=2 seconds=220 ")
    wait(110s)
    expect ask("instructor", "SENSOR bottom-aft FAIL") == "OK pumps=halted limit=lean leg=2"
  })
}

test "a plan that's halted for her stability can't be skipped or run until RESET" with scenarios {
  with_server(() => {
    write_plan("hold", ["WAIT 600"])
    expect ask("mate", "RUN hold").starts_with("OK ")
    expect ask("instructor", "SENSOR bottom-fore FAIL") == "OK"
    expect ask("instructor", "SENSOR bottom-aft FAIL") == "OK pumps=halted limit=stability leg=1"
    expect ask("mate", "SKIP") == "ERR no-plan-running"
    expect ask("mate", "STOP") == "OK"
    expect ask("mate", "STATUS")
      == "OK lean=0.00 trim=0.000 draft=6.000 gm=0.248 alarm=stability pumps=halted limit=stability"
    expect ask("mate", "RUN hold") == "ERR stability second=0 gm=0.248 min_gm=0.500 leg=1"

    expect ask("mate", "RESET") == "OK"
    expect ask("mate", "RUN hold").contains(" lowest_gm=1.763 ")
  })
}

// These tests run the real main on a simulated network and clock, so a wait takes no time and a
// race can be repeated.
import json
import tasks
import server/scenarios { Checkpoint, checkpoint, close, send_sigterm, wait }
import ./geometry { Point }
import ./samples { bothnia_file, bothnia_json, deep_file, leaning_file, light_file, round_file }
import ./scenes/console {
  ask, expect_rejected, free_extremes, wait_until, with_server, with_ship, write_free, write_plan,
}

test "TANKS lists the tanks from the ship's file" with scenarios {
  with_server(() => {
    expect ask("mate", "TANKS") == """
      OK 6
      port liters=300000 capacity=600000 level=partly-full
      starboard liters=300000 capacity=600000 level=partly-full
      bow liters=150000 capacity=420000 level=partly-full
      stern liters=210000 capacity=420000 level=partly-full
      bottom-fore liters=360000 capacity=360000 level=full
      bottom-aft liters=0 capacity=360000 level=empty
      """
  })
}

test "PUMPS lists the pumps from the ship's file" with scenarios {
  with_server(() => {
    expect ask("mate", "PUMPS") == """
      OK 3
      heeling liters_per_second=4000 tanks=port,starboard
      trimming liters_per_second=2000 tanks=bow,stern
      service liters_per_second=500 tanks=port,starboard,stern,bottom-fore,bottom-aft
      """
  })
}

test "STATUS and STABILITY show how the ship floats" with scenarios {
  with_server(() => {
    expect ask("mate", "STATUS")
      == "OK lean=0.00 trim=0.000 draft=6.000 gm=1.763 alarm=none pumps=idle"
    expect ask("mate", "STABILITY")
      == "OK cg_forward=0.000 cg_starboard=0.000 cg_up=7.853 slosh_loss=0.105 gm=1.763 "
        + "min_gm=0.500 max_lean=6.00 freeboard=6.000 least_draft=6.000"

    expect ask("mate", "TRANSFER port starboard 100000") == "OK pump=heeling seconds=25"
    wait(25s)
    expect ask("mate", "STABILITY").ends_with(" freeboard=4.869 least_draft=4.869")
  })
}

test "one officer watches another's transfer lean the ship" with scenarios {
  with_server(() => {
    expect ask("mate", "TRANSFER port starboard 50000") == "OK pump=heeling seconds=13"
    wait(5s)
    expect ask("master", "STATUS")
      == "OK lean=1.17 trim=0.000 draft=6.000 gm=1.763 alarm=none pumps=running seconds_left=8"
    expect ask("master", "TRANSFER bow stern 1") == "ERR busy"

    close("mate")  // The order doesn't depend on the connection that gave it.
    wait(8s)
    expect ask("master", "STATUS")
      == "OK lean=2.93 trim=0.000 draft=6.000 gm=1.760 alarm=none pumps=done"
    expect ask("master", "TANKS").contains("port liters=250000 ")
  })
}

test "ROCK leans her to each side in turn, and leaves the water where it began" with scenarios {
  with_server(() => {
    before = ask("mate", "TANKS")
    expect ask("mate", "ROCK port starboard 110000 2")
      == "ERR lean second=26 lean=6.11 max_lean=6.00"
    expect ask("mate", "ROCK port starboard 100000 2") == "OK pump=heeling seconds=200"
    wait(25s)
    for lean in ["5.87", "-5.87", "5.87", "-5.87"] {
      expect ask("mate", "STATUS").starts_with("OK lean={lean} ")
      wait(50s)
    }

    expect ask("mate", "STATUS")
      == "OK lean=0.00 trim=0.000 draft=6.000 gm=1.763 alarm=none pumps=done"
    expect ask("mate", "TANKS") == before
  })
}

test "each refusal names its limit, and moves no water" with scenarios {
  with_server(() => {
    before = ask("mate", "TANKS")
    for (order, reply) in [
      ("port starboard 150000", "ERR lean second=26 lean=6.11 max_lean=6.00"),
      ("starboard port 102260", "ERR lean second=26 lean=-6.01 max_lean=6.00"),
      ("bottom-fore bottom-aft 360000", "ERR stability second=0 gm=0.248 min_gm=0.500"),
      ("bow stern 150001", "ERR not-enough-water tank=bow liters=150000"),
      ("port bottom-fore 1", "ERR not-enough-room tank=bottom-fore room=0"),
      ("bow port 1", "ERR no-pump"),
      ("bow bow 1", "ERR same-tank"),
      ("bow galley 1", "ERR no-such-tank tank=galley"),
      ("bow stern", "ERR usage TRANSFER from to liters"),
    ] {
      expect ask("mate", "TRANSFER {order}") == reply
    }

    wait(1m)
    expect ask("mate", "TANKS") == before
  })
}

// Any one of these transfers is safe, and any two would lean her too far.
test "of officers who give an order at once, only one is obeyed" with scenarios {
  with_server(() => {
    replies = simulate(only: [], () => {
      tasks.map_index(3, i => ask("officer-{i}", "TRANSFER port starboard 80000"))
    })

    expect replies.sorted() == ["ERR busy", "ERR busy", "OK pump=heeling seconds=20"]
    wait(1m)
    expect ask("mate", "TANKS").contains("port liters=220000 ")
  })
}

test "STOP holds the lean, and RESET starts over even in the middle of an order" with scenarios {
  with_server(() => {
    before = [ask("mate", "STATUS"), ask("mate", "TANKS")]
    expect ask("mate", "TRANSFER port starboard 50000").starts_with("OK")
    wait(5s)
    expect ask("master", "STOP") == "OK"
    wait(1m)
    expect ask("mate", "STATUS")
      == "OK lean=1.17 trim=0.000 draft=6.000 gm=1.763 alarm=none pumps=stopped"

    expect ask("mate", "TRANSFER bow stern 50000").starts_with("OK")
    wait(5s)
    expect ask("master", "RESET") == "OK"
    wait(1m)
    expect [ask("mate", "STATUS"), ask("mate", "TANKS")] == before
  })
}

test "a failed sensor halts the rocking, and she stays put until it's repaired" with scenarios {
  with_server(() => {
    expect ask("mate", "ROCK port starboard 100000 5").starts_with("OK")
    wait(20s)
    expect ask("instructor", "SENSOR galley FAIL") == "ERR no-such-tank tank=galley"
    expect ask("instructor", "SENSOR bottom-aft FAIL") == "OK pumps=halted limit=lean"
    expect ask("mate", "TANKS").ends_with("liters=0 capacity=360000 level=assumed-partly-full")
    expect ask("mate", "STATUS")
      == "OK lean=8.21 trim=0.000 draft=6.000 gm=0.998 alarm=lean pumps=halted limit=lean"
    expect ask("mate", "TRANSFER starboard port 80000")
      == "ERR lean second=0 lean=8.21 max_lean=6.00"

    expect ask("instructor", "sensor bottom-aft repair") == "OK"
    expect ask("mate", "TRANSFER starboard port 80000") == "OK pump=heeling seconds=20"
  })
}

test "an order that would put her bow or her side under water is refused" with scenarios {
  with_ship(deep_file(), () => {
    expect ask("mate", "TRANSFER stern bow 210000") == "ERR freeboard second=86 freeboard=-0.005"

    // This one would break the lean limit too, but later.
    expect ask("mate", "TRANSFER port starboard 300000")
      == "ERR freeboard second=19 freeboard=-0.004"
    expect ask("mate", "STABILITY").ends_with(" freeboard=0.552 least_draft=8.947")
  })
}

test "her lean and trim add up, and a failed sensor can put her deck under water" with scenarios {
  with_ship(deep_file(), () => {
    expect ask("mate", "TRANSFER port starboard 72000") == "OK pump=heeling seconds=18"
    wait(18s)
    expect ask("mate", "TRANSFER stern bow 20000") == "ERR freeboard second=5 freeboard=-0.007"
    expect ask("mate", "SENSOR bottom-aft FAIL") == "OK"
    expect ask("mate", "STATUS")
      == "OK lean=3.81 trim=0.000 draft=8.948 gm=1.307 alarm=freeboard pumps=done"
    expect ask("mate", "STABILITY").ends_with(" freeboard=-0.179 least_draft=8.216")
    expect ask("mate", "TRANSFER starboard port 72000") == "ERR freeboard second=0 freeboard=-0.179"
  })
}

test "a failed sensor halts rocking that would put her deck under water" with scenarios {
  with_ship(deep_file(), () => {
    expect ask("mate", "ROCK port starboard 72000 2") == "OK pump=heeling seconds=144"
    wait(5s)
    expect ask("instructor", "SENSOR bottom-aft FAIL") == "OK pumps=halted limit=freeboard"
    expect ask("mate", "STATUS").ends_with(" alarm=none pumps=halted limit=freeboard")
  })
}

test "an order that would lift her bottom out of the water is refused or halted" with scenarios {
  with_ship(light_file(), () => {
    expect ask("mate", "TRANSFER stern bow 210000") == "OK pump=trimming seconds=105"
    wait(105s)
    expect ask("mate", "TRANSFER port starboard 300000")
      == "ERR least-draft second=47 least_draft=-0.010"

    expect ask("mate", "TRANSFER port starboard 184000") == "OK pump=heeling seconds=46"
    wait(45s)
    expect ask("instructor", "SENSOR bottom-aft FAIL") == "OK pumps=halted limit=least-draft"
    expect ask("mate", "STATUS").ends_with(" alarm=least-draft pumps=halted limit=least-draft")
  })
}

test "an order may take her deck exactly to the water" with scenarios {
  with_ship(round_file(5.45), () => {
    expect ask("mate", "CHECK TRANSFER port starboard 120000")
      == "OK legs=1 seconds=60 peak_lean=2.58 lowest_gm=4.266 lowest_freeboard=0.000"
    expect ask("mate", "TRANSFER port starboard 120000") == "OK pump=heeling seconds=60"
    wait(60s)
    expect ask("mate", "STATUS")
      == "OK lean=2.58 trim=0.000 draft=5.000 gm=4.266 alarm=none pumps=done"
    expect ask("mate", "STABILITY").ends_with(" freeboard=0.000 least_draft=4.550")

    expect ask("mate", "RESET") == "OK"
    expect ask("mate", "TRANSFER port starboard 120001")
      == "ERR freeboard second=61 freeboard=-0.001"
    expect ask("mate", "ROCK port starboard 120000 1") == "OK pump=heeling seconds=240"
  })
}

test "a millimeter of freeboard reads as one" with scenarios {
  with_ship(round_file(5.451), () => {
    expect ask("mate", "TRANSFER port starboard 120000") == "OK pump=heeling seconds=60"
    wait(60s)
    expect ask("mate", "STABILITY").ends_with(" freeboard=0.001 least_draft=4.550")
  })
}

test "a deck that would go a millimeter under is refused for one" with scenarios {
  with_ship(round_file(5.449), () => {
    expect ask("mate", "TRANSFER port starboard 120000")
      == "ERR freeboard second=60 freeboard=-0.001"
  })
}

test "a ship may be loaded with the edge of her deck exactly at the water" with scenarios {
  with_ship(leaning_file(5.6), () => {
    expect ask("mate", "STATUS")
      == "OK lean=3.44 trim=0.000 draft=5.000 gm=1.666 alarm=none pumps=idle"
    expect ask("mate", "STABILITY").ends_with(" freeboard=0.000 least_draft=4.400")
  })
}

test "a ship that's loaded with it a millimeter under stops the server" with scenarios {
  expect_rejected(json.encode(leaning_file(5.599)), "starts past her freeboard limit")
}

// The order is safe only with the sensor working, so it's either refused or halted.
test "a failure that races with an order never leaves it running" with scenarios {
  with_server(() => {
    lines = ["TRANSFER port starboard 100000", "SENSOR bottom-aft FAIL"]
    replies = simulate(only: [], () => tasks.map(lines, line => ask(line, line)))
    expect replies == ["OK pump=heeling seconds=25", "OK pumps=halted limit=lean"]
      or replies == ["ERR lean second=15 lean=6.16 max_lean=6.00", "OK"]
    expect not ask("mate", "STATUS").contains("running")
  })
}

// The rocking is safe with this sensor failed, so it has to run on through all that they do.
test "polls, refusals and sensors from many officers don't disturb an order" with scenarios {
  with_server(() => {
    before = ask("mate", "TANKS")
    expect ask("mate", "ROCK port starboard 40000 1") == "OK pump=heeling seconds=40"
    scripts = [
      ["STATUS", "STABILITY", "TANKS", "PUMPS"],
      ["TRANSFER bow stern 1", "ROCK bow stern 1 1", "SENSOR galley FAIL", "TANKS please"],
      [
        "SENSOR bottom-aft FAIL",
        "SENSOR port FAIL",
        "SENSOR bottom-aft REPAIR",
        "SENSOR port REPAIR",
      ],
    ]
    verdicts = simulate(only: [], () => tasks.map_index(3, i => {
      scripts[i].map(line => {
        wait(2s)
        ask("officer-{i}", line).starts_with("OK")
      })
    }))

    expect verdicts == [[true; 4], [false; 4], [true; 4]]
    expect ask("mate", "STATUS").contains(" alarm=none pumps=running ")
    wait(40s)
    expect ask("mate", "STATUS").ends_with(" pumps=done")
    expect ask("mate", "TANKS") == before
  })
}

test "one officer replaces a leg of another's plan, and RESET keeps it" with scenarios {
  with_server(() => {
    write_free(110_000)
    expect ask("master", "plan FREE 2 rock PORT starboard 90000 2") == "OK legs=4"
    expect ask("master", "RESET") == "OK"
    expect ask("mate", "PLANS") == "OK 1\nfree legs=4"
    expect ask("mate", "PLAN free") == """
      OK 4
      1 TRANSFER bow stern 100000
      2 ROCK port starboard 90000 2
      3 WAIT 30
      4 TRANSFER stern bow 100000
      """
  })
}

test "a leg is refused for a gap or for its tanks, and nothing else is checked" with scenarios {
  with_server(() => {
    write_plan("day", ["TRANSFER bow stern 125000000000", "WAIT 86400"])
    before = ask("mate", "PLAN day")
    for (words, reply) in [
      ("day 4 WAIT 1", "ERR no-such-leg"),
      ("day 4 TRANSFER bow galley 1", "ERR no-such-leg"),
      ("day 3 TRANSFER galley galley 1", "ERR no-such-tank tank=galley"),
      ("day 1 ROCK bow bow 1 1", "ERR same-tank"),
      ("day 3 TRANSFER bow port 1", "ERR no-pump"),
      ("day 3 WAIT 0", "ERR usage PLAN name [n leg]"),
      ("day 33 WAIT 1", "ERR usage PLAN name [n leg]"),
      ("day 3 STOP", "ERR usage PLAN name [n leg]"),
      ("night 2 WAIT 1", "ERR no-such-leg"),
      ("night 1 TRANSFER bow port 1", "ERR no-pump"),
      ("night", "ERR no-such-plan plan=night"),
    ] {
      expect ask("mate", "PLAN {words}") == reply
    }

    expect ask("mate", "PLAN day") == before
    expect ask("mate", "PLANS") == "OK 1\nday legs=2"
  })
}

test "there may be 16 plans of 32 legs, and they're listed oldest first" with scenarios {
  with_server(() => {
    expect ask("mate", "PLANS") == "OK 0"
    write_plan("p0", ["WAIT 1"; 32])
    for at in 1..16 { write_plan("p{at}", ["WAIT 1"]) }
    expect ask("mate", "PLAN extra 1 TRANSFER bow galley 1") == "ERR too-many-plans"
    expect ask("mate", "PLAN extra 2 WAIT 1") == "ERR no-such-leg"
    expect ask("mate", "PLAN p0 1 WAIT 2") == "OK legs=32"

    expect ask("mate", "FORGET p1") == "OK"
    expect ask("mate", "FORGET p1") == "ERR no-such-plan plan=p1"
    write_plan("p1", ["WAIT 1"])
    middle = List.filled_by(14, at => "p{at + 2} legs=1").join("\n")
    expect ask("mate", "PLANS") == "OK 16\np0 legs=32\n{middle}\np1 legs=1"
  })
}

const as_loaded = "OK lean=0.00 trim=0.000 draft=6.000 gm=1.763 alarm=none pumps=idle"

test "CHECK gives a plan's or an order's worst readings, and starts nothing" with scenarios {
  with_server(() => {
    write_free(90_000)
    expect ask("mate", "CHECK free") == "OK legs=4 seconds=314 {free_extremes}"
    expect ask("mate", "STATUS") == as_loaded
    for route in ["port starboard", "starboard port"] {
      expect ask("mate", "CHECK ROCK {route} 100000 2")
        == "OK legs=1 seconds=200 peak_lean=5.87 lowest_gm=1.751 lowest_freeboard=4.869"
    }

    expect ask("mate", "CHECK TRANSFER starboard port 100000").contains(" peak_lean=5.87 ")
    expect ask("mate", "CHECK TRANSFER bow galley 1") == "ERR no-such-tank tank=galley leg=1"
    expect ask("mate", "CHECK TRANSFER starboard port 102260")
      == "ERR lean second=26 lean=-6.01 max_lean=6.00 leg=1"
    expect ask("mate", "STATUS") == as_loaded
  })
}

test "a liter that an earlier leg leaves behind sloshes in a later one" with scenarios {
  with_server(() => {
    write_plan("dry", [
      "TRANSFER stern bottom-aft 1000",
      "TRANSFER bottom-aft stern 999",
      "ROCK port starboard 100000 1",
    ])
    expect ask("mate", "CHECK dry") == "ERR lean second=15 lean=6.16 max_lean=6.00 leg=3"
    expect ask("mate", "PLAN dry 2 TRANSFER bottom-aft stern 1000") == "OK legs=3"
    expect ask("mate", "CHECK dry")
      == "OK legs=3 seconds=104 peak_lean=5.87 lowest_gm=1.006 lowest_freeboard=4.869"
  })
}

test "a plan needs the water for each leg, and may take a day" with scenarios {
  with_server(() => {
    write_plan("day", ["TRANSFER bow stern 150000", "TRANSFER bow stern 1"])
    expect ask("mate", "CHECK day") == "ERR not-enough-water tank=bow liters=0 leg=2"
    expect ask("mate", "PLAN day 2 WAIT 86326") == "OK legs=2"
    expect ask("mate", "CHECK day") == "ERR too-long seconds=86401 max_seconds=86400 leg=2"
    expect ask("mate", "PLAN day 2 WAIT 86325") == "OK legs=2"
    expect ask("mate", "CHECK day")
      == "OK legs=2 seconds=86400 peak_lean=0.00 lowest_gm=1.714 lowest_freeboard=5.508"
  })
}

test "a plan with an unsafe leg is refused before anything moves" with scenarios {
  with_server(() => {
    write_free(110_000)
    expect ask("mate", "RUN free") == "ERR lean second=26 lean=6.20 max_lean=6.00 leg=2"
    expect ask("mate", "STATUS") == as_loaded
    expect ask("mate", "FORGET free") == "OK"
    expect ask("mate", "RUN free") == "ERR no-such-plan plan=free"
  })
}

test "a plan runs to its end as it was when it began" with scenarios {
  with_server(() => {
    before = ask("mate", "TANKS")
    write_free(90_000)
    start = checkpoint()
    expect ask("mate", "RUN free") == "OK legs=4 seconds=314 {free_extremes}"
    expect ask("mate", "PLAN free 3 WAIT 5") == "OK legs=4"
    wait_until(start, 50s)
    expect ask("mate", "STATUS")
      == "OK lean=0.00 trim=-0.655 draft=6.000 gm=1.738 alarm=none "
        + "pumps=running seconds_left=264 plan=free leg=2"
    wait_until(start, 234s)
    expect ask("mate", "STATUS").ends_with(" pumps=waiting seconds_left=80 plan=free leg=3")
    expect ask("mate", "TRANSFER port starboard 1") == "ERR busy"
    expect ask("mate", "FORGET free") == "OK"
    wait_until(start, 313s)
    expect ask("mate", "STATUS").ends_with(" pumps=running seconds_left=1 plan=free leg=4")
    wait_until(start, 314s)
    expect ask("mate", "STATUS")
      == "OK lean=0.00 trim=0.000 draft=6.000 gm=1.763 alarm=none pumps=done"
    expect ask("mate", "TANKS") == before
  })
}

test "nothing is started or checked while an order or a plan runs" with scenarios {
  first = each("TRANSFER bow stern 100000", "RUN free", "RUN hold")
  with_server(() => {
    write_free(90_000)
    write_plan("hold", ["WAIT 60"])
    expect ask("mate", first).starts_with("OK ")
    for line in ["ROCK bow stern 1 1", "RUN free", "CHECK free", "CHECK TRANSFER bow galley 1"] {
      expect ask("master", line) == "ERR busy"
    }

    for verb in ["RUN", "CHECK"] {
      expect ask("master", "{verb} day") == "ERR no-such-plan plan=day"
    }
  })
}

test "STOP and RESET end the whole plan, in a leg that pumps or in a wait" with scenarios {
  (seconds, bow) = each((10s, 130_000), (240s, 50_000))
  with_server(() => {
    write_free(90_000)
    expect ask("mate", "RUN free").starts_with("OK ")
    wait(seconds)
    expect ask("master", "RESET") == "OK"
    wait(10m)
    expect ask("mate", "STATUS") == as_loaded

    expect ask("mate", "RUN free").starts_with("OK ")
    wait(seconds)
    expect ask("master", "STOP") == "OK"
    wait(10m)
    expect ask("mate", "STATUS").ends_with(" pumps=stopped")
    expect ask("mate", "TANKS").contains("\nbow liters={bow} ")
  })
}

test "a failed sensor halts a plan at once, for a leg that's still to come" with scenarios {
  with_server(() => {
    write_free(90_000)
    expect ask("mate", "PLAN free 3 WAIT 5") == "OK legs=4"
    expect ask("mate", "RUN free") == "OK legs=4 seconds=289 {free_extremes}"
    wait(10s)
    expect ask("instructor", "SENSOR port FAIL") == "OK"
    expect ask("instructor", "SENSOR bottom-aft FAIL") == "OK pumps=halted limit=lean leg=2"
    expect ask("mate", "STATUS")
      == "OK lean=0.00 trim=-0.131 draft=6.000 gm=1.003 alarm=none pumps=halted limit=lean"
    expect ask("mate", "TANKS").contains("\nbow liters=130000 ")
    expect ask("mate", "RESET") == "OK"
    expect ask("mate", "PLANS") == "OK 1\nfree legs=4"
  })
}

test "a failed sensor halts a wait, but a leg that's over no longer counts" with scenarios {
  (seconds, reply) = each(
    (24s, "OK pumps=halted limit=lean leg=1"),
    (25s, "OK pumps=halted limit=lean leg=2"),
    (30s, "OK pumps=halted limit=lean leg=3"),
    (55s, "OK"),
  )
  with_server(() => {
    write_plan("over", [
      "TRANSFER port starboard 100000",
      "WAIT 5",
      "TRANSFER starboard port 100000",
      "WAIT 5",
    ])
    expect ask("mate", "RUN over").starts_with("OK legs=4 seconds=60 ")
    wait(seconds)
    expect ask("instructor", "SENSOR bottom-aft FAIL") == reply
  })
}

test "a failure late in one leg counts the next leg from its first step" with scenarios {
  with_server(() => {
    write_plan("late", ["WAIT 120", "ROCK port starboard 100000 1"])
    expect ask("mate", "RUN late").starts_with("OK legs=2 seconds=220 ")
    wait(110s)
    expect ask("instructor", "SENSOR bottom-aft FAIL") == "OK pumps=halted limit=lean leg=2"
  })
}

test "a wait is refused on a ship that's past a limit" with scenarios {
  with_server(() => {
    expect ask("mate", "TRANSFER port starboard 100000") == "OK pump=heeling seconds=25"
    wait(25s)
    expect ask("instructor", "SENSOR bottom-aft FAIL") == "OK"
    write_plan("hold", ["WAIT 5"])
    expect ask("mate", "RUN hold") == "ERR lean second=0 lean=10.27 max_lean=6.00 leg=1"
  })
}

test "officers who run, change and forget a plan at once start at most one run" with scenarios {
  with_server(() => {
    write_plan("heel", ["WAIT 60", "TRANSFER port starboard 80000"])
    lines = ["RUN heel", "run heel", "PLAN heel 2 TRANSFER port starboard 200000", "FORGET heel"]
    replies = simulate(only: [], () => tasks.map(lines, line => ask(line, line)))
    runs = replies.count(reply => reply.starts_with("OK legs=2 seconds=80 "))
    expect runs <= 1 and runs == replies[..2].count(reply => reply.starts_with("OK"))
    wait(5m)
    expect ask("mate", "TANKS").contains("\nport liters={300_000 - runs * 80_000} ")
  })
}

// Runs a drill that allows for ten cycles of rocking, and returns when it began.
fn run_long_drill() -> Checkpoint {
  write_free(90_000, cycles: 10, wait_seconds: 600)
  start = checkpoint()
  expect ask("mate", "RUN free") == "OK legs=4 seconds=1620 {free_extremes}"
  start
}

test "officers skip the spare cycles and the wait, and the last leg puts her back" with scenarios {
  with_server(() => {
    tanks = ask("mate", "TANKS")
    start = run_long_drill()
    legs = ask("mate", "PLAN free")
    wait_until(start, 234s)
    expect ask("mate", "SKIP") == "OK leg=3 seconds_left=650"
    expect ask("mate", "STATUS")
      == "OK lean=0.00 trim=-0.655 draft=6.000 gm=1.738 alarm=none "
        + "pumps=waiting seconds_left=650 plan=free leg=3"

    wait_until(start, 244s)
    expect ask("master", "skip") == "OK leg=4 seconds_left=50"
    wait_until(start, 294s)
    expect ask("mate", "STATUS")
      == "OK lean=0.00 trim=0.000 draft=6.000 gm=1.763 alarm=none pumps=done"
    expect ask("mate", "TANKS") == tanks
    expect ask("mate", "PLAN free") == legs
    expect ask("mate", "SKIP") == "ERR no-plan-running"
  })
}

test "where two legs meet SKIP skips the new one, and in the last leg it stops" with scenarios {
  with_server(() => {
    start = run_long_drill()
    wait_until(start, 50s)
    expect ask("mate", "SKIP") == "OK leg=3 seconds_left=650"
    expect ask("mate", "TANKS").contains("\nport liters=300000 ")
    expect ask("mate", "SKIP") == "OK leg=4 seconds_left=50"
    wait_until(start, 70s)
    expect ask("mate", "SKIP") == "OK pumps=stopped"
    expect ask("mate", "STATUS")
      == "OK lean=0.00 trim=-0.393 draft=6.000 gm=1.752 alarm=none pumps=stopped"
    expect ask("mate", "TANKS").contains("\nbow liters=90000 ")
  })
}

test "nothing makes up for the liters that were skipped" with scenarios {
  with_server(() => {
    start = run_long_drill()
    wait_until(start, 10s)
    expect ask("mate", "SKIP") == "OK leg=2 seconds_left=1570"
    expect ask("mate", "TANKS").contains("\nbow liters=130000 ")
    wait_until(start, 1580s)
    expect ask("mate", "STATUS")
      == "OK lean=0.00 trim=0.524 draft=6.000 gm=1.761 alarm=none pumps=done"
    tanks = ask("mate", "TANKS")
    expect tanks.contains("\nbow liters=230000 ") and tanks.contains("\nstern liters=130000 ")
  })
}

test "SKIP goes on to the legs that the run began with, and leaves her leaning" with scenarios {
  (change, reply) = each(("FORGET free", "OK"), ("PLAN free 3 WAIT 5", "OK legs=4"))
  with_server(() => {
    start = run_long_drill()
    wait_until(start, 55s)
    expect ask("mate", change) == reply
    expect ask("mate", "SKIP") == "OK leg=3 seconds_left=650"
    expect ask("mate", "STATUS")
      == "OK lean=1.19 trim=-0.655 draft=6.000 gm=1.737 alarm=none "
        + "pumps=waiting seconds_left=650 plan=free leg=3"
    wait_until(start, 705s)
    expect ask("mate", "STATUS")
      == "OK lean=1.17 trim=0.000 draft=6.000 gm=1.763 alarm=none pumps=done"
    expect ask("mate", "TANKS").contains("\nport liters=280000 ")
  })
}

test "SKIP needs a running plan, even of one leg, and a single order goes on" with scenarios {
  with_server(() => {
    expect ask("mate", "SKIP") == "ERR no-plan-running"
    expect ask("mate", "SKIP 2") == "ERR usage SKIP"
    start = checkpoint()
    expect ask("mate", "TRANSFER bow stern 100000") == "OK pump=trimming seconds=50"
    wait_until(start, 10s)
    expect ask("mate", "SKIP") == "ERR no-plan-running"
    expect ask("mate", "STATUS").ends_with(" pumps=running seconds_left=40")

    wait_until(start, 50s)
    write_plan("hold", ["WAIT 60"])
    expect ask("mate", "RUN hold").starts_with("OK ")
    expect ask("mate", "SKIP") == "OK pumps=stopped"
  })
}

// Each plan is safe if it's run whole, but not from where its first leg has got to.
test "SKIP is refused if a later leg would then be, and the plan goes on" with scenarios {
  (first, last, seconds, reply) = each(
    (
      "TRANSFER starboard port 80000",
      "TRANSFER port starboard 160000",
      5s,
      "ERR lean second=31 lean=6.11 max_lean=6.00 leg=3",
    ),
    (
      "ROCK port starboard 90000 1",
      "ROCK port starboard 90000 1",
      5s,
      "ERR lean second=21 lean=6.11 max_lean=6.00 leg=3",
    ),
    (
      "TRANSFER stern bow 100000",
      "TRANSFER bow stern 200000",
      10s,
      "ERR not-enough-water tank=bow liters=170000 leg=3",
    ),
    (
      "TRANSFER bottom-fore stern 10000",
      "TRANSFER stern bottom-fore 10000",
      4s,
      "ERR not-enough-room tank=bottom-fore room=2000 leg=3",
    ),
  )
  with_server(() => {
    start = checkpoint()
    write_plan("tight", [first, "WAIT 5", last])
    expect ask("mate", "RUN tight").starts_with("OK legs=3 ")
    wait(5m)
    ending = [ask("mate", "STATUS"), ask("mate", "TANKS")]
    expect ask("mate", "RESET") == "OK"

    wait_until(start, 6m)
    expect ask("mate", "RUN tight").starts_with("OK legs=3 ")
    wait(seconds)
    before = [ask("mate", "STATUS"), ask("mate", "TANKS")]
    expect ask("master", "SKIP") == reply
    expect [ask("mate", "STATUS"), ask("mate", "TANKS")] == before
    wait(5m)
    expect [ask("mate", "STATUS"), ask("mate", "TANKS")] == ending
  })
}

test "a tank that SKIP would leave partly full sloshes in the later legs" with scenarios {
  with_server(() => {
    write_plan("dry", [
      "TRANSFER stern bottom-aft 1000",
      "TRANSFER bottom-aft stern 1000",
      "ROCK port starboard 100000 1",
      "WAIT 5",
    ])
    start = checkpoint()
    expect ask("mate", "RUN dry").starts_with("OK legs=4 seconds=109 ")
    wait_until(start, 3s)
    expect ask("mate", "SKIP") == "ERR lean second=15 lean=6.16 max_lean=6.00 leg=3"
    wait_until(start, 4s)
    expect ask("mate", "SKIP") == "OK leg=4 seconds_left=5"
  })
}

test "officers who skip at once each skip a leg of their own" with scenarios {
  with_server(() => {
    write_plan("hold", ["WAIT 60"; 3])
    expect ask("mate", "RUN hold").starts_with("OK ")
    replies = simulate(only: [], () => tasks.map_index(4, i => ask("officer-{i}", "SKIP")))
    expect replies.sorted() == [
      "ERR no-plan-running",
      "OK leg=2 seconds_left=120",
      "OK leg=3 seconds_left=60",
      "OK pumps=stopped",
    ]
  })
}

// The last leg is safe after the skip or after the failure, but not after both.
test "a failure that races with SKIP either halts the plan or has SKIP refused" with scenarios {
  with_server(() => {
    write_plan("heel", ["TRANSFER starboard port 40000", "TRANSFER port starboard 80000"])
    expect ask("mate", "RUN heel").starts_with("OK ")
    lines = ["SKIP", "SENSOR bottom-aft FAIL"]
    replies = simulate(only: [], () => tasks.map(lines, line => ask(line, line)))
    expect replies == ["OK leg=2 seconds_left=20", "OK pumps=halted limit=lean leg=2"]
      or replies == ["ERR lean second=15 lean=6.16 max_lean=6.00 leg=2", "OK"]
    wait(5m)
    expect ask("mate", "STATUS").contains(" alarm=none ")
  })
}

test "--speed runs the ship's clock faster" with scenarios {
  with_server(options: ["--speed", "60"], () => {
    expect ask("mate", "TRANSFER bottom-fore stern 150000") == "OK pump=service seconds=300"
    wait(4s)
    expect ask("mate", "STATUS").contains("pumps=running")
    wait(1s)
    expect ask("mate", "STATUS").ends_with("pumps=done")
  })
}

test "a flawed ship file stops the server from starting" with scenarios {
  (sound, flawed, words) = each(
    (`"liters": 0`, `"liters": 360001`, "bottom-aft"),
    (`"liters": 0`, `"liter": 0`, "liter"),
    (`"liters": 0`, `"liters": -1`, "liters"),
    (`"min_gm_m": 0.5`, `"min_gm_m": 0`, "min_gm_m"),
    (`"max_lean_deg": 6`, `"max_lean_deg": 30.01`, "max_lean_deg"),
    (`"liters_per_second": 500`, `"liters_per_second": 0`, "liters_per_second"),
  )
  expect_rejected(bothnia_json.replace(sound, flawed), words)
}

test "a ship that starts with her deck wet or her bottom dry stops the server" with scenarios {
  (sound, forward, limit) =
    each((deep_file(), 1_000, "freeboard"), (light_file(), 35_000, "least-draft"))
  var file = sound
  file.hull.center_of_gravity.forward_m = geometry.Meters.units(forward)
  expect_rejected(json.encode(file), "starts past her {limit} limit")
}

// With the last two she would also start past a limit.
test "an impossible center of gravity stops the server from starting" with scenarios {
  var file = bothnia_file()
  file.hull.center_of_gravity = each(
    Point { forward_m: 0, starboard_m: 0, up_m: -8.6 },
    Point { forward_m: 0, starboard_m: 0, up_m: -0.001 },
    Point { forward_m: 60, starboard_m: 0, up_m: 8.6 },
    Point { forward_m: 0, starboard_m: -11.001, up_m: 8.6 },
  )
  expect_rejected(json.encode(file), "center of gravity")
}

test "her center of gravity may be on the keel" with scenarios {
  var file = bothnia_file()
  file.hull.center_of_gravity.up_m = 0
  with_ship(file, () => {
    expect ask("mate", "STATUS").ends_with(" alarm=none pumps=idle")
  })
}

test "her center of gravity may be above the deck" with scenarios {
  var file = light_file()
  file.hull.center_of_gravity.up_m = 13
  with_ship(file, () => {
    expect ask("mate", "STATUS")
      == "OK lean=0.00 trim=0.000 draft=1.315 gm=23.756 alarm=none pumps=idle"
  })
}

test "a shutdown doesn't wait for an idle officer" with scenarios {
  with_server(() => {
    expect ask("mate", "TANKS").starts_with("OK")
    since = checkpoint()
    send_sigterm()
    expect since.exit_codes() == [0]
    expect checkpoint().at - since.at < 1000
  })
}

// Writing, checking and running plans.
import tasks
import server/scenarios { checkpoint, wait }
import ./console { ask, free_extremes, wait_until, with_server, write_free, write_plan }

const as_loaded = "OK lean=0.00 trim=0.000 draft=6.000 gm=1.763 alarm=none pumps=idle"

test "one officer replaces a leg of another's plan, and RESET keeps it" with scenarios {
  with_server(() => {
    write_free(110_000)
    expect ask("master", "plan FREE 2 rock PORT starboard 90000 2") == "OK legs=4"
    expect ask("master", "RESET") == "OK"
    expect ask("mate", "PLANS") == "OK 1\nfree legs=4"
    expect ask("mate", "PLAN free") == """
      OK 4
      1 TRANSFER bow stern 100000
      2 ROCK port starboard 90000 2
      3 WAIT 30
      4 TRANSFER stern bow 100000
      """
  })
}

test "a leg is refused for a gap or for its tanks, and nothing else is checked" with scenarios {
  with_server(() => {
    write_plan("day", ["TRANSFER bow stern 125000000000", "WAIT 86400"])
    before = ask("mate", "PLAN day")
    for (words, reply) in [
      ("day 4 WAIT 1", "ERR no-such-leg"),
      ("day 4 TRANSFER bow galley 1", "ERR no-such-leg"),
      ("day 3 TRANSFER galley galley 1", "ERR no-such-tank tank=galley"),
      ("day 1 ROCK bow bow 1 1", "ERR same-tank"),
      ("day 3 TRANSFER bow port 1", "ERR no-pump"),
      ("day 3 WAIT 0", "ERR usage PLAN name [n leg]"),
      ("day 33 WAIT 1", "ERR usage PLAN name [n leg]"),
      ("day 3 STOP", "ERR usage PLAN name [n leg]"),
      ("night 2 WAIT 1", "ERR no-such-leg"),
      ("night 1 TRANSFER bow port 1", "ERR no-pump"),
      ("night", "ERR no-such-plan plan=night"),
    ] {
      expect ask("mate", "PLAN {words}") == reply
    }

    expect ask("mate", "PLAN day") == before
    expect ask("mate", "PLANS") == "OK 1\nday legs=2"
  })
}

test "there may be 16 plans of 32 legs, and they're listed oldest first" with scenarios {
  with_server(() => {
    expect ask("mate", "PLANS") == "OK 0"
    write_plan("p0", ["WAIT 1"; 32])
    for at in 1..16 { write_plan("p{at}", ["WAIT 1"]) }
    expect ask("mate", "PLAN extra 1 TRANSFER bow galley 1") == "ERR too-many-plans"
    expect ask("mate", "PLAN extra 2 WAIT 1") == "ERR no-such-leg"
    expect ask("mate", "PLAN p0 1 WAIT 2") == "OK legs=32"

    expect ask("mate", "FORGET p1") == "OK"
    expect ask("mate", "FORGET p1") == "ERR no-such-plan plan=p1"
    write_plan("p1", ["WAIT 1"])
    middle = List.filled_by(14, at => "p{at + 2} legs=1").join("\n")
    expect ask("mate", "PLANS") == "OK 16\np0 legs=32\n{middle}\np1 legs=1"
  })
}

test "CHECK gives a plan's or an order's worst readings, and starts nothing" with scenarios {
  with_server(() => {
    write_free(90_000)
    expect ask("mate", "CHECK free") == "OK legs=4 seconds=314 {free_extremes}"
    expect ask("mate", "STATUS") == as_loaded
    for route in ["port starboard", "starboard port"] {
      expect ask("mate", "CHECK ROCK {route} 100000 2")
        == "OK legs=1 seconds=200 peak_lean=5.87 lowest_gm=1.751 lowest_freeboard=4.869"
    }

    expect ask("mate", "CHECK TRANSFER starboard port 100000").contains(" peak_lean=5.87 ")
    expect ask("mate", "CHECK TRANSFER bow galley 1") == "ERR no-such-tank tank=galley leg=1"
    expect ask("mate", "CHECK TRANSFER starboard port 102260")
      == "ERR lean second=26 lean=-6.01 max_lean=6.00 leg=1"
    expect ask("mate", "STATUS") == as_loaded
  })
}

test "CHECK refuses an order as it would be refused, but as leg 1" with scenarios {
  with_server(() => {
    for (order, reply) in [
      ("ROCK port starboard 4000 21601", "ERR too-long seconds=86404 max_seconds=86400"),
      ("TRANSFER bow bow 1", "ERR same-tank"),
      ("TRANSFER bow port 1", "ERR no-pump"),
      ("ROCK bottom-fore stern 1 1", "ERR not-enough-room tank=bottom-fore room=0"),
    ] {
      expect ask("mate", order) == reply
      expect ask("mate", "CHECK {order}") == "{reply} leg=1"
    }

    expect ask("mate", "CHECK ROCK port starboard 4000 21600")
      == "OK legs=1 seconds=86400 peak_lean=0.24 lowest_gm=1.763 lowest_freeboard=5.955"
  })
}

test "a plan may be named for an order, and runs on after its officer quits" with scenarios {
  with_server(() => {
    write_plan("rock", ["WAIT 600"])
    expect ask("mate", "CHECK rock")
      == "OK legs=1 seconds=600 peak_lean=0.00 lowest_gm=1.763 lowest_freeboard=6.000"
    expect ask("mate", "CHECK transfer") == "ERR no-such-plan plan=transfer"
    expect ask("mate", "CHECK ROCK port") == "ERR usage CHECK name|order"
    expect ask("mate", "RUN rock").starts_with("OK ")
    expect ask("mate", "QUIT") == "OK bye"
    status = ask("master", "STATUS")
    expect status.contains(" pumps=waiting ") and status.ends_with(" plan=rock leg=1")
  })
}

test "a liter that an earlier leg leaves behind sloshes in a later one" with scenarios {
  with_server(() => {
    write_plan("dry", [
      "TRANSFER stern bottom-aft 1000",
      "TRANSFER bottom-aft stern 999",
      "ROCK port starboard 100000 1",
    ])
    expect ask("mate", "CHECK dry") == "ERR lean second=15 lean=6.16 max_lean=6.00 leg=3"
    expect ask("mate", "PLAN dry 2 TRANSFER bottom-aft stern 1000") == "OK legs=3"
    expect ask("mate", "CHECK dry")
      == "OK legs=3 seconds=104 peak_lean=5.87 lowest_gm=1.006 lowest_freeboard=4.869"
  })
}

test "a plan needs the water for each leg, and may take a day" with scenarios {
  with_server(() => {
    write_plan("day", ["TRANSFER bow stern 150000", "TRANSFER bow stern 1"])
    expect ask("mate", "CHECK day") == "ERR not-enough-water tank=bow liters=0 leg=2"
    expect ask("mate", "PLAN day 2 WAIT 86326") == "OK legs=2"
    expect ask("mate", "CHECK day") == "ERR too-long seconds=86401 max_seconds=86400 leg=2"
    expect ask("mate", "PLAN day 2 WAIT 86325") == "OK legs=2"
    expect ask("mate", "CHECK day")
      == "OK legs=2 seconds=86400 peak_lean=0.00 lowest_gm=1.714 lowest_freeboard=5.508"
  })
}

test "a plan with an unsafe leg is refused before anything moves" with scenarios {
  with_server(() => {
    write_free(110_000)
    expect ask("mate", "RUN free") == "ERR lean second=26 lean=6.20 max_lean=6.00 leg=2"
    expect ask("mate", "STATUS") == as_loaded
    expect ask("mate", "FORGET free") == "OK"
    expect ask("mate", "RUN free") == "ERR no-such-plan plan=free"
  })
}

test "a wait is refused on a ship that's past a limit" with scenarios {
  with_server(() => {
    expect ask("mate", "TRANSFER port starboard 100000") == "OK pump=heeling seconds=25"
    wait(25s)
    expect ask("instructor", "SENSOR bottom-aft FAIL") == "OK"
    write_plan("hold", ["WAIT 5"])
    expect ask("mate", "RUN hold") == "ERR lean second=0 lean=10.27 max_lean=6.00 leg=1"
  })
}

test "a plan runs to its end as it was when it began" with scenarios {
  with_server(() => {
    before = ask("mate", "TANKS")
    write_free(90_000)
    start = checkpoint()
    expect ask("mate", "RUN free") == "OK legs=4 seconds=314 {free_extremes}"
    expect ask("mate", "PLAN free 3 WAIT 5") == "OK legs=4"
    wait_until(start, 50s)
    expect ask("mate", "STATUS")
      == "OK lean=0.00 trim=-0.655 draft=6.000 gm=1.738 alarm=none "
        + "pumps=running seconds_left=264 plan=free leg=2"
    wait_until(start, 234s)
    expect ask("mate", "STATUS").ends_with(" pumps=waiting seconds_left=80 plan=free leg=3")
    expect ask("mate", "TRANSFER port starboard 1") == "ERR busy"
    expect ask("mate", "FORGET free") == "OK"
    wait_until(start, 313s)
    expect ask("mate", "STATUS").ends_with(" pumps=running seconds_left=1 plan=free leg=4")
    wait_until(start, 314s)
    expect ask("mate", "STATUS")
      == "OK lean=0.00 trim=0.000 draft=6.000 gm=1.763 alarm=none pumps=done"
    expect ask("mate", "TANKS") == before
  })
}

test "nothing is started or checked while an order or a plan runs" with scenarios {
  first = each("TRANSFER bow stern 100000", "RUN free", "RUN hold")
  with_server(() => {
    write_free(90_000)
    write_plan("hold", ["WAIT 60"])
    expect ask("mate", first).starts_with("OK ")
    for line in ["ROCK bow stern 1 1", "RUN free", "CHECK free", "CHECK TRANSFER bow galley 1"] {
      expect ask("master", line) == "ERR busy"
    }

    for verb in ["RUN", "CHECK"] {
      expect ask("master", "{verb} day") == "ERR no-such-plan plan=day"
    }
  })
}

test "STOP and RESET end the whole plan, in a leg that pumps or in a wait" with scenarios {
  (seconds, bow) = each((10s, 130_000), (240s, 50_000))
  with_server(() => {
    write_free(90_000)
    expect ask("mate", "RUN free").starts_with("OK ")
    wait(seconds)
    expect ask("master", "RESET") == "OK"
    wait(10m)
    expect ask("mate", "STATUS") == as_loaded

    expect ask("mate", "RUN free").starts_with("OK ")
    wait(seconds)
    expect ask("master", "STOP") == "OK"
    wait(10m)
    expect ask("mate", "STATUS").ends_with(" pumps=stopped")
    expect ask("mate", "TANKS").contains("\nbow liters={bow} ")
  })
}

test "officers who run, change and forget a plan at once start at most one run" with scenarios {
  with_server(() => {
    write_plan("heel", ["WAIT 60", "TRANSFER port starboard 80000"])
    lines = ["RUN heel", "run heel", "PLAN heel 2 TRANSFER port starboard 200000", "FORGET heel"]
    replies = simulate(only: [], () => tasks.map(lines, line => ask(line, line)))
    runs = replies.count(reply => reply.starts_with("OK legs=2 seconds=80 "))
    expect runs <= 1 and runs == replies[..2].count(reply => reply.starts_with("OK"))
    wait(5m)
    expect ask("mate", "TANKS").contains("\nport liters={300_000 - runs * 80_000} ")
  })
}

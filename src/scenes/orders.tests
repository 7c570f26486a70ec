// Polling the ship, and giving her one order at a time.
import tasks
import server/scenarios { close, wait }
import ./console { ask, with_server }

test "TANKS lists the tanks from the ship's file" with scenarios {
  with_server(() => {
    expect ask("mate", "TANKS") == """
      OK 6
      port liters=300000 capacity=600000 level=partly-full
      starboard liters=300000 capacity=600000 level=partly-full
      bow liters=150000 capacity=420000 level=partly-full
      stern liters=210000 capacity=420000 level=partly-full
      bottom-fore liters=360000 capacity=360000 level=full
      bottom-aft liters=0 capacity=360000 level=empty
      """
  })
}

test "PUMPS lists the pumps from the ship's file" with scenarios {
  with_server(() => {
    expect ask("mate", "PUMPS") == """
      OK 3
      heeling liters_per_second=4000 tanks=port,starboard
      trimming liters_per_second=2000 tanks=bow,stern
      service liters_per_second=500 tanks=port,starboard,stern,bottom-fore,bottom-aft
      """
  })
}

test "STATUS and STABILITY show how the ship floats" with scenarios {
  with_server(() => {
    expect ask("mate", "STATUS")
      == "OK lean=0.00 trim=0.000 draft=6.000 gm=1.763 alarm=none pumps=idle"
    expect ask("mate", "STABILITY")
      == "OK cg_forward=0.000 cg_starboard=0.000 cg_up=7.853 slosh_loss=0.105 gm=1.763 "
        + "min_gm=0.500 max_lean=6.00 freeboard=6.000 least_draft=6.000"

    expect ask("mate", "TRANSFER port starboard 100000") == "OK pump=heeling seconds=25"
    wait(25s)
    expect ask("mate", "STABILITY").ends_with(" freeboard=4.869 least_draft=4.869")
  })
}

test "one officer watches another's transfer lean the ship" with scenarios {
  with_server(() => {
    expect ask("mate", "TRANSFER port starboard 50000") == "OK pump=heeling seconds=13"
    wait(5s)
    expect ask("master", "STATUS")
      == "OK lean=1.17 trim=0.000 draft=6.000 gm=1.763 alarm=none pumps=running seconds_left=8"
    expect ask("master", "TRANSFER bow stern 1") == "ERR busy"

    close("mate")  // The order doesn't depend on the connection that gave it.
    wait(8s)
    expect ask("master", "STATUS")
      == "OK lean=2.93 trim=0.000 draft=6.000 gm=1.760 alarm=none pumps=done"
    expect ask("master", "TANKS").contains("port liters=250000 ")
  })
}

test "ROCK leans her to each side in turn, and leaves the water where it began" with scenarios {
  with_server(() => {
    before = ask("mate", "TANKS")
    expect ask("mate", "ROCK port starboard 110000 2")
      == "ERR lean second=26 lean=6.11 max_lean=6.00"
    expect ask("mate", "ROCK port starboard 100000 2") == "OK pump=heeling seconds=200"
    wait(25s)
    for lean in ["5.87", "-5.87", "5.87", "-5.87"] {
      expect ask("mate", "STATUS").starts_with("OK lean={lean} ")
      wait(50s)
    }

    expect ask("mate", "STATUS")
      == "OK lean=0.00 trim=0.000 draft=6.000 gm=1.763 alarm=none pumps=done"
    expect ask("mate", "TANKS") == before
  })
}

test "each refusal names its limit, and moves no water" with scenarios {
  with_server(() => {
    before = ask("mate", "TANKS")
    for (order, reply) in [
      ("port starboard 150000", "ERR lean second=26 lean=6.11 max_lean=6.00"),
      ("starboard port 102260", "ERR lean second=26 lean=-6.01 max_lean=6.00"),
      ("bottom-fore bottom-aft 360000", "ERR stability second=0 gm=0.248 min_gm=0.500"),
      ("bow stern 150001", "ERR not-enough-water tank=bow liters=150000"),
      ("port bottom-fore 1", "ERR not-enough-room tank=bottom-fore room=0"),
      ("bow port 1", "ERR no-pump"),
      ("bow bow 1", "ERR same-tank"),
      ("bow galley 1", "ERR no-such-tank tank=galley"),
      ("bow stern", "ERR usage TRANSFER from to liters"),
    ] {
      expect ask("mate", "TRANSFER {order}") == reply
    }

    wait(1m)
    expect ask("mate", "TANKS") == before
  })
}

test "STOP holds the lean, and RESET starts over even in the middle of an order" with scenarios {
  with_server(() => {
    before = [ask("mate", "STATUS"), ask("mate", "TANKS")]
    expect ask("mate", "TRANSFER port starboard 50000").starts_with("OK")
    wait(5s)
    expect ask("master", "STOP") == "OK"
    wait(1m)
    expect ask("mate", "STATUS")
      == "OK lean=1.17 trim=0.000 draft=6.000 gm=1.763 alarm=none pumps=stopped"

    expect ask("mate", "TRANSFER bow stern 50000").starts_with("OK")
    wait(5s)
    expect ask("master", "RESET") == "OK"
    wait(1m)
    expect [ask("mate", "STATUS"), ask("mate", "TANKS")] == before
  })
}

// Any one of these transfers is safe, and any two would lean her too far.
test "of officers who give an order at once, only one is obeyed" with scenarios {
  with_server(() => {
    replies = simulate(only: [], () => {
      tasks.map_index(3, i => ask("officer-{i}", "TRANSFER port starboard 80000"))
    })

    expect replies.sorted() == ["ERR busy", "ERR busy", "OK pump=heeling seconds=20"]
    wait(1m)
    expect ask("mate", "TANKS").contains("port liters=220000 ")
  })
}

// The rocking is safe with this sensor failed, so it has to run on through all that they do.
test "polls, refusals and sensors from many officers don't disturb an order" with scenarios {
  with_server(() => {
    before = ask("mate", "TANKS")
    expect ask("mate", "ROCK port starboard 40000 1") == "OK pump=heeling seconds=40"
    scripts = [
      ["STATUS", "STABILITY", "TANKS", "PUMPS"],
      ["TRANSFER bow stern 1", "ROCK bow stern 1 1", "SENSOR galley FAIL", "TANKS please"],
      [
        "SENSOR bottom-aft FAIL",
        "SENSOR port FAIL",
        "SENSOR bottom-aft REPAIR",
        "SENSOR port REPAIR",
      ],
    ]
    verdicts = simulate(only: [], () => tasks.map_index(3, i => {
      scripts[i].map(line => {
        wait(2s)
        ask("officer-{i}", line).starts_with("OK")
      })
    }))

    expect verdicts == [[true; 4], [false; 4], [true; 4]]
    expect ask("mate", "STATUS").contains(" alarm=none pumps=running ")
    wait(40s)
    expect ask("mate", "STATUS").ends_with(" pumps=done")
    expect ask("mate", "TANKS") == before
  })
}

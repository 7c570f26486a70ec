// These tests run the real main on a simulated network and clock, so a wait takes no time and a
// race can be repeated.
import json
import tasks
import server/scenarios { checkpoint, close, send_sigterm, wait }
import ./geometry { Point }
import ./samples { bothnia_file, bothnia_json, deep_file, leaning_file, light_file, round_file }
import ./scenes/console { ask, expect_rejected, with_server, with_ship }

test "TANKS lists the tanks from the ship's file" with scenarios {
  with_server(() => {
    expect ask("mate", "TANKS") == """
      OK 6
      port liters=300000 capacity=600000 level=partly-full
      starboard liters=300000 capacity=600000 level=partly-full
      bow liters=150000 capacity=420000 level=partly-full
      stern liters=210000 capacity=420000 level=partly-full
      bottom-fore liters=360000 capacity=360000 level=full
      bottom-aft liters=0 capacity=360000 level=empty
      """
  })
}

test "PUMPS lists the pumps from the ship's file" with scenarios {
  with_server(() => {
    expect ask("mate", "PUMPS") == """
      OK 3
      heeling liters_per_second=4000 tanks=port,starboard
      trimming liters_per_second=2000 tanks=bow,stern
      service liters_per_second=500 tanks=port,starboard,stern,bottom-fore,bottom-aft
      """
  })
}

test "STATUS and STABILITY show how the ship floats" with scenarios {
  with_server(() => {
    expect ask("mate", "STATUS")
      == "OK lean=0.00 trim=0.000 draft=6.000 gm=1.763 alarm=none pumps=idle"
    expect ask("mate", "STABILITY")
      == "OK cg_forward=0.000 cg_starboard=0.000 cg_up=7.853 slosh_loss=0.105 gm=1.763 "
        + "min_gm=0.500 max_lean=6.00 freeboard=6.000 least_draft=6.000"

    expect ask("mate", "TRANSFER port starboard 100000") == "OK pump=heeling seconds=25"
    wait(25s)
    expect ask("mate", "STABILITY").ends_with(" freeboard=4.869 least_draft=4.869")
  })
}

test "one officer watches another's transfer lean the ship" with scenarios {
  with_server(() => {
    expect ask("mate", "TRANSFER port starboard 50000") == "OK pump=heeling seconds=13"
    wait(5s)
    expect ask("master", "STATUS")
      == "OK lean=1.17 trim=0.000 draft=6.000 gm=1.763 alarm=none pumps=running seconds_left=8"
    expect ask("master", "TRANSFER bow stern 1") == "ERR busy"

    close("mate")  // The order doesn't depend on the connection that gave it.
    wait(8s)
    expect ask("master", "STATUS")
      == "OK lean=2.93 trim=0.000 draft=6.000 gm=1.760 alarm=none pumps=done"
    expect ask("master", "TANKS").contains("port liters=250000 ")
  })
}

test "ROCK leans her to each side in turn, and leaves the water where it began" with scenarios {
  with_server(() => {
    before = ask("mate", "TANKS")
    expect ask("mate", "ROCK port starboard 110000 2")
      == "ERR lean second=26 lean=6.11 max_lean=6.00"
    expect ask("mate", "ROCK port starboard 100000 2") == "OK pump=heeling seconds=200"
    wait(25s)
    for lean in ["5.87", "-5.87", "5.87", "-5.87"] {
      expect ask("mate", "STATUS").starts_with("OK lean={lean} ")
      wait(50s)
    }

    expect ask("mate", "STATUS")
      == "OK lean=0.00 trim=0.000 draft=6.000 gm=1.763 alarm=none pumps=done"
    expect ask("mate", "TANKS") == before
  })
}

test "each refusal names its limit, and moves no water" with scenarios {
  with_server(() => {
    before = ask("mate", "TANKS")
    for (order, reply) in [
      ("port starboard 150000", "ERR lean second=26 lean=6.11 max_lean=6.00"),
      ("starboard port 102260", "ERR lean second=26 lean=-6.01 max_lean=6.00"),
      ("bottom-fore bottom-aft 360000", "ERR stability second=0 gm=0.248 min_gm=0.500"),
      ("bow stern 150001", "ERR not-enough-water tank=bow liters=150000"),
      ("port bottom-fore 1", "ERR not-enough-room tank=bottom-fore room=0"),
      ("bow port 1", "ERR no-pump"),
      ("bow bow 1", "ERR same-tank"),
      ("bow galley 1", "ERR no-such-tank tank=galley"),
      ("bow stern", "ERR usage TRANSFER from to liters"),
    ] {
      expect ask("mate", "TRANSFER {order}") == reply
    }

    wait(1m)
    expect ask("mate", "TANKS") == before
  })
}

// Any one of these transfers is safe, and any two would lean her too far.
test "of officers who give an order at once, only one is obeyed" with scenarios {
  with_server(() => {
    replies = simulate(only: [], () => {
      tasks.map_index(3, i => ask("officer-{i}", "TRANSFER port starboard 80000"))
    })

    expect replies.sorted() == ["ERR busy", "ERR busy", "OK pump=heeling seconds=20"]
    wait(1m)
    expect ask("mate", "TANKS").contains("port liters=220000 ")
  })
}

test "STOP holds the lean, and RESET starts over even in the middle of an order" with scenarios {
  with_server(() => {
    before = [ask("mate", "STATUS"), ask("mate", "TANKS")]
    expect ask("mate", "TRANSFER port starboard 50000").starts_with("OK")
    wait(5s)
    expect ask("master", "STOP") == "OK"
    wait(1m)
    expect ask("mate", "STATUS")
      == "OK lean=1.17 trim=0.000 draft=6.000 gm=1.763 alarm=none pumps=stopped"

    expect ask("mate", "TRANSFER bow stern 50000").starts_with("OK")
    wait(5s)
    expect ask("master", "RESET") == "OK"
    wait(1m)
    expect [ask("mate", "STATUS"), ask("mate", "TANKS")] == before
  })
}

test "an order that would put her bow or her side under water is refused" with scenarios {
  with_ship(deep_file(), () => {
    expect ask("mate", "TRANSFER stern bow 210000") == "ERR freeboard second=86 freeboard=-0.005"

    // This one would break the lean limit too, but later.
    expect ask("mate", "TRANSFER port starboard 300000")
      == "ERR freeboard second=19 freeboard=-0.004"
    expect ask("mate", "STABILITY").ends_with(" freeboard=0.552 least_draft=8.947")
  })
}

test "an order that would lift her bottom out of the water is refused or halted" with scenarios {
  with_ship(light_file(), () => {
    expect ask("mate", "TRANSFER stern bow 210000") == "OK pump=trimming seconds=105"
    wait(105s)
    expect ask("mate", "TRANSFER port starboard 300000")
      == "ERR least-draft second=47 least_draft=-0.010"

    expect ask("mate", "TRANSFER port starboard 184000") == "OK pump=heeling seconds=46"
    wait(45s)
    expect ask("instructor", "SENSOR bottom-aft FAIL") == "OK pumps=halted limit=least-draft"
    expect ask("mate", "STATUS").ends_with(" alarm=least-draft pumps=halted limit=least-draft")
  })
}

test "an order may take her deck exactly to the water" with scenarios {
  with_ship(round_file(5.45), () => {
    expect ask("mate", "CHECK TRANSFER port starboard 120000")
      == "OK legs=1 seconds=60 peak_lean=2.58 lowest_gm=4.266 lowest_freeboard=0.000"
    expect ask("mate", "TRANSFER port starboard 120000") == "OK pump=heeling seconds=60"
    wait(60s)
    expect ask("mate", "STATUS")
      == "OK lean=2.58 trim=0.000 draft=5.000 gm=4.266 alarm=none pumps=done"
    expect ask("mate", "STABILITY").ends_with(" freeboard=0.000 least_draft=4.550")

    expect ask("mate", "RESET") == "OK"
    expect ask("mate", "TRANSFER port starboard 120001")
      == "ERR freeboard second=61 freeboard=-0.001"
    expect ask("mate", "ROCK port starboard 120000 1") == "OK pump=heeling seconds=240"
  })
}

test "a millimeter of freeboard reads as one" with scenarios {
  with_ship(round_file(5.451), () => {
    expect ask("mate", "TRANSFER port starboard 120000") == "OK pump=heeling seconds=60"
    wait(60s)
    expect ask("mate", "STABILITY").ends_with(" freeboard=0.001 least_draft=4.550")
  })
}

test "a deck that would go a millimeter under is refused for one" with scenarios {
  with_ship(round_file(5.449), () => {
    expect ask("mate", "TRANSFER port starboard 120000")
      == "ERR freeboard second=60 freeboard=-0.001"
  })
}

test "a ship may be loaded with the edge of her deck exactly at the water" with scenarios {
  with_ship(leaning_file(5.6), () => {
    expect ask("mate", "STATUS")
      == "OK lean=3.44 trim=0.000 draft=5.000 gm=1.666 alarm=none pumps=idle"
    expect ask("mate", "STABILITY").ends_with(" freeboard=0.000 least_draft=4.400")
  })
}

test "a ship that's loaded with it a millimeter under stops the server" with scenarios {
  expect_rejected(json.encode(leaning_file(5.599)), "starts past her freeboard limit")
}

// The rocking is safe with this sensor failed, so it has to run on through all that they do.
test "polls, refusals and sensors from many officers don't disturb an order" with scenarios {
  with_server(() => {
    before = ask("mate", "TANKS")
    expect ask("mate", "ROCK port starboard 40000 1") == "OK pump=heeling seconds=40"
    scripts = [
      ["STATUS", "STABILITY", "TANKS", "PUMPS"],
      ["TRANSFER bow stern 1", "ROCK bow stern 1 1", "SENSOR galley FAIL", "TANKS please"],
      [
        "SENSOR bottom-aft FAIL",
        "SENSOR port FAIL",
        "SENSOR bottom-aft REPAIR",
        "SENSOR port REPAIR",
      ],
    ]
    verdicts = simulate(only: [], () => tasks.map_index(3, i => {
      scripts[i].map(line => {
        wait(2s)
        ask("officer-{i}", line).starts_with("OK")
      })
    }))

    expect verdicts == [[true; 4], [false; 4], [true; 4]]
    expect ask("mate", "STATUS").contains(" alarm=none pumps=running ")
    wait(40s)
    expect ask("mate", "STATUS").ends_with(" pumps=done")
    expect ask("mate", "TANKS") == before
  })
}

test "--speed runs the ship's clock faster" with scenarios {
  with_server(options: ["--speed", "60"], () => {
    expect ask("mate", "TRANSFER bottom-fore stern 150000") == "OK pump=service seconds=300"
    wait(4s)
    expect ask("mate", "STATUS").contains("pumps=running")
    wait(1s)
    expect ask("mate", "STATUS").ends_with("pumps=done")
  })
}

test "a flawed ship file stops the server from starting" with scenarios {
  (sound, flawed, words) = each(
    (`"liters": 0`, `"liters": 360001`, "bottom-aft"),
    (`"liters": 0`, `"liter": 0`, "liter"),
    (`"liters": 0`, `"liters": -1`, "liters"),
    (`"min_gm_m": 0.5`, `"min_gm_m": 0`, "min_gm_m"),
    (`"max_lean_deg": 6`, `"max_lean_deg": 30.01`, "max_lean_deg"),
    (`"liters_per_second": 500`, `"liters_per_second": 0`, "liters_per_second"),
  )
  expect_rejected(bothnia_json.replace(sound, flawed), words)
}

test "a ship that starts with her deck wet or her bottom dry stops the server" with scenarios {
  (sound, forward, limit) =
    each((deep_file(), 1_000, "freeboard"), (light_file(), 35_000, "least-draft"))
  var file = sound
  file.hull.center_of_gravity.forward_m = geometry.Meters.units(forward)
  expect_rejected(json.encode(file), "starts past her {limit} limit")
}

// With the last two she would also start past a limit.
test "an impossible center of gravity stops the server from starting" with scenarios {
  var file = bothnia_file()
  file.hull.center_of_gravity = each(
    Point { forward_m: 0, starboard_m: 0, up_m: -8.6 },
    Point { forward_m: 0, starboard_m: 0, up_m: -0.001 },
    Point { forward_m: 60, starboard_m: 0, up_m: 8.6 },
    Point { forward_m: 0, starboard_m: -11.001, up_m: 8.6 },
  )
  expect_rejected(json.encode(file), "center of gravity")
}

test "her center of gravity may be on the keel" with scenarios {
  var file = bothnia_file()
  file.hull.center_of_gravity.up_m = 0
  with_ship(file, () => {
    expect ask("mate", "STATUS").ends_with(" alarm=none pumps=idle")
  })
}

test "her center of gravity may be above the deck" with scenarios {
  var file = light_file()
  file.hull.center_of_gravity.up_m = 13
  with_ship(file, () => {
    expect ask("mate", "STATUS")
      == "OK lean=0.00 trim=0.000 draft=1.315 gm=23.756 alarm=none pumps=idle"
  })
}

test "a shutdown doesn't wait for an idle officer" with scenarios {
  with_server(() => {
    expect ask("mate", "TANKS").starts_with("OK")
    since = checkpoint()
    send_sigterm()
    expect since.exit_codes() == [0]
    expect checkpoint().at - since.at < 1000
  })
}

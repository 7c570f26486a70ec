// SKIP, which ends a leg of a running plan.
import tasks
import server/scenarios { Checkpoint, checkpoint, wait }
import ./console { ask, free_extremes, wait_until, with_server, write_free, write_plan }

// Runs a drill that allows for ten cycles of rocking, and returns when it began.
fn run_long_drill() -> Checkpoint {
  write_free(90_000, cycles: 10, wait_seconds: 600)
  start = checkpoint()
  expect ask("mate", "RUN free") == "OK legs=4 seconds=1620 {free_extremes}"
  start
}

test "officers skip the spare cycles and the wait, and the last leg puts her back" with scenarios {
  with_server(() => {
    tanks = ask("mate", "TANKS")
    start = run_long_drill()
    legs = ask("mate", "PLAN free")
    wait_until(start, 234s)
    expect ask("mate", "SKIP") == "OK leg=3 seconds_left=650"
    expect ask("mate", "STATUS")
      == "OK lean=0.00 trim=-0.655 draft=6.000 gm=1.738 alarm=none "
        + "pumps=waiting seconds_left=650 plan=free leg=3"

    wait_until(start, 244s)
    expect ask("master", "skip") == "OK leg=4 seconds_left=50"
    wait_until(start, 294s)
    expect ask("mate", "STATUS")
      == "OK lean=0.00 trim=0.000 draft=6.000 gm=1.763 alarm=none pumps=done"
    expect ask("mate", "TANKS") == tanks
    expect ask("mate", "PLAN free") == legs
    expect ask("mate", "SKIP") == "ERR no-plan-running"
  })
}

test "where two legs meet SKIP skips the new one, and in the last leg it stops" with scenarios {
  with_server(() => {
    start = run_long_drill()
    wait_until(start, 50s)
    expect ask("mate", "SKIP") == "OK leg=3 seconds_left=650"
    expect ask("mate", "TANKS").contains("\nport liters=300000 ")
    expect ask("mate", "SKIP") == "OK leg=4 seconds_left=50"
    wait_until(start, 70s)
    expect ask("mate", "SKIP") == "OK pumps=stopped"
    expect ask("mate", "STATUS")
      == "OK lean=0.00 trim=-0.393 draft=6.000 gm=1.752 alarm=none pumps=stopped"
    expect ask("mate", "TANKS").contains("\nbow liters=90000 ")
  })
}

test "nothing makes up for the liters that were skipped" with scenarios {
  with_server(() => {
    start = run_long_drill()
    wait_until(start, 10s)
    expect ask("mate", "SKIP") == "OK leg=2 seconds_left=1570"
    expect ask("mate", "TANKS").contains("\nbow liters=130000 ")
    wait_until(start, 1580s)
    expect ask("mate", "STATUS")
      == "OK lean=0.00 trim=0.524 draft=6.000 gm=1.761 alarm=none pumps=done"
    tanks = ask("mate", "TANKS")
    expect tanks.contains("\nbow liters=230000 ") and tanks.contains("\nstern liters=130000 ")
  })
}

test "SKIP goes on to the legs that the run began with, and leaves her leaning" with scenarios {
  (change, reply) = each(("FORGET free", "OK"), ("PLAN free 3 WAIT 5", "OK legs=4"))
  with_server(() => {
    start = run_long_drill()
    wait_until(start, 55s)
    expect ask("mate", change) == reply
    expect ask("mate", "SKIP") == "OK leg=3 seconds_left=650"
    expect ask("mate", "STATUS")
      == "OK lean=1.19 trim=-0.655 draft=6.000 gm=1.737 alarm=none "
        + "pumps=waiting seconds_left=650 plan=free leg=3"
    wait_until(start, 705s)
    expect ask("mate", "STATUS")
      == "OK lean=1.17 trim=0.000 draft=6.000 gm=1.763 alarm=none pumps=done"
    expect ask("mate", "TANKS").contains("\nport liters=280000 ")
  })
}

test "SKIP needs a running plan, even of one leg, and a single order goes on" with scenarios {
  with_server(() => {
    expect ask("mate", "SKIP") == "ERR no-plan-running"
    expect ask("mate", "SKIP 2") == "ERR usage SKIP"
    start = checkpoint()
    expect ask("mate", "TRANSFER bow stern 100000") == "OK pump=trimming seconds=50"
    wait_until(start, 10s)
    expect ask("mate", "SKIP") == "ERR no-plan-running"
    expect ask("mate", "STATUS").ends_with(" pumps=running seconds_left=40")

    wait_until(start, 50s)
    write_plan("hold", ["WAIT 60"])
    expect ask("mate", "RUN hold").starts_with("OK ")
    expect ask("mate", "SKIP") == "OK pumps=stopped"
  })
}

// Each plan is safe if it's run whole, but not from where its first leg has got to.
test "SKIP is refused if a later leg would then be, and the plan goes on" with scenarios {
  (first, last, seconds, reply) = each(
    (
      "TRANSFER starboard port 80000",
      "TRANSFER port starboard 160000",
      5s,
      "ERR lean second=31 lean=6.11 max_lean=6.00 leg=3",
    ),
    (
      "ROCK port starboard 90000 1",
      "ROCK port starboard 90000 1",
      5s,
      "ERR lean second=21 lean=6.11 max_lean=6.00 leg=3",
    ),
    (
      "TRANSFER stern bow 100000",
      "TRANSFER bow stern 200000",
      10s,
      "ERR not-enough-water tank=bow liters=170000 leg=3",
    ),
    (
      "TRANSFER bottom-fore stern 10000",
      "TRANSFER stern bottom-fore 10000",
      4s,
      "ERR not-enough-room tank=bottom-fore room=2000 leg=3",
    ),
  )
  with_server(() => {
    start = checkpoint()
    write_plan("tight", [first, "WAIT 5", last])
    expect ask("mate", "RUN tight").starts_with("OK legs=3 ")
    wait(5m)
    ending = [ask("mate", "STATUS"), ask("mate", "TANKS")]
    expect ask("mate", "RESET") == "OK"

    wait_until(start, 6m)
    expect ask("mate", "RUN tight").starts_with("OK legs=3 ")
    wait(seconds)
    before = [ask("mate", "STATUS"), ask("mate", "TANKS")]
    expect ask("master", "SKIP") == reply
    expect [ask("mate", "STATUS"), ask("mate", "TANKS")] == before
    wait(5m)
    expect [ask("mate", "STATUS"), ask("mate", "TANKS")] == ending
  })
}

test "a tank that SKIP would leave partly full sloshes in the later legs" with scenarios {
  with_server(() => {
    write_plan("dry", [
      "TRANSFER stern bottom-aft 1000",
      "TRANSFER bottom-aft stern 1000",
      "ROCK port starboard 100000 1",
      "WAIT 5",
    ])
    start = checkpoint()
    expect ask("mate", "RUN dry").starts_with("OK legs=4 seconds=109 ")
    wait_until(start, 3s)
    expect ask("mate", "SKIP") == "ERR lean second=15 lean=6.16 max_lean=6.00 leg=3"
    wait_until(start, 4s)
    expect ask("mate", "SKIP") == "OK leg=4 seconds_left=5"
  })
}

test "officers who skip at once each skip a leg of their own" with scenarios {
  with_server(() => {
    write_plan("hold", ["WAIT 60"; 3])
    expect ask("mate", "RUN hold").starts_with("OK ")
    replies = simulate(only: [], () => tasks.map_index(4, i => ask("officer-{i}", "SKIP")))
    expect replies.sorted() == [
      "ERR no-plan-running",
      "OK leg=2 seconds_left=120",
      "OK leg=3 seconds_left=60",
      "OK pumps=stopped",
    ]
  })
}

// The last leg is safe after the skip or after the failure, but not after both.
test "a failure that races with SKIP either halts the plan or has SKIP refused" with scenarios {
  with_server(() => {
    write_plan("heel", ["TRANSFER starboard port 40000", "TRANSFER port starboard 80000"])
    expect ask("mate", "RUN heel").starts_with("OK ")
    lines = ["SKIP", "SENSOR bottom-aft FAIL"]
    replies = simulate(only: [], () => tasks.map(lines, line => ask(line, line)))
    expect replies == ["OK leg=2 seconds_left=20", "OK pumps=halted limit=lean leg=2"]
      or replies == ["ERR lean second=15 lean=6.16 max_lean=6.00 leg=2", "OK"]
    wait(5m)
    expect ask("mate", "STATUS").contains(" alarm=none ")
  })
}

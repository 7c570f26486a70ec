// Orders that take her to her freeboard or least draft limit, or would take her past one.
import server/scenarios { wait }
import ../samples { deep_file, light_file, round_file }
import ./console { ask, with_ship }

test "an order that would put her bow or her side under water is refused" with scenarios {
  with_ship(deep_file(), () => {
    expect ask("mate", "TRANSFER stern bow 210000") == "ERR freeboard second=86 freeboard=-0.005"

    // This one would break the lean limit too, but later.
    expect ask("mate", "TRANSFER port starboard 300000")
      == "ERR freeboard second=19 freeboard=-0.004"
    expect ask("mate", "STABILITY").ends_with(" freeboard=0.552 least_draft=8.947")
  })
}

test "an order that would lift her bottom out of the water is refused or halted" with scenarios {
  with_ship(light_file(), () => {
    expect ask("mate", "TRANSFER stern bow 210000") == "OK pump=trimming seconds=105"
    wait(105s)
    expect ask("mate", "TRANSFER port starboard 300000")
      == "ERR least-draft second=47 least_draft=-0.010"

    expect ask("mate", "TRANSFER port starboard 184000") == "OK pump=heeling seconds=46"
    wait(45s)
    expect ask("instructor", "SENSOR bottom-aft FAIL") == "OK pumps=halted limit=least-draft"
    expect ask("mate", "STATUS").ends_with(" alarm=least-draft pumps=halted limit=least-draft")
  })
}

test "an order may take her deck exactly to the water" with scenarios {
  with_ship(round_file(5.45), () => {
    expect ask("mate", "CHECK TRANSFER port starboard 120000")
      == "OK legs=1 seconds=60 peak_lean=2.58 lowest_gm=4.266 lowest_freeboard=0.000"
    expect ask("mate", "TRANSFER port starboard 120000") == "OK pump=heeling seconds=60"
    wait(60s)
    expect ask("mate", "STATUS")
      == "OK lean=2.58 trim=0.000 draft=5.000 gm=4.266 alarm=none pumps=done"
    expect ask("mate", "STABILITY").ends_with(" freeboard=0.000 least_draft=4.550")

    expect ask("mate", "RESET") == "OK"
    expect ask("mate", "TRANSFER port starboard 120001")
      == "ERR freeboard second=61 freeboard=-0.001"
    expect ask("mate", "ROCK port starboard 120000 1") == "OK pump=heeling seconds=240"
  })
}

test "a millimeter of freeboard reads as one" with scenarios {
  with_ship(round_file(5.451), () => {
    expect ask("mate", "TRANSFER port starboard 120000") == "OK pump=heeling seconds=60"
    wait(60s)
    expect ask("mate", "STABILITY").ends_with(" freeboard=0.001 least_draft=4.550")
  })
}

test "a deck that would go a millimeter under is refused for one" with scenarios {
  with_ship(round_file(5.449), () => {
    expect ask("mate", "TRANSFER port starboard 120000")
      == "ERR freeboard second=60 freeboard=-0.001"
  })
}

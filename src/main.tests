// The server's options and its shutdown. scenes/ has the other tests of the whole server.
import server/scenarios { checkpoint, send_sigterm, wait }
import ./samples { bothnia_json }
import ./scenes/console { arguments, ask, expect_rejected, with_server }

test "--speed runs the ship's clock faster" with scenarios {
  with_server(options: ["--speed", "60"], () => {
    expect ask("mate", "TRANSFER bottom-fore stern 150000") == "OK pump=service seconds=300"
    wait(4s)
    expect ask("mate", "STATUS").contains("pumps=running")
    wait(1s)
    expect ask("mate", "STATUS").ends_with("pumps=done")
  })
}

test "a speed that's out of range stops the server from starting" with scenarios {
  speed = each("0", "3601")
  expect_rejected(bothnia_json, "--speed must be 1 to 3600", options: ["--speed", speed])
}

test "a second server on the same port exits with 1, and the first goes on" with scenarios {
  with_server(() => {
    expect scenarios.run_command(arguments.join(" ")).exit_code == 1
    expect ask("mate", "STATUS").ends_with(" pumps=idle")
  })
}

test "a shutdown doesn't wait for an idle officer" with scenarios {
  with_server(() => {
    expect ask("mate", "TANKS").starts_with("OK")
    since = checkpoint()
    send_sigterm()
    expect since.exit_codes() == [0]
    expect checkpoint().at - since.at < 1000
  })
}

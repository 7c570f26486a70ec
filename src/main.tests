// The server's options and its shutdown. scenes/ has the other tests of the whole server.
import server/scenarios { checkpoint, send_sigterm, wait }
import ./scenes/console { ask, with_server }

test "--speed runs the ship's clock faster" with scenarios {
  with_server(options: ["--speed", "60"], () => {
    expect ask("mate", "TRANSFER bottom-fore stern 150000") == "OK pump=service seconds=300"
    wait(4s)
    expect ask("mate", "STATUS").contains("pumps=running")
    wait(1s)
    expect ask("mate", "STATUS").ends_with("pumps=done")
  })
}

test "a shutdown doesn't wait for an idle officer" with scenarios {
  with_server(() => {
    expect ask("mate", "TANKS").starts_with("OK")
    since = checkpoint()
    send_sigterm()
    expect since.exit_codes() == [0]
    expect checkpoint().at - since.at < 1000
  })
}

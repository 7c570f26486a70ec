// These tests run the real main on a simulated network and clock, so a wait takes no time and a
// race can be repeated.
import server/scenarios { checkpoint, send_sigterm, write_bytes }
import ./samples { bothnia_json }

const arguments: [Str; 4] = ["--listen", "127.0.0.1:8090", "--ship", "ship.json"]

fn with_server(scenario: fn()) {
  scenarios.run(main, settings: arguments, files: [("ship.json", bothnia_json)], scenario)
}

// Sends one line on the named connection, and returns the reply without its last line break.
fn ask(officer: Str, line: Str) -> Text {
  write_bytes(officer, "{line}\n", 1s).bytes().utf8_lossy().trim_suffix("\n")
}

test "TANKS lists the tanks from the ship's file" with scenarios {
  with_server(() => {
    expect ask("mate", "TANKS") == """
      OK 6
      port liters=300000 capacity=600000 level=partly-full
      starboard liters=300000 capacity=600000 level=partly-full
      bow liters=150000 capacity=420000 level=partly-full
      stern liters=210000 capacity=420000 level=partly-full
      bottom-fore liters=360000 capacity=360000 level=full
      bottom-aft liters=0 capacity=360000 level=empty
      """
  })
}

test "PUMPS lists the pumps from the ship's file" with scenarios {
  with_server(() => {
    expect ask("mate", "PUMPS") == """
      OK 3
      heeling liters_per_second=4000 tanks=port,starboard
      trimming liters_per_second=2000 tanks=bow,stern
      service liters_per_second=500 tanks=port,starboard,stern,bottom-fore,bottom-aft
      """
  })
}

test "STATUS and STABILITY show how the ship floats" with scenarios {
  with_server(() => {
    expect ask("mate", "STATUS") == "OK lean=0.00 trim=0.000 draft=6.000 gm=1.763 alarm=none"
    expect ask("mate", "STABILITY")
      == "OK cg_forward=0.000 cg_starboard=0.000 cg_up=7.853 slosh_loss=0.105 gm=1.763 "
        + "min_gm=0.500 max_lean=6.00"
  })
}

test "a misused command keeps the connection, and a line that's no command ends it" with scenarios {
  with_server(() => {
    expect ask("mate", "\r\ntanks please\r") == "ERR usage TANKS"
    expect ask("mate", "help").contains("\nQUIT - close the connection")

    for (line, last_reply) in [
      ("ahoy", "ERR unknown-command try HELP\n"),
      ("QUIT", "OK bye\n"),
      ("x".repeat(257), "ERR line-too-long\n"),
    ] {
      reply = write_bytes(line, "{line}\nTANKS\n", 1s)
      expect reply.bytes() == last_reply
      expect reply.is_closed()
    }
  })
}

test "a flawed ship file stops the server from starting" with scenarios {
  text = bothnia_json.utf8_lossy().replace(`"liters": 0`, each(`"liters": 360001`, `"liter": 0`))
  scenarios.run(
    main,
    autostart: false,
    settings: arguments,
    files: [("ship.json", text.bytes)],
    () => {
      since = checkpoint()
      scenarios.start([])
      expect since.exit_codes() == [2]
    },
  )
}

test "a shutdown doesn't wait for an idle officer" with scenarios {
  with_server(() => {
    expect ask("mate", "TANKS").starts_with("OK")
    since = checkpoint()
    send_sigterm()
    expect since.exit_codes() == [0]
    expect checkpoint().at - since.at < 1000
  })
}

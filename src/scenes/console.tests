// The helpers that the scenes share. A *scene* runs the real main on a simulated network and clock,
// so a wait takes no time and a race can be repeated.
import json
import server/scenarios { Checkpoint, checkpoint, wait, write_bytes }
import ../main
import ../samples { bothnia_json }
import ../ship_file { ShipFile }

pub const arguments: [Str; 4] = ["--listen", "127.0.0.1:8090", "--ship", "ship.json"]

fn run_scene(ship_json: [u8], options: [Str], autostart: Bool = true, scene: fn()) {
  scenarios.run(
    main.main,
    autostart: autostart,
    settings: arguments[..] + options,
    files: [("ship.json", ship_json)],
    scene,
  )
}

// The server has the sample ship.
pub fn with_server(options: [Str] = [], scene: fn()) { run_scene(bothnia_json, options, scene) }

pub fn with_ship(file: ShipFile, scene: fn()) { run_scene(json.encode(file), [], scene) }

// The server exits with 2 as it starts, and its message has these words.
pub fn expect_rejected(ship_json: [u8], words: Str, options: [Str] = []) {
  run_scene(ship_json, options, autostart: false, () => {
    since = checkpoint()
    scenarios.start([])
    expect since.exit_codes() == [2]
    expect since.was_logged(words)
  })
}

// Sends one line on the named connection, and returns the reply without its last line break.
pub fn ask(officer: Str, line: [u8]) -> Text {
  write_bytes(officer, concat([line, "\n"]), 1s).bytes().utf8_lossy().trim_suffix("\n")
}

// Each reply takes a tenth of a second, so a series of plain waits would drift.
pub fn wait_until(start: Checkpoint, time: Duration) {
  wait(time - Duration.from_ms(checkpoint().at - start.at))
}

pub fn write_plan(name: Str, legs: [Str]) {
  for at, leg in legs {
    expect ask("mate", "PLAN {name} {at + 1} {leg}") == "OK legs={at + 1}"
  }
}

// Trims her, rocks her by this many liters, waits, and puts her back.
pub fn write_free(liters: Int, cycles: Int = 2, wait_seconds: Int = 30) {
  write_plan("free", [
    "TRANSFER bow stern 100000",
    "ROCK port starboard {liters} {cycles}",
    "WAIT {wait_seconds}",
    "TRANSFER stern bow 100000",
  ])
}

// That plan's worst readings, with 90,000 liters.
pub const free_extremes = "peak_lean=5.36 lowest_gm=1.728 lowest_freeboard=4.641"

// Types README.md's examples into one server, in order.
import server/scenarios { checkpoint, wait }
import ./console { ask, wait_until, with_server, write_free }

const readme: [u8] = embed "../../README.md"

test "README.md's examples run as shown, for a quick typist or a slow one" with scenarios {
  typing = each(0s, 10s)
  text = readme.utf8_lossy()
  lines = text.lines().map(line => line.trim())
  expect lines.has("> SKIP")
  with_server(() => {
    for at, line in lines {
      if line.strip_prefix("> ") is some(command) {
        wait(typing)
        expect ask("mate", command) == lines[at + 1]
      } else if line.words().list() is ["(wait", digits, "seconds)"] {
        wait(1s * (digits.to_int() else panic("a wait is a whole number of seconds")))
      }
    }
  })
}

test "the example's SKIP has the same reply at any time in its leg" with scenarios {
  second = each(50..234)
  with_server(() => {
    write_free(90_000)
    start = checkpoint()
    expect ask("mate", "RUN free").starts_with("OK ")
    wait_until(start, 1s * second)
    expect ask("mate", "SKIP") == "OK leg=3 seconds_left=80"
  })
}

// What a connection may send, and what closes it.
import server/scenarios { wait, write_bytes }
import ../protocol { Verb }
import ./console { ask, with_server, write_plan }

const unknown_command = "ERR unknown-command try HELP"

// The line is sent as a terminal that's set to Latin-1 would send it.
fn latin_1(line: Str) -> List<u8> { line.char_list().map(letter => u8(Int(letter))) }

// A new connection that sends these lines gets this one reply, and is closed.
fn expect_turned_away(lines: [u8], last_reply: Str = unknown_command) {
  reply = write_bytes("stranger", concat([lines, "\n"]), 1s)
  expect reply.bytes() == "{last_reply}\n"
  expect reply.is_closed()
}

fn run_long_wait() {
  write_plan("day", ["WAIT 600"])
  expect ask("mate", "RUN day").starts_with("OK ")
}

fn expect_still_waiting() {
  expect ask("mate", "STATUS").ends_with(" plan=day leg=1")
  expect ask("mate", "PLANS") == "OK 1\nday legs=1"
}

// `head` is an HTTP request's first line and any headers. Its body would end a run and lose a plan.
fn expect_body_ignored(head: [u8]) {
  with_server(() => {
    run_long_wait()
    expect_turned_away(concat([head, "\r\n\r\nSTATUS\nRESET\nFORGET day\nTRANSFER bow stern 1"]))
    expect_still_waiting()
  })
}

// These are short, so that a line of them is never too long.
type LineByte = u8 where it != '\n'
type WordByte = u8 where not it.is_space()
type AnyWords = List<LineByte> where it.size <= 100
type AnyWord = List<WordByte> where it.size <= 20
type Gap = space | tab | several

table Gap.text(self) -> Str {
  :space   => " "
  :tab     => "\t"
  :several => " \t\r "
}

test "HELP lists every command" with scenarios {
  with_server(() => {
    expect ask("mate", "HELP") == """
      OK 17
      STATUS - show the lean, trim, draft and what the pumps are doing
      STABILITY - show the center of gravity, the loss to sloshing and the limits
      TANKS - list each tank's level
      PUMPS - list each pump's rate and tanks
      TRANSFER from to liters - pump water from one tank to another
      ROCK from to liters cycles - swing that much water to each side and back
      PLAN name [n leg] - list a plan, or set its leg n to a TRANSFER, a ROCK or WAIT seconds
      PLANS - list the plans
      FORGET name - remove a plan
      CHECK name|order - try a plan, a TRANSFER or a ROCK without starting it
      RUN name - check a whole plan, and start it
      SKIP - end a running plan's leg now, and begin the next
      STOP - stop the pumps
      SENSOR tank FAIL|REPAIR - fail or repair a tank's level sensor
      RESET - start again with the ship as she was loaded
      HELP - list the commands
      QUIT - close the connection
      """
  })
}

test "a misused command keeps the connection, and an unknown first line ends it" with scenarios {
  (line, last_reply) =
    each(("ahoy", unknown_command), ("QUIT", "OK bye"), ("x".repeat(257), "ERR line-too-long"))
  with_server(() => {
    expect ask("mate", "\r\ntanks please\r") == "ERR usage TANKS"
    expect ask("mate", "help").contains("\nQUIT - close the connection")
    expect_turned_away("{line}\nTANKS", last_reply)
  })
}

test "a typo keeps the connection of an officer who has sent a known verb" with scenarios {
  first = each("STATUS", "TANKS please")
  with_server(() => {
    _ = ask("mate", first)
    for _ in 0..2 {
      expect ask("mate", "PLNA day") == "ERR unknown-command try HELP"
    }

    expect ask("mate", "STATUS").ends_with(" pumps=idle")
  })
}

test "only its first word makes a line unknown, unless it's an HTTP request" (
  verb: Verb,
  stray: AnyWord,
  gap: Gap,
  rest: AnyWords,
) with scenarios {
  first = concat([verb.name, each([], stray)])
  line = concat([first, gap.text(), rest])
  is_verb = Verb.all.any(known => first.equals_no_case_ascii(known.name))
  is_http = line.words().last() is some(last) and last.lower_ascii().starts_with("http/")
  with_server(() => {
    if is_verb and not is_http {
      reply = write_bytes("mate", concat([line, "\n"]), 1s)
      expect not reply.bytes().is_empty() and not reply.bytes().starts_with(unknown_command)
      expect reply.is_closed() == (reply.bytes() == "OK bye\n")
    } else {
      expect_turned_away(line)
    }
  })
}

test "a name in Latin-1 gets its verb's usage, and keeps the connection" with scenarios {
  with_server(() => {
    expect ask("mate", latin_1("SENSOR böw FAIL")) == "ERR usage SENSOR tank FAIL|REPAIR"
    expect ask("mate", latin_1("PLAN kör 1 WAIT 1")) == "ERR usage PLAN name [n leg]"
    expect ask("mate", "PLNA") == unknown_command
    expect ask("mate", "PLANS") == "OK 0"
  })
}

test "a stray byte after STOP or inside it doesn't stop the pump" with scenarios {
  misspelled = each("STÖP", "STOPÿ")
  with_server(() => {
    expect ask("mate", "TRANSFER bow stern 100000") == "OK pump=trimming seconds=50"
    expect ask("mate", latin_1("STOP ÿ")) == "ERR usage STOP"
    expect_turned_away(latin_1(misspelled))
    expect ask("mate", "STATUS").contains(" pumps=running ")
  })
}

test "a line may have 256 bytes, and a stray byte alone is no command" with scenarios {
  with_server(() => {
    expect ask("mate", "STOP".pad_end(256)) == "OK"
    expect ask("mate", [0xff]) == unknown_command
    expect ask("mate", "STOP") == "OK"
    expect_turned_away([0xff])
  })
}

test "an HTTP request of any version is turned away, and its body isn't obeyed" with scenarios {
  request_line = each(
    "GET / HTTP/1.1",
    "POST / HTTP/1.1",
    "STOP / HTTP/1.1",
    "STOP / HTTP/1.0",
    "STOP / HTTP/0.9",
    "reset * http/2.0",
    "CHECK /a b HTTP/1.1",
    "STOP /ÿ HTTP/1.0",
  )
  header = each("", "\r\nHost: ship", "\r\nContent-Length: 45")
  expect_body_ignored(latin_1(request_line + header))
}

test "a connection that begins with an HTTP request changes nothing" (
  method: Verb,
  target: AnyWords,
  gap: Gap,
  version: AnyWord,
) with scenarios {
  name = each("HTTP/", "http/", "hTtP/")
  expect_body_ignored(concat([method.name, " ", target, gap.text(), name, version]))
}

test "an HTTP request keeps an officer's connection, and so does half of one" with scenarios {
  with_server(() => {
    run_long_wait()
    expect ask("mate", "STOP / HTTP/1.0") == unknown_command
    expect ask("master", "STOP /") == "ERR usage STOP"
    expect ask("master", "STOP HTTP/1.0 /") == "ERR usage STOP"
    expect ask("master", "PLNA") == unknown_command
    expect_still_waiting()
  })
}

test "an officer is cut off after 30 minutes of silence, or a minute in mid-line" with scenarios {
  (sent, patience) = each(("STOP\n", 30m), ("STOP\nSTA", 1m))
  with_server(() => {
    expect write_bytes("mate", sent, 1s).bytes() == "OK\n"
    wait(patience - 5s)
    expect not write_bytes("mate", "", 1s).is_closed()
    wait(10s)
    expect write_bytes("mate", "", 1s).is_closed()
  })
}

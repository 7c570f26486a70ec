// Reads a line from an officer as a command.
import ./order { Amount, Cycles, Motion }
import ./planning { Request }
import ./tank { Name, Sensor }

pub type Command =
  | status
  | stability
  | tanks
  | pumps
  | order(Request)
  | stop
  | sensor(Name, Sensor)
  | reset
  | help
  | quit

// A line is `:usage` if it has a command's verb with the wrong words after it.
pub type BadLine = unknown_verb | usage(Verb)

pub table Verb | usage: Str                   | purpose: Str {
  status       | "STATUS"                     | "show the lean, trim, draft and what the pumps are doing"
  stability    | "STABILITY"                  | "show the center of gravity, the loss to sloshing and the limits"
  tanks        | "TANKS"                      | "list each tank's level"
  pumps        | "PUMPS"                      | "list each pump's rate and tanks"
  transfer     | "TRANSFER from to liters"    | "pump water from one tank to another"
  rock         | "ROCK from to liters cycles" | "swing that much water to each side and back"
  stop         | "STOP"                       | "stop the pumps"
  sensor       | "SENSOR tank FAIL|REPAIR"    | "fail or repair a tank's level sensor"
  reset        | "RESET"                      | "start again with the ship as she was loaded"
  help         | "HELP"                       | "list the commands"
  quit         | "QUIT"                       | "close the connection"
}

// Upper and lower case are the same, in verbs and in names.
pub fn parse(line: [u8]) -> Command {
  text = (line.utf8() else fail BadLine.unknown_verb).lower_ascii()
  words = text.words().list()

  // A web page can choose its request's method, and mustn't get in by choosing one of our verbs.
  if words is [_, _, "http/1.1"] { fail BadLine.unknown_verb }
  verb = Verb.from_name(words.first() else "") else fail BadLine.unknown_verb
  parse_arguments(verb, words[1..]) else fail BadLine.usage(verb)
}

fn parse_arguments(verb: Verb, words: [Str]) -> Command? {
  match (verb, words) {
    (:status, []) => :status
    (:stability, []) => :stability
    (:tanks, []) => :tanks
    (:pumps, []) => :pumps
    (:transfer, [from, to, liters]) => :order(try parse_request(from, to, liters, :transfer))
    (:rock, [from, to, liters, cycles]) => {
      motion = Motion.rock(try Cycles.of(try cycles.parse_digits(10)))
      :order(try parse_request(from, to, liters, motion))
    }
    (:stop, []) => :stop
    (:sensor, [name, "fail"]) => :sensor(try Name.of(name), :failed)
    (:sensor, [name, "repair"]) => :sensor(try Name.of(name), :working)
    (:reset, []) => :reset
    (:help, []) => :help
    (:quit, []) => :quit
    else => none
  }
}

fn parse_request(from: Str, to: Str, liters: Str, motion: Motion) -> Request? {
  Request {
    from: try Name.of(from),
    to: try Name.of(to),
    liters: try Amount.of(try liters.parse_digits(10)),
    motion,
  }
}

expect parse(" Tanks ") == :tanks
expect parse("TANKS now") fails :usage(:tanks)
expect parse("GET / HTTP/1.1") fails :unknown_verb
expect parse("transfer Bow STERN 5") == :order(Request { from: "bow", to: "stern", liters: 5 })
expect parse("ROCK a b 5 2") == :order(Request { from: "a", to: "b", liters: 5, motion: :rock(2) })
expect parse("ROCK a b 5 0") fails :usage(:rock)

test "liters are a whole number from 1 up" {
  liters = each("", "0", "-1", "+1", "1.5", "1e3", "5 5", "125000000001", "99999999999999999999999")
  expect parse("TRANSFER bow stern {liters}") fails :usage(:transfer)
}

// Reads a line from an officer as a command.
import ./leg { LegNumber, WaitSeconds }
import ./order { Amount, Cycles, Motion }
import ./requests { LegRequest, Request }
import ./tank { Name, Sensor }

pub type Command =
  | status
  | stability
  | tanks
  | pumps
  | order(Request)
  | write_leg(plan: Name, LegNumber, LegRequest)
  | legs(plan: Name)
  | plans
  | forget(plan: Name)
  | check_plan(plan: Name)
  | check_order(Request)
  | run(plan: Name)
  | skip
  | stop
  | sensor(Name, Sensor)
  | reset
  | help
  | quit

// A line is `:usage` if it has a command's verb with the wrong words after it.
pub type BadLine = unknown_verb | usage(Verb)

pub table Verb | usage: Str                   | purpose: Str {
  status       | "STATUS"                     | "show the lean, trim, draft and what the pumps are doing"
  stability    | "STABILITY"                  | "show the center of gravity, the loss to sloshing and the limits"
  tanks        | "TANKS"                      | "list each tank's level"
  pumps        | "PUMPS"                      | "list each pump's rate and tanks"
  transfer     | "TRANSFER from to liters"    | "pump water from one tank to another"
  rock         | "ROCK from to liters cycles" | "swing that much water to each side and back"
  plan         | "PLAN name [n leg]"          | "list a plan, or set its leg n to a TRANSFER, a ROCK or WAIT seconds"
  plans        | "PLANS"                      | "list the plans"
  forget       | "FORGET name"                | "remove a plan"
  check        | "CHECK name|order"           | "try a plan, a TRANSFER or a ROCK without starting it"
  run          | "RUN name"                   | "check a whole plan, and start it"
  skip         | "SKIP"                       | "end a running plan's leg now, and begin the next"
  stop         | "STOP"                       | "stop the pumps"
  sensor       | "SENSOR tank FAIL|REPAIR"    | "fail or repair a tank's level sensor"
  reset        | "RESET"                      | "start again with the ship as she was loaded"
  help         | "HELP"                       | "list the commands"
  quit         | "QUIT"                       | "close the connection"
}

// Upper and lower case are the same, in verbs and in names.
pub fn parse(line: [u8]) -> Command {
  text = line.utf8_lossy().lower_ascii()  // A byte that isn't UTF-8 spoils only its own word.
  words = text.words().list()

  // A web page can choose its request's method, and mustn't get in by choosing one of our verbs.
  if words.last() is some(last) and last.starts_with("http/") { fail BadLine.unknown_verb }
  verb = Verb.from_name(words.first() else "") else fail BadLine.unknown_verb
  parse_arguments(verb, words[1..]) else fail BadLine.usage(verb)
}

fn parse_arguments(verb: Verb, words: [Str]) -> Command? {
  match (verb, words) {
    (:status, []) => :status
    (:stability, []) => :stability
    (:tanks, []) => :tanks
    (:pumps, []) => :pumps
    (:transfer | :rock, _) => :order(try parse_order(verb.name, words))
    (:plan, [name]) => :legs(try Name.of(name))
    (:plan, [name, digits, leg_verb, ..]) => {
      number = try LegNumber.of(try digits.parse_digits(10))
      :write_leg(try Name.of(name), number, try parse_leg(leg_verb, words[3..]))
    }
    (:plans, []) => :plans
    (:forget, [name]) => :forget(try Name.of(name))
    (:check, [name]) => :check_plan(try Name.of(name))
    (:check, [order_verb, ..]) => :check_order(try parse_order(order_verb, words[1..]))
    (:run, [name]) => :run(try Name.of(name))
    (:skip, []) => :skip
    (:stop, []) => :stop
    (:sensor, [name, "fail"]) => :sensor(try Name.of(name), :failed)
    (:sensor, [name, "repair"]) => :sensor(try Name.of(name), :working)
    (:reset, []) => :reset
    (:help, []) => :help
    (:quit, []) => :quit
    else => none
  }
}

fn parse_leg(verb: Str, words: [Str]) -> LegRequest? {
  match (verb, words) {
    ("wait", [seconds]) => :wait(try WaitSeconds.of(try seconds.parse_digits(10)))
    else => :order(try parse_order(verb, words))
  }
}

fn parse_order(verb: Str, words: [Str]) -> Request? {
  match (verb, words) {
    ("transfer", [from, to, liters]) => parse_request(from, to, liters, :transfer)
    ("rock", [from, to, liters, cycles]) => {
      parse_request(from, to, liters, :rock(try Cycles.of(try cycles.parse_digits(10))))
    }
    else => none
  }
}

fn parse_request(from: Str, to: Str, liters: Str, motion: Motion) -> Request? {
  Request {
    from: try Name.of(from),
    to: try Name.of(to),
    liters: try Amount.of(try liters.parse_digits(10)),
    motion,
  }
}

expect parse(" Tanks ") == :tanks
expect parse("TANKS now") fails :usage(:tanks)
expect parse("GET / HTTP/1.1") fails :unknown_verb
expect parse("transfer Bow STERN 5") == :order(Request { from: "bow", to: "stern", liters: 5 })
expect parse("ROCK a b 5 2") == :order(Request { from: "a", to: "b", liters: 5, motion: :rock(2) })
expect parse("ROCK a b 5 0") fails :usage(:rock)

test "liters are a whole number from 1 up" {
  liters = each("", "0", "-1", "+1", "1.5", "1e3", "5 5", "125000000001", "99999999999999999999999")
  expect parse("TRANSFER bow stern {liters}") fails :usage(:transfer)
}

expect parse("PLAN Free 32 Wait 86400") == :write_leg("free", 32, :wait(86_400))
expect parse("WAIT 5") fails :unknown_verb
expect parse("CHECK rock") == :check_plan("rock")
expect parse("CHECK WAIT 5") fails :usage(:check)
expect parse("CHECK") fails :usage(:check)

test "a leg has a plan's name, a number from 1 to 32, and an order or a wait" {
  words = each(
    "",
    "day 1",
    "day_1 1 WAIT 1",
    "{"x".repeat(33)} 1 WAIT 1",
    "day 0 WAIT 1",
    "day 33 WAIT 1",
    "day 3 WAIT",
    "day 3 WAIT 0",
    "day 3 WAIT 86401",
    "day 3 WAIT 1 1",
    "day 3 STOP",
    "day 3 TRANSFER bow stern 0",
    "day 3 ROCK bow stern 1",
  )
  expect parse("PLAN {words}") fails :usage(:plan)
}

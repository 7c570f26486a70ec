// Reads a line from an officer as a command.

pub type Command = status | stability | tanks | pumps | help | quit

// A line is `:usage` if it has a command's verb with the wrong words after it.
pub type BadLine = unknown_verb | usage(Verb)

pub table Verb | usage: Str  | purpose: Str {
  status       | "STATUS"    | "show the lean, trim and draft"
  stability    | "STABILITY" | "show the center of gravity, the loss to sloshing and the limits"
  tanks        | "TANKS"     | "list each tank's level"
  pumps        | "PUMPS"     | "list each pump's rate and tanks"
  help         | "HELP"      | "list the commands"
  quit         | "QUIT"      | "close the connection"
}

// Upper and lower case are the same, in verbs and in names.
pub fn parse(line: [u8]) -> Command {
  text = (line.utf8() else fail BadLine.unknown_verb).lower_ascii()
  words = text.words().list()
  verb = Verb.from_name(words.first() else "") else fail BadLine.unknown_verb
  parse_arguments(verb, words[1..]) else fail BadLine.usage(verb)
}

fn parse_arguments(verb: Verb, words: [Str]) -> Command? {
  match (verb, words) {
    (:status, []) => :status
    (:stability, []) => :stability
    (:tanks, []) => :tanks
    (:pumps, []) => :pumps
    (:help, []) => :help
    (:quit, []) => :quit
    else => none
  }
}

expect parse(" Tanks ") == :tanks
expect parse("TANKS now") fails :usage(:tanks)
expect parse("GET / HTTP/1.1") fails :unknown_verb

// Parses a line into a request.
import ./names { Name }
import ./rejection { Rejection }
import ./state { Rgb }

// How each request is written. The first word of a line is the verb's name, in either case.
pub table Verb | usage: Str {
  color        | "COLOR name #rrggbb"
}

pub type Request = command(Command)

// A request that changes the quilt.
pub type Command = | set_color(name: Name, rgb: Rgb)

// Returns the token from a connection's first line.
pub fn parse_hello(line: [u8]) -> Text {
  if line.utf8()?.words().list() is some([verb, token]) and verb.equals_no_case_ascii("HELLO") {
    return token
  }

  fail Rejection(:denied, "begin with HELLO and your token")
}

pub fn parse(line: [u8]) -> Request {
  words = (line.utf8() else fail unknown_command()).words().list()
  verb = parse_verb(words)
  match (verb, words[1..]) {
    (:color, [name, rgb]) => :command(:set_color(parse_name(name), parse_rgb(rgb)))
    else => fail Rejection(:bad, "write {verb.usage}")
  }
}

fn unknown_command() -> Rejection { Rejection(:unknown, "that isn't a command") }

fn parse_verb(words: [Str]) -> Verb {
  first = words.first() else fail unknown_command()
  Verb.from_name(first.lower_ascii()) else fail unknown_command()
}

fn parse_name(word: Str) -> Name {
  names.parse(word) else fail Rejection(
    :bad,
    "a name has up to {names.max_name_size} bytes of printable text, and can't begin with a digit",
  )
}

fn parse_rgb(word: Str) -> Rgb {
  if word.size == 7 and word.strip_prefix("#")?.parse_digits(16) is some(rgb) { return rgb }
  fail Rejection(:bad, "write a shade as #rrggbb")
}

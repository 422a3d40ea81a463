// Parses a line into a request.
import unicode
import ./color { Color, Purpose }
import ./rejection { Rejection }
import ./staff { Role }

// A designer may also do all that a painter may.
pub table Verb | role: Role | arguments: Str {
  help         | :painter   | ""
  quit         | :painter   | ""
  reserved     | :painter   | ""
  reserve      | :designer  | "color outline|transparency"
  unreserve    | :designer  | "color"
}

pub fn Verb.usage(self) -> Text { "{@name.upper_ascii()} {@arguments}".trim_end() }

pub fn Verb.is_allowed(self, role: Role) -> Bool { role is :designer or @role is :painter }

pub type Request = help | quit | list_reserved | reserve(Color, Purpose) | unreserve(Color)

// Returns the token from a connection's first line.
pub fn parse_login(line: [u8]) -> Text? {
  [verb, token] = unicode.words(try line.utf8())[..] else return none
  if fold(verb) == "login" { token } else { none }
}

// Splits a line into its verb and its arguments.
pub fn split(line: [u8]) -> (Verb, List<Text>) {
  var words = unicode.words(line.utf8_lossy()).map(word => fold(word))
  verb = Verb.from_name(words.first() else "")
    else fail Rejection(:unknown, "there's no such command, and HELP lists them")
  (verb, words.split_off(1))
}

// Gives a word one spelling, whatever its case, and whether it was typed in full or half width.
fn fold(word: Str) -> Text { unicode.name_key(unicode.nfkc(word)) }

pub fn parse(verb: Verb, arguments: [Text]) -> Request {
  match (verb, arguments) {
    (:help, []) => :help
    (:quit, []) => :quit
    (:reserved, []) => :list_reserved
    (:reserve, [color, purpose]) => :reserve(parse_color(color), parse_purpose(purpose))
    (:unreserve, [color]) => :unreserve(parse_color(color))
    else => fail Rejection(:usage, verb.usage())
  }
}

fn parse_color(word: Str) -> Color {
  color.parse(word) else fail Rejection(:usage, "a color is written #RRGGBB")
}

fn parse_purpose(word: Str) -> Purpose {
  Purpose.from_name(word) else fail Rejection(:usage, "a purpose is outline or transparency")
}

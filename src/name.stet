// The name of an episode, a shot, a character, a costume, a lighting or a part.
import unicode

pub const max_size = 64  // in bytes, which is 21 kanji

pub type Name = Text where 1 <= it.size <= max_size

// A character in a costume.
pub data Look { character: Name, costume: Name }

pub Look is Ordered

pub fn Look.text(self) -> Text { "{@character} {@costume}" }

// Invisible characters are dropped, so that two names that look the same are the same.
pub fn parse(word: Str) -> Name? {
  var visible = ""
  for c in word.chars {
    if c.is_space() or c.is_unsafe_to_print() or c == '\u{FFFD}' { return none }
    if not unicode.is_default_ignorable(c) { visible.push_char(c) }
  }

  // An invisible character may have kept a letter from joining its accent.
  Name.of(unicode.nfc(visible))
}

expect parse("葵") == "葵"
expect parse("a\u{200B}oi") == "aoi"
expect parse("か\u{200B}\u{3099}") == "が"
expect parse("a".repeat(64)) is not none
expect parse(each("", "\u{200B}", "a b", "a\u{1B}[2J", "\u{FFFD}", "a".repeat(65))) is none

// The name of an episode, a shot, a character, a costume, a lighting or a part.

pub const max_size = 64  // in bytes, which is 21 kanji

pub type Name = Text where 1 <= it.size <= max_size

// A character in a costume.
pub data Look { character: Name, costume: Name }

pub Look is Ordered

pub fn Look.text(self) -> Text { "{@character} {@costume}" }

// The costume that holds what a character's costumes share.
const shared_costume: Name = "*"

pub fn Look.is_shared(self) -> Bool { @costume == shared_costume }

pub fn Look.shared(self) -> Look { Look { character: @character, costume: shared_costume } }

// One of a character's costumes, or all of them.
pub data Scope { character: Name, costume: Name? }

pub fn Scope.has(self, look: Look) -> Bool {
  look.character == @character and (@costume is none or @costume == look.costume)
}

pub fn Look.alone(self) -> Scope {
  claim every other: Look { result.has(other) == (other == self) }

  Scope { character: @character, costume: @costume }
}

// The costumes that approving this one can change.
pub fn Look.reach(self) -> Scope {
  claim every other: Look {
    result.has(other) == (other == self or (@costume == "*" and other.character == @character))
  }

  if @is_shared() { Scope { character: @character, costume: none } } else { @alone() }
}

// Reads a word that protocol.split has already given its one spelling.
pub fn parse(word: Str) -> Name? {
  for c in word.chars {
    if c.is_space() or c.is_unsafe_to_print() or c == '\u{FFFD}' { return none }
  }

  Name.of(word)
}

expect parse("葵") == "葵"
expect parse("a".repeat(64)) is not none
expect parse(each("", "a b", "a\u{1B}[2J", "\u{FFFD}", "a".repeat(65))) is none

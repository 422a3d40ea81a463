fn typed_name(word: Str) -> Name? { name.parse(fold(word)) }

expect typed_name("a\u{200B}oi") == "aoi"
expect typed_name("か\u{200B}\u{3099}") == "が"
expect typed_name("\u{200B}") is none

test "a name that the server shows can be typed back, and means the same" {
  letters: List<Text> = ["e", "E", "Ｅ", "İ", "Σ", "ß", "か", "ｶ", "葵", "\u{1100}", "\u{1161}"]
  accents: List<Text> = ["\u{301}", "\u{323}", "\u{345}", "\u{3099}", "\u{FF9E}"]
  invisibles: List<Text> = ["\u{200B}", "\u{34F}", "\u{AD}", "\u{E0100}"]
  pieces = letters + accents + invisibles
  for first in letters {
    for second in pieces {
      for third in pieces {
        shown = typed_name("{first}{second}{third}") else panic("each of these is a name")
        expect typed_name(shown) == shown
      }
    }
  }
}

fn every_char() -> List<Char> {
  List.filled_by(0x11_0000, code => Char.of(u32(code))).filter_map(c => c)
}

// Whether `other` is just another way to type this character.
fn is_variant(c: Char, other: Str) -> Bool {
  [twin] = other.char_list() else return false
  is_radical = unicode.category(c) is :other_symbol and unicode.script(c) is :han
  is_korean_letter = unicode.is_letter(c) and unicode.script(c) is :hangul

  // These half-width signs take one column in a terminal, and so do their full-width twins.
  is_narrow_sign = c is '￨'..='￮'
  unicode.char_width(twin) != unicode.char_width(c)
    or is_narrow_sign
    or is_radical
    or is_korean_letter
}

test "no character is read as a different one, such as a circled digit as a plain one" {
  set_time_limit(120s)
  misread = every_char().filter(c => {
    read_as = typed_name("{c}") else return false
    read_as != unicode.name_key("{c}") and not is_variant(c, read_as)
  })

  expect misread.first_items(10) == []
}

test "a name is the same in either width, and with a radical that a PDF gave in place of a kanji" {
  for code in 0x21..=0x7E {
    expect typed_name("{Char.of(u32(code + 0xFEE0)) else ' '}") == typed_name("{Char(u8(code))}")
  }

  (one, other) = each(
    ("ｶﾞｯﾂﾎﾟｰｽﾞ･ｦ", "ガッツポーズ・ヲ"),
    ("ｱﾞｾﾟ", "ア゛セ゜"),
    ("a￣", "a¯"),
    ("￥", "¥"),
    ("ﾡ", "ㄱ"),
    ("⽩⽬", "白目"),
  )
  expect typed_name(one) is some(name) and typed_name(other) == name
}

// Returns none if the line is refused.
fn request_in(line: Str) -> Request? {
  (verb, arguments) = split(line) catch _ { return none }
  parse(verb, arguments) catch _ { none }
}

test "an invisible character changes no request, wherever it is" {
  line = each(
    "SHOT 020",
    "DRAFT 蓮 私服",
    "DERIVE dusk",
    "DERIVE dusk #F0A080 90",
    "PICK dusk か\u{3099}み shadow #301828",
    "RESERVE #0000FF outline",
  )
  plain = request_in(line) else panic("each of these is a request")
  invisibles = every_char().filter(c => unicode.is_default_ignorable(c))
  for c in invisibles {
    for (at, _) in unicode.char_indices("{line} ") {
      expect (c, at, request_in("{line[..at]}{c}{line[at..]}")) == (c, at, some(plain))
    }

    expect request_in("{c} {line} {c}") == plain
  }
}

test "LOGIN ignores an invisible character, but its token is exact" {
  expect parse_login("\u{FEFF}LOG\u{200B}IN Ｔo\u{200B}ken") == "Ｔo\u{200B}ken"
}

fn typed_name(word: Str) -> Name? { name.parse(fold(word)) }

test "a name that the server shows can be typed back, and means the same" {
  letters: List<Text> = ["e", "E", "Ｅ", "İ", "Σ", "ß", "か", "ｶ", "葵", "\u{1100}", "\u{1161}"]
  accents: List<Text> = ["\u{301}", "\u{323}", "\u{345}", "\u{3099}", "\u{FF9E}"]
  invisibles: List<Text> = ["\u{200B}", "\u{34F}", "\u{AD}", "\u{E0100}"]
  pieces = letters + accents + invisibles
  for first in letters {
    for second in pieces {
      for third in pieces {
        shown = typed_name("{first}{second}{third}") else panic("each of these is a name")
        expect typed_name(shown) == shown
      }
    }
  }
}

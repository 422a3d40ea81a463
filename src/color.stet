// Colors, with 8 bits for each of red, green and blue.

pub type Color = distinct Int where 0 <= it <= 0xFF_FFFF

pub const black = Color(0x00_0000)
pub const white = Color(0xFF_FFFF)

pub type Channel = Int where 0 <= it <= 255

pub fn of_channels(red: Channel, green: Channel, blue: Channel) -> Color {
  Color(red * 0x1_0000 + green * 0x100 + blue)
}

pub fn Color.red(self) -> Channel { Int(self) / 0x1_0000 }
pub fn Color.green(self) -> Channel { Int(self) / 0x100 % 0x100 }
pub fn Color.blue(self) -> Channel { Int(self) % 0x100 }

// Reads "#RRGGBB" in either case. The "#" may be left out.
pub fn parse(word: Str) -> Color? {
  digits = word.trim_prefix("#")
  if digits.size != 6 { return none }
  Color.of(try digits.parse_digits(16))
}

pub fn Color.code(self) -> Text { "#{Int(self).hex(6).upper_ascii()}" }

// What a reserved color is kept for.
pub type Purpose = outline | transparency

pub type Reserved = Map<Color, Purpose>

expect parse("#0a0B0c") == Color(0x0A_0B0C)
expect parse("0A0B0C")?.code() == "#0A0B0C"
expect parse(each("", "#", "#FFF", "#1234567", "##123456", "#12345G", "+12345", "-12345")) is none

test "a color reads back from its code" (color: Color) { expect parse(color.code()) == color }

// The claims about replies rely on `code`, so this tries every value in every position.
test "a code has two capital digits for each channel" {
  digits = "0123456789ABCDEF"
  for value in 0..256 {
    pair = "{Char(digits[value / 16])}{Char(digits[value % 16])}"
    expect of_channels(value, 1, 2).code() == "#{pair}0102"
    expect of_channels(0, value, 2).code() == "#00{pair}02"
    expect of_channels(0, 0, value).code() == "#0000{pair}"
  }
}

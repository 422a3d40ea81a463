// How a lighting's colors are calculated from the normal ones. It's all in whole numbers, so every
// machine gets the same colors.
import ./color { Color }

pub type Percent = Int where 0 <= it <= 100

// A color is first mixed with its own gray until `saturation` of it is left, and then multiplied
// by `tint`.
pub data Light { tint: Color, saturation: Percent }

pub const neutral = Light { tint: color.white, saturation: 100 }

pub table preset(lighting: Str) -> Light? {
  "dusk"  => Light { tint: Color(0xF0_B496), saturation: 90 }
  "night" => Light { tint: Color(0x64_78B4), saturation: 60 }
  else    => none
}

pub fn Light.shine_on(self, normal: Color) -> Color {
  // Neutral light changes nothing, so the normal palette is exactly what the designer typed.
  claim if self == neutral { result == normal }

  // These are the weights of ITU-R BT.601.
  gray = (299 * normal.red() + 587 * normal.green() + 114 * normal.blue() + 500) / 1000
  color.of_channels(
    @light_channel(normal.red(), gray, @tint.red()),
    @light_channel(normal.green(), gray, @tint.green()),
    @light_channel(normal.blue(), gray, @tint.blue()),
  )
}

fn Light.light_channel(
  self,
  value: color.Channel,
  gray: color.Channel,
  tint: color.Channel,
) -> color.Channel {
  hundredths = value * @saturation + gray * (100 - @saturation)
  (hundredths * tint + 12_750) / 25_500  // rounded to the nearest
}

expect Light { tint: color.white, saturation: 0 }.shine_on(Color(0xFF_0000)) == Color(0x4C_4C4C)

expect Light { tint: Color(0x80_FF00), saturation: 100 }.shine_on(Color(0xFF_4040))
  == Color(0x80_4000)

expect preset("dusk")?.shine_on(color.white) == Color(0xF0_B496)
expect preset("night")?.shine_on(color.white) == Color(0x64_78B4)

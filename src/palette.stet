// The colors of one character in one costume, under one lighting.
import ./color { Color }
import ./name { Name }

pub type Tone = base | shadow | highlight

pub data Tones { base: Color, shadow: Color, highlight: Color }

pub fn Tones.get(self, tone: Tone) -> Color {
  match tone {
    :base => @base
    :shadow => @shadow
    :highlight => @highlight
  }
}

pub fn Tones.codes(self) -> Text { "{@base.code()} {@shadow.code()} {@highlight.code()}" }

// The parts are in the order that the designer added them.
pub data Palette { parts: Map<Name, Tones> }

pub fn Palette.color(self, part: Name, tone: Tone) -> Color? { @parts.get(part)?.get(tone) }

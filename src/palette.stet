// The colors of one character in one costume, under one lighting.
import ./color { Color, Reserved }
import ./name { Name }

pub type Tone = base | shadow | highlight

pub data Tones { base: Color, shadow: Color, highlight: Color }

pub fn Tones.get(self, tone: Tone) -> Color {
  match tone {
    :base => @base
    :shadow => @shadow
    :highlight => @highlight
  }
}

pub fn Tones.codes(self) -> Text { "{@base.code()} {@shadow.code()} {@highlight.code()}" }

// The parts are in the order that the designer added them.
pub data Palette { parts: Map<Name, Tones> }

pub fn Palette.color(self, part: Name, tone: Tone) -> Color? { @parts.get(part)?.get(tone) }

// Returns every part and tone that has exactly this color.
pub fn Palette.uses_of(self, color: Color) -> List<(Name, Tone)> {
  claim every part: Name, tone: Tone { result.has((part, tone)) == (@color(part, tone) == color) }

  var found = List<(Name, Tone)>()
  for part, tones in @parts {
    invariant every done: Name, tone: Tone {
      found.has((done, tone)) == (not _rest.has(done) and @color(done, tone) == color)
    }

    if tones.base == color { found.push((part, :base)) }
    if tones.shadow == color { found.push((part, :shadow)) }
    if tones.highlight == color { found.push((part, :highlight)) }
  }

  found
}

// ## Marks

// Two parts that the designer has marked as distinct. They're in order, so a mark has one spelling.
pub data Mark { first: Name, second: Name } where first < second

pub fn Mark.between(a: Name, b: Name) -> Mark? {
  if a < b {
    Mark { first: a, second: b }
  } else if b < a {
    Mark { first: b, second: a }
  } else {
    none
  }
}

// ## Changes

// `now` is none if the part has been removed.
pub data Change { part: Name, tone: Tone, was: Color, now: Color? }

// Gaining a part changes no color.
pub spec fn Palette.has_colors_of(self, earlier: Palette) -> Bool {
  every part, tones in earlier.parts { @parts.get(part) == tones }
}

pub spec fn Change.is_between(self, earlier: Palette, later: Palette) -> Bool {
  earlier.color(@part, @tone) == @was and later.color(@part, @tone) == @now and @now != @was
}

pub fn Palette.changes_to(self, later: Palette) -> List<Change> {
  claim result.is_empty() == later.has_colors_of(self)
  claim every change: Change { result.has(change) == change.is_between(self, later) }

  var found = List<Change>()
  for part, tones in @parts {
    invariant every change: Change {
      found.has(change) == (not _rest.has(change.part) and change.is_between(self, later))
    }

    invariant found.is_empty()
      == every done, its in @parts { _rest.has(done) or later.parts.get(done) == its }

    spec earlier = found
    for at, tone in Tone.all {
      invariant every change: Change {
        found.has(change)
          == (earlier.has(change)
            or (change.part == part and Int(change.tone) < at and change.is_between(self, later)))
      }

      invariant found.is_empty()
        == (earlier.is_empty()
          and every done in Tone.all[..at] { later.color(part, done) == tones.get(done) })

      was = tones.get(tone)
      now = later.color(part, tone)
      if now != was { found.push(Change { part, tone, was, now }) }
    }
  }

  found
}

// ## The rules for an approved palette
// Claims and the store's rules use these. Approval finds its conflicts without them, so that one
// slip can't be in both.

pub fn Tones.avoids(self, reserved: Reserved) -> Bool {
  not reserved.has(@base) and not reserved.has(@shadow) and not reserved.has(@highlight)
}

pub fn Tones.has(self, color: Color) -> Bool {
  color == @base or color == @shadow or color == @highlight
}

pub fn Tones.is_apart_from(self, other: Tones) -> Bool {
  not other.has(@base) and not other.has(@shadow) and not other.has(@highlight)
}

pub fn Palette.avoids(self, reserved: Reserved) -> Bool {
  every _, tones in @parts { tones.avoids(reserved) }
}

pub fn Palette.keeps_apart(self, marks: [Mark]) -> Bool {
  marks.all(mark => match (@parts.get(mark.first), @parts.get(mark.second)) {
    (some(first), some(second)) => first.is_apart_from(second)
    else => true
  })
}

// This says what those two rules mean to a painter, whichever parts and tones they look up.
pub proof fn what_the_rules_mean(palette: Palette, reserved: Reserved, marks: [Mark]) {
  require palette.avoids(reserved), palette.keeps_apart(marks)
  claim every part: Name, tone: Tone {
    if palette.color(part, tone) is some(color) { not reserved.has(color) }
  }

  claim every mark in marks {
    every a: Tone, b: Tone {
      if palette.color(mark.first, a) is some(color) { palette.color(mark.second, b) != color }
    }
  }
}

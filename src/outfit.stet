// A costume's own design together with what its character's costumes share. Its palettes are
// calculated from this.
import ./color { Color, Reserved }
import ./design { Design, normal, Spot }
import ./light { Light }
import ./name { Name }
import ./palette { Mark, Palette, Tone, Tones }

// `shared` is empty for `*` itself, and for a character who has no approved `*`.
pub data Outfit { own: Design, shared: Design }

pub fn Outfit.has_lighting(self, lighting: Name) -> Bool { @own.has_lighting(lighting, @shared) }

// The shared ones come first, and an exception keeps the place of the one that it replaces.
pub fn Outfit.lightings(self) -> Set<Name> {
  claim every lighting: Name { result.has(lighting) == @has_lighting(lighting) }

  Set.of(@shared.lightings.keys() + @own.lightings.keys())
}

// The shared ones come first, and one that both designs have is listed once.
pub fn Outfit.marks(self) -> List<Mark> {
  claim every mark: Mark {
    result.has(mark) == (@shared.marks.has(mark) or @own.marks.has(mark))
  }

  Set.of(@shared.marks + @own.marks).keys()
}

// The shared parts that the costume has replaced with its own, and then the lightings.
pub fn Outfit.exceptions(self) -> List<Name> {
  @shared.parts.keys().filter(part => @own.parts.has(part))
    + @shared.lightings.keys().filter(name => @shared.derives(name) and @own.lightings.has(name))
}

pub fn Outfit.is_picked(self, spot: Spot) -> Bool {
  if @own.parts.has(spot.part) { @own.picks.has(spot) } else { @shared.picks.has(spot) }
}

// ## Palettes

// Whether the palette has each color that was picked by hand for this lighting, apart from the
// shared picks of a part that the costume has replaced.
pub spec fn Outfit.picks_are_in(self, lighting: Name, palette: Palette) -> Bool {
  every spot, color in @own.picks {
    if spot.lighting == lighting { palette.color(spot.part, spot.tone) == color }
  }
    and every spot, color in @shared.picks {
      if spot.lighting == lighting and not @own.parts.has(spot.part) {
        palette.color(spot.part, spot.tone) == color
      }
    }
}

pub spec fn Outfit.marks_hold_in(self, palette: Palette) -> Bool {
  palette.keeps_apart(@own.marks) and palette.keeps_apart(@shared.marks)
}

pub proof fn marks_hold_together(outfit: Outfit, marks: [Mark], palette: Palette) {
  require every mark: Mark {
    marks.has(mark) == (outfit.shared.marks.has(mark) or outfit.own.marks.has(mark))
  }

  claim palette.keeps_apart(marks) == outfit.marks_hold_in(palette)
}

pub spec fn Outfit.breaks_a_rule(self, reserved: Reserved) -> Bool {
  any lighting: Name {
    @has_lighting(lighting)
      and not (@calculate(lighting).avoids(reserved) and @marks_hold_in(@calculate(lighting)))
  }
}

// The color at a spot is the one that was picked, or else its normal color under that light. The
// design that the part comes from supplies all three, and borrows a light only if it has none.
spec fn Outfit.color_at(self, spot: Spot) -> Color? {
  (own_light, shared_light) =
    (@own.lightings.get(spot.lighting), @shared.lightings.get(spot.lighting))
  if @own.parts.get(spot.part) is some(tones) {
    @own.picks.get(spot) else (try (own_light else shared_light)).shine_on(tones.get(spot.tone))
  } else {
    tones = try @shared.parts.get(spot.part)
    @shared.picks.get(spot) else (try (shared_light else own_light)).shine_on(tones.get(spot.tone))
  }
}

// **Copies.** Each of the costume's own parts gets its color in `from`, unless it was picked by
// hand in `to`. No color in another lighting changes.
pub proof fn a_copy_looks_alike(before: Outfit, own: Design, from: Name, to: Name, spot: Spot) {
  require own.is_after(before.own, :copy_lighting(from, to), before.shared)

  spec now = Outfit { ..before, own }.color_at(spot)
  claim if spot.lighting != to or before.is_picked(spot) {
    now == before.color_at(spot)
  } else if own.parts.has(spot.part) {
    now == before.color_at(Spot { ..spot, lighting: from })
  }
}

// Whether every part has the same colors in both lightings, picked or not.
pub spec fn Outfit.looks_the_same_in(self, one: Name, other: Name) -> Bool {
  every part: Name, tone: Tone {
    @color_at(Spot { lighting: one, part, tone }) == @color_at(Spot { lighting: other, part, tone })
  }
}

// Whether the palette has this outfit's colors for the lighting, and no others.
pub spec fn Outfit.gives(self, lighting: Name, palette: Palette) -> Bool {
  every part: Name, tone: Tone {
    palette.color(part, tone) == @color_at(Spot { lighting, part, tone })
  }
}

pub fn Outfit.calculate(self, lighting: Name) -> Palette {
  require @has_lighting(lighting)

  // **Hand picks.** No light and no normal color has any effect on a hand-picked color.
  claim @picks_are_in(lighting, result)
  claim @gives(lighting, result)

  // The normal palette is exactly what the designer typed.
  claim if lighting == normal {
    every part: Name {
      result.parts.get(part) == (@own.parts.get(part) else @shared.parts.get(part))
    }
  }

  var parts = Map<Name, Tones>()
  paint(edit parts, @shared, lighting, light_for(@shared, @own, lighting))
  paint(edit parts, @own, lighting, light_for(@own, @shared, lighting))
  Palette { parts }
}

pub fn Outfit.has_same_colors(self, one: Name, other: Name) -> Bool {
  require @has_lighting(one), @has_lighting(other)
  claim result == @looks_the_same_in(one, other)

  @calculate(one) == @calculate(other)
}

fn light_for(design: Design, other: Design, lighting: Name) -> Light {
  require design.has_lighting(lighting, other)

  design.lightings.get(lighting) else other.lightings[lighting]
}

// Adds the design's parts. One that's already there is replaced, and keeps its place.
fn paint(edit parts: Map<Name, Tones>, design: Design, lighting: Name, light: Light) {
  claim every part: Name {
    parts.get(part)
      == if design.parts.has(part) {
        some(tones_under(design, lighting, light, part))
      } else {
        (old parts).get(part)
      }
  }

  for part, _ in design.parts {
    invariant every done: Name {
      parts.get(done)
        == if design.parts.has(done) and not _rest.has(done) {
          some(tones_under(design, lighting, light, done))
        } else {
          (old parts).get(done)
        }
    }

    parts[part] = tones_under(design, lighting, light, part)
  }
}

fn tones_under(design: Design, lighting: Name, light: Light, part: Name) -> Tones {
  require design.parts.has(part)

  Tones { base, shadow, highlight } = design.parts[part]
  picks = design.picks
  Tones {
    base: picks.get(Spot { lighting, part, tone: :base }) else light.shine_on(base),
    shadow: picks.get(Spot { lighting, part, tone: :shadow }) else light.shine_on(shadow),
    highlight: picks.get(Spot { lighting, part, tone: :highlight }) else light.shine_on(highlight),
  }
}

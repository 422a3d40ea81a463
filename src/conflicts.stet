// Finds what stops a palette from being approved.
import ./color { Color, Purpose, Reserved }
import ./name { Look, Name }
import ./palette { Mark, Palette, Tone, Tones }
import ./rejection { Rejection }

pub type Conflict =
  | reserved(part: Name, tone: Tone, color: Color, purpose: Purpose)
  | same(mark: Mark, first_tone: Tone, second_tone: Tone, color: Color)

// How CHECK and APPROVE tell of a conflict in the costume that approving `look` has reached.
pub fn Conflict.row(self, look: Look, reached: Look, lighting: Name) -> Text {
  label = if look.is_shared() { "{reached.costume} " } else { "" }
  "{label}{lighting} {@text()}"
}

// What APPROVE says of the first of CHECK's rows.
pub fn refusal(row: Str) -> Rejection { Rejection(:conflict, "{row}, and CHECK lists any others") }

fn Conflict.text(self) -> Text {
  match self {
    :reserved(part, tone, color, purpose) => "{color.code()} {part} {tone.name} is {purpose.name}"
    :same(mark, first_tone, second_tone, color) =>
      "{color.code()} {mark.first} {first_tone.name} equals {mark.second} {second_tone.name}"
  }
}

spec fn Conflict.is_in(self, palette: Palette, reserved: Reserved, marks: [Mark]) -> Bool {
  match self {
    :reserved(part, tone, color, purpose) =>
      palette.color(part, tone) == color and reserved.get(color) == purpose
    :same(mark, first_tone, second_tone, color) => marks.has(mark)
      and palette.color(mark.first, first_tone) == color
      and palette.color(mark.second, second_tone) == color
  }
}

pub fn find(palette: Palette, reserved: Reserved, marks: [Mark]) -> List<Conflict> {
  // Every palette that breaks a rule has a conflict, and no other does.
  claim result.is_empty() == (palette.avoids(reserved) and palette.keeps_apart(marks))

  // The designer is told of every color that breaks one, and of no other.
  claim every conflict: Conflict {
    result.has(conflict) == conflict.is_in(palette, reserved, marks)
  }

  var found = List<Conflict>()
  for part, tones in palette.parts {
    invariant found.is_empty()
      == every done, its in palette.parts { _rest.has(done) or its.avoids(reserved) }

    invariant every conflict: Conflict {
      found.has(conflict)
        == (conflict is :reserved(done, _, _, _)
          and not _rest.has(done)
          and conflict.is_in(palette, reserved, marks))
    }

    found.append(reserved_tones(part, tones, reserved))
  }

  for at, mark in marks {
    invariant found.is_empty() == (palette.avoids(reserved) and palette.keeps_apart(marks[..at]))
    invariant every conflict: Conflict {
      found.has(conflict) == conflict.is_in(palette, reserved, marks[..at])
    }

    if palette.parts.get(mark.first) is some(first)
        and palette.parts.get(mark.second) is some(second) {
      found.append(equal_tones(mark, first, second))
    }
  }

  found
}

fn reserved_tones(part: Name, tones: Tones, reserved: Reserved) -> List<Conflict> {
  claim result.is_empty() == tones.avoids(reserved)
  claim every conflict: Conflict {
    result.has(conflict)
      == (conflict is :reserved(its, tone, color, purpose)
        and its == part
        and tones.get(tone) == color
        and reserved.get(color) == purpose)
  }

  var found = List<Conflict>()
  for tone in Tone.all {
    color = tones.get(tone)
    if reserved.get(color) is some(purpose) { found.push(:reserved(part, tone, color, purpose)) }
  }

  found
}

fn equal_tones(mark: Mark, first: Tones, second: Tones) -> List<Conflict> {
  claim result.is_empty() == first.is_apart_from(second)
  claim every conflict: Conflict {
    result.has(conflict)
      == (conflict is :same(its, a, b, color)
        and its == mark
        and first.get(a) == color
        and second.get(b) == color)
  }

  var found = List<Conflict>()
  for first_tone in Tone.all {
    color = first.get(first_tone)
    for second_tone in Tone.all {
      if second.get(second_tone) == color {
        found.push(:same(mark, first_tone, second_tone, color))
      }
    }
  }

  found
}

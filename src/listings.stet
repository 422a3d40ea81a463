// The rows of the replies that are lists.
import ./design { Design, Spot }
import ./name { Name }
import ./palette { Tone }
import ./state { State }

pub fn reserved(state: State) -> List<Text> {
  state.reserved.map((color, purpose) => "{color.code()} {purpose.name}")
}

pub fn drafts(state: State) -> List<Text> { state.drafts.all().map(row => row.key().text()) }

// A draft's palette, with a star after each hand-picked color.
pub fn preview(design: Design, lighting: Name) -> List<Text> {
  design.check_has_lighting(lighting)
  design.calculate(lighting).parts.map((part, tones) => {
    codes = Tone.all.map(tone => {
      star = if design.picks.has(Spot { lighting, part, tone }) { "*" } else { "" }
      "{tones.get(tone).code()}{star}"
    })

    "{part} {codes.join(" ")}"
  })
}

// The commands that would build this design, so that they can be pasted into another draft.
pub fn review(draft: Design) -> List<Text> {
  var rows = draft.parts.map((part, tones) => "PART {part} {tones.codes()}")
  for lighting, light in draft.lightings {
    if lighting == design.normal { continue }
    rows.push("DERIVE {lighting} {light.tint.code()} {light.saturation}")
  }

  for spot, color in draft.picks {
    rows.push("PICK {spot.lighting} {spot.part} {spot.tone.name} {color.code()}")
  }

  rows
}

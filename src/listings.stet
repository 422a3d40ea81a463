// Words the rows of the lists that show what's saved.
import ./book { PaletteId }
import ./design { Design, Spot }
import ./drafts { Approval }
import ./name { Look, Name }
import ./outdated
import ./outfit { Outfit }
import ./palette { Palette, Tone }
import ./rejection { Rejection }
import ./shot { Shot, Stage }
import ./state { ShotId, State }

pub fn episodes(state: State) -> List<Text> {
  var rows = List<Text>(), first_shots = state.shots.all().limit(1).keys()
  while first_shots.first() is some((episode, _)) {
    rows.push(episode)
    first_shots = state.shots.all().after(episode).limit(1).keys()
  }

  rows
}

pub fn shots(state: State, episode: Name) -> List<Text> {
  state.shots.all().under(episode).map(row => shot_row(row.key().1, row.value()))
}

pub fn shot_row(name: Name, shot: Shot) -> Text { "{name} {shot.stage.name} {shot.plan.lighting}" }

pub fn characters(shot: Shot) -> List<Text> {
  shot.plan.costumes.map((character, _) => character_row(character, shot))
}

// A planned shot has no version yet.
pub fn character_row(character: Name, shot: Shot) -> Text {
  shot.palette_id(character)?.text()
    else "{character} {shot.plan.costumes[character]} {shot.plan.lighting} -"
}

pub fn outdated_shots(state: State, look: Look) -> List<Text> {
  if not state.book.designs.has(look) {
    fail Rejection(:missing, "{look.text()} hasn't been approved")
  }

  [Stage.open, Stage.finished].flat_map(
    stage => outdated.shots(state, look.alone(), stage).map(id => {
      "{describe_use(id, palette_used(state, id, look))} {stage.name}"
    })
  )
}

// When `look` is `*`, a row ends with the shot's costume.
pub spec fn is_approval_row(
  row: Text,
  id: ShotId,
  look: Look,
  used: PaletteId,
  is_new: Bool,
) -> Bool {
  age = if is_new { "new" } else { "earlier" }
  if look.is_shared() {
    row == "{id.0} {id.1} {used.lighting} v{used.version} {age} {used.look.costume}"
  } else {
    row == "{id.0} {id.1} {used.lighting} v{used.version} {age}"
  }
}

pub fn approval_shots(state: State, look: Look, approval: Approval) -> List<Text> {
  claim result.size == approval.finished_shots.size
  claim every i, id in approval.finished_shots {
    state.shots.row(id)?.palette_id(look.character) is some(used)
      and is_approval_row(result[i], id, look, used, any newest in approval.added {
        outdated.is_due_to(state.book, used, newest)
      })
  }

  newly_outdated = outdated.palettes_due_to(state.book, approval.added)
  approval.finished_shots.map(id => {
    used = palette_used(state, id, look)
    row = "{describe_use(id, used)} {if newly_outdated.has(used) { "new" } else { "earlier" }}"
    if look.is_shared() { "{row} {used.look.costume}" } else { row }
  })
}

fn palette_used(state: State, id: ShotId, look: Look) -> PaletteId {
  state.shots.get(id)?.palette_id(look.character) else panic("an outdated shot has a palette")
}

fn describe_use(id: ShotId, used: PaletteId) -> Text {
  "{id.0} {id.1} {used.lighting} v{used.version}"
}

pub fn reserved(state: State) -> List<Text> {
  state.book.reserved.map((color, purpose) => "{color.code()} {purpose.name}")
}

pub fn palettes(state: State) -> List<Text> {
  state.book.newest.all().map(row => {
    (look, lighting) = row.key()
    PaletteId { look, lighting, version: row.value() }.text()
  })
}

pub fn parts(palette: Palette) -> List<Text> {
  palette.parts.map((part, tones) => "{part} {tones.codes()}")
}

pub fn draft_names(state: State) -> List<Text> { state.drafts.all().map(row => row.key().text()) }

// A draft's palette, with a star after each hand-picked color.
pub fn preview(outfit: Outfit, lighting: Name) -> List<Text> {
  outfit.own.check_has_lighting(lighting, outfit.shared)
  outfit.calculate(lighting).parts.map((part, tones) => {
    codes = Tone.all.map(tone => {
      star = if outfit.is_picked(Spot { lighting, part, tone }) { "*" } else { "" }
      "{tones.get(tone).code()}{star}"
    })

    "{part} {codes.join(" ")}"
  })
}

// The commands that would build this design, so that they can be pasted into another draft.
pub fn review(draft: Design) -> List<Text> {
  var rows = draft.parts.map((part, tones) => "PART {part} {tones.codes()}")
  for lighting, light in draft.lightings {
    if lighting == design.normal { continue }
    rows.push("DERIVE {lighting} {light.tint.code()} {light.saturation}")
  }

  for spot, color in draft.picks {
    rows.push("PICK {spot.lighting} {spot.part} {spot.tone.name} {color.code()}")
  }

  rows + draft.marks.map(mark => "DISTINCT {mark.first} {mark.second}")
}

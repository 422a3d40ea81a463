// Answers a painter's questions about one approved palette.
import ./book { PaletteId }
import ./listings
import ./outdated
import ./protocol { Lookup }
import ./rejection { Rejection }
import ./reply
import ./state { State }

pub fn answer(state: State, id: PaletteId, lookup: Lookup) -> Text {
  palette = state.book.palette(id)
  match lookup {
    :color(part, tone) => {
      tones =
        palette.parts.get(part) else fail Rejection(:missing, "{id.text()} has no part {part}")
      reply.ok(if tone is some(chosen) { tones.get(chosen).code() } else { tones.codes() })
    }
    :which(color) => reply.list(
      palette.uses_of(color).map(((part, tone)) => "{part} {tone.name}"),
      heading: state.book.reserved.get(color)?.name else "",
    )
    :palette => reply.list(listings.parts(palette), heading: id.text())
    :changes => reply.list(outdated.changes(state.book, id).map(change => {
      "{change.part} {change.tone.name} {change.was.code()} {change.now?.code() else "removed"}"
    }))
  }
}

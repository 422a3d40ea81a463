// Answers a painter's questions about one approved palette.
import ./book { Book, PaletteId }
import ./listings
import ./outdated
import ./protocol { Lookup }
import ./rejection { Rejection }
import ./reply
import ./state { State }

// **Lookups.** Whether this is the reply to a lookup in that palette.
pub spec fn is_answer(text: Text, book: Book, id: PaletteId, lookup: Lookup) -> Bool {
  palette = book.palettes.row(id) else return false
  match lookup {
    :color(part, tone) => palette.parts.get(part) is some(tones) and match tone {
      some(:base) => text == "OK {tones.base.code()}\n"
      some(:shadow) => text == "OK {tones.shadow.code()}\n"
      some(:highlight) => text == "OK {tones.highlight.code()}\n"
      none => text == "OK {tones.base.code()} {tones.shadow.code()} {tones.highlight.code()}\n"
    }
    :which(color) => reply.is_list(
      text.bytes,
      palette.uses_of(color).map(((part, tone)) => "{part} {tone.name}"),
      (book.reserved.get(color)?.name else "").bytes,
    )
    :palette => reply.is_list(
      text.bytes,
      palette.parts.entry_list().map(entry => {
        tones = entry.value
        "{entry.key} {tones.base.code()} {tones.shadow.code()} {tones.highlight.code()}"
      }),
      id.text().bytes,
    )
    :changes => reply.is_list(
      text.bytes,
      outdated.changes(book, id).map(change => {
        "{change.part} {change.tone.name} {change.was.code()} {change.now?.code() else "removed"}"
      }),
      "".bytes,
    )
  }
}

pub fn answer(state: State, id: PaletteId, lookup: Lookup) -> Text {
  claim if succeeds { is_answer(result, state.book, id, lookup) }

  // Only a part that the palette doesn't have is refused.
  claim if fails {
    lookup is :color(part, _) and state.book.palettes.row(id)?.parts.has(part) == false
  }

  palette = state.book.palette(id)
  match lookup {
    :color(part, tone) => {
      tones =
        palette.parts.get(part) else fail Rejection(:missing, "{id.text()} has no part {part}")
      reply.ok(if tone is some(chosen) { tones.get(chosen).code() } else { tones.codes() })
    }
    :which(color) => reply.list(
      palette.uses_of(color).map(((part, tone)) => "{part} {tone.name}"),
      heading: state.book.reserved.get(color)?.name else "",
    )
    :palette => reply.list(listings.parts(palette), heading: id.text())
    :changes => reply.list(outdated.changes(state.book, id).map(change => {
      "{change.part} {change.tone.name} {change.was.code()} {change.now?.code() else "removed"}"
    }))
  }
}

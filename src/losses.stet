// Finds the shared marks that would go with a part that `*` drops, though a costume still has both
// of their parts.
import ./design { Design }
import ./name { Look, Name }
import ./palette { Mark }
import ./state { State }

pub data Loss { costume: Name, mark: Mark }

pub fn Loss.text(self) -> Text { "{@costume} loses {@mark.first} {@mark.second}" }

// Whether the costume has both of the mark's parts, and no such mark of its own.
spec fn is_unmarked(own: Design?, mark: Mark, shared: Design) -> Bool {
  own is some(design)
    and design.has_part(mark.first, shared)
    and design.has_part(mark.second, shared)
    and not design.marks.has(mark)
}

// Whether the costume, approved or drafted, would lose the mark if this design were approved.
pub spec fn Loss.would_happen(self, state: State, look: Look, shared: Design) -> Bool {
  other = Look { character: look.character, costume: @costume }
  look.is_shared()
    and state.book.shared_with(other).marks.has(@mark)
    and not (shared.parts.has(@mark.first) and shared.parts.has(@mark.second))
    and (is_unmarked(state.book.designs.row(other), @mark, shared)
      or is_unmarked(state.drafts.row(other)?.design, @mark, shared))
}

// Returns what would be lost if this design were approved for `look`, sorted and once each. There
// can be millions, so it stops after the costume that brings the count to `wanted`.
pub fn find(state: State, look: Look, shared: Design, wanted: Int) -> List<Loss> {
  claim every loss in result { loss.would_happen(state, look, shared) }
  claim result.size >= wanted or every loss: Loss {
    if loss.would_happen(state, look, shared) { result.has(loss) }
  }

  if not look.is_shared() { return [] }
  approved = state.book.designs.get(look) else return []
  dropped = approved.marks.filter(
    mark => not shared.parts.has(mark.first) or not shared.parts.has(mark.second)
  )
  if dropped.is_empty() { return [] }

  costumes = Set.of((state.book.designs.all().keys() + state.drafts.all().keys()).sorted())
  var found = Set<Loss>()
  for other in costumes {
    invariant every loss: Loss {
      found.has(loss)
        == (loss.would_happen(state, look, shared)
          and not _rest.has(Look { character: look.character, costume: loss.costume }))
    }

    if found.size >= wanted { break }
    if other.character != look.character or other == look { continue }
    if state.book.designs.get(other) is some(design) {
      add_lost(edit found, other.costume, design, shared, dropped)
    }

    if state.drafts.get(other) is some(draft) {
      add_lost(edit found, other.costume, draft.design, shared, dropped)
    }
  }

  found.keys().sorted_by(loss => (loss.costume[..], loss.mark.first[..], loss.mark.second[..]))
}

fn add_lost(edit found: Set<Loss>, costume: Name, own: Design, shared: Design, dropped: [Mark]) {
  claim every loss: Loss {
    found.has(loss)
      == ((old found).has(loss)
        or (loss.costume == costume
          and dropped.has(loss.mark)
          and is_unmarked(own, loss.mark, shared)))
  }

  own_marks = Set.of(own.marks)
  for mark in dropped {
    if own_marks.has(mark) { continue }
    if own.has_part(mark.first, shared) and own.has_part(mark.second, shared) {
      found.add(Loss { costume, mark })
    }
  }
}

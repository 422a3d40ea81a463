// Finds the parts that a design for `*` leaves out, though a costume's own mark relies on them.
import ./design { Design }
import ./name { Look, Name }
import ./state { State }

pub data Need { costume: Name, part: Name }

pub Need is Ordered

pub fn Need.text(self) -> Text { "{@costume} needs {@part}" }

spec fn would_lose(own: Design?, part: Name, shared: Design) -> Bool {
  own is some(design)
    and not design.has_part(part, shared)
    and any mark in design.marks { mark.first == part or mark.second == part }
}

// Whether the costume has a mark, approved or drafted, that this design would leave without the
// part.
pub spec fn Need.is_unmet(self, state: State, look: Look, shared: Design) -> Bool {
  other = Look { character: look.character, costume: @costume }
  look.is_shared()
    and other != look
    and (would_lose(state.book.designs.row(other), @part, shared)
      or would_lose(state.drafts.row(other)?.design, @part, shared))
}

// Whether each mark of the costumes that build on `look` has both its parts with this design.
pub spec fn are_met(state: State, look: Look, shared: Design) -> Bool {
  every other: Look {
    if other != look and look.reach().has(other) {
      (if state.book.designs.row(other) is some(own) { own.has_marked_parts(shared) })
        and (if state.drafts.row(other) is some(draft) { draft.design.has_marked_parts(shared) })
    }
  }
}

pub proof fn none_unmet_means_met(state: State, look: Look, shared: Design) {
  require every need: Need { not need.is_unmet(state, look, shared) }
  claim are_met(state, look, shared)

  prove every other: Look, part: Name {
    if other != look and look.reach().has(other) {
      not would_lose(state.book.designs.row(other), part, shared)
        and not would_lose(state.drafts.row(other)?.design, part, shared)
    }
  } by {
    prove not Need { costume: other.costume, part }.is_unmet(state, look, shared)
  }
}

// Returns what would be lost if this design were approved for `look`, sorted and once each.
pub fn unmet(state: State, look: Look, shared: Design) -> List<Need> {
  claim every need: Need { result.has(need) == need.is_unmet(state, look, shared) }

  if not look.is_shared() { return [] }
  costumes = Set.of(state.book.designs.all().keys() + state.drafts.all().keys())
  var found = Set<Need>()
  for other in costumes {
    invariant every need: Need {
      found.has(need)
        == (need.is_unmet(state, look, shared)
          and not _rest.has(Look { character: look.character, costume: need.costume }))
    }

    if other.character != look.character or other == look { continue }
    if state.book.designs.get(other) is some(design) {
      add_lost(edit found, other.costume, design, shared)
    }

    if state.drafts.get(other) is some(draft) {
      add_lost(edit found, other.costume, draft.design, shared)
    }
  }

  found.keys().sorted()
}

fn add_lost(edit found: Set<Need>, costume: Name, own: Design, shared: Design) {
  claim every need: Need {
    found.has(need)
      == ((old found).has(need) or (need.costume == costume and would_lose(own, need.part, shared)))
  }

  for mark in own.marks {
    if not own.has_part(mark.first, shared) { found.add(Need { costume, part: mark.first }) }
    if not own.has_part(mark.second, shared) { found.add(Need { costume, part: mark.second }) }
  }
}

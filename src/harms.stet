// Finds what a design for `*` would do to the marks of the costumes that build on it, by leaving
// out a part.
import ./design { Design }
import ./name { Look, Name }
import ./palette { Mark }
import ./state { State }

pub type Kind =
  | needs(part: Name)  // One of the costume's own marks would be left without this part.
  | loses(mark: Mark)  // This shared mark would end, though the costume still has both its parts.

pub data Harm { costume: Name, kind: Kind }

pub fn Harm.text(self) -> Text {
  match @kind {
    :needs(part) => "{@costume} needs {part}"
    :loses(mark) => "{@costume} loses {mark.first} {mark.second}"
  }
}

fn Harm.sort_key(self) -> (Str, Str, Str) {
  match @kind {
    :needs(part) => (@costume, part, "")
    :loses(mark) => (@costume, mark.first, mark.second)
  }
}

// For a need, one of the design's marks lacks the part. For a loss, the design has both of the
// mark's parts, and no such mark of its own.
spec fn Kind.applies_to(self, own: Design?, shared: Design) -> Bool {
  own is some(design) and match self {
    :needs(part) => not design.has_part(part, shared)
      and any mark in design.marks { mark.first == part or mark.second == part }
    :loses(mark) => design.has_part(mark.first, shared)
      and design.has_part(mark.second, shared)
      and not design.marks.has(mark)
  }
}

spec fn Harm.applies_in(self, state: State, look: Look, shared: Design) -> Bool {
  other = Look { character: look.character, costume: @costume }
  other != look
    and (@kind.applies_to(state.book.designs.row(other), shared)
      or @kind.applies_to(state.drafts.row(other)?.design, shared))
}

// Whether approving `shared` for `look` would do this to the costume, approved or drafted.
pub spec fn Harm.would_happen(self, state: State, look: Look, shared: Design) -> Bool {
  other = Look { character: look.character, costume: @costume }
  look.is_shared()
    and @applies_in(state, look, shared)
    and if @kind is :loses(mark) {
      state.book.shared_with(other).marks.has(mark)
        and not (shared.parts.has(mark.first) and shared.parts.has(mark.second))
    }
}

// Returns every need and then the losses, each sorted and once each. There can be millions of
// losses, so it stops after the costume that brings the whole count to `wanted`.
pub fn find(state: State, look: Look, shared: Design, wanted: Int) -> List<Harm> {
  claim every harm in result { harm.would_happen(state, look, shared) }
  claim every harm: Harm {
    if harm.would_happen(state, look, shared) and (harm.kind is :needs(_) or result.size < wanted) {
      result.has(harm)
    }
  }

  if not look.is_shared() { return [] }
  needs = search_costumes(state, look, shared, :needs)
  approved = state.book.designs.get(look) else return needs
  dropped = approved.marks.filter(
    mark => not shared.parts.has(mark.first) or not shared.parts.has(mark.second)
  )
  if dropped.is_empty() { return needs }
  needs + search_costumes(state, look, shared, :losses(dropped, wanted - needs.size))
}

// `dropped` is the shared marks that would go with their parts.
type Search = needs | losses(dropped: List<Mark>, wanted: Int)

spec fn Search.covers(self, kind: Kind) -> Bool {
  match self {
    :needs => kind is :needs(_)
    :losses(dropped, _) => kind is :loses(mark) and dropped.has(mark)
  }
}

// Searches the approved design and the draft of each of the character's other costumes.
fn search_costumes(state: State, look: Look, shared: Design, search: Search) -> List<Harm> {
  claim every harm in result {
    search.covers(harm.kind) and harm.applies_in(state, look, shared)
  }

  claim (search is :losses(_, wanted) and result.size >= wanted) or every harm: Harm {
    if search.covers(harm.kind) and harm.applies_in(state, look, shared) { result.has(harm) }
  }

  looks = state.book.designs.all().keys() + state.drafts.all().keys()
  costumes = Set.of(looks.filter(other => other.character == look.character).sorted())
  var found = Set<Harm>()
  for other in costumes {
    invariant every harm: Harm {
      found.has(harm)
        == (search.covers(harm.kind)
          and harm.applies_in(state, look, shared)
          and not _rest.has(Look { character: look.character, costume: harm.costume }))
    }

    if search is :losses(_, wanted) and found.size >= wanted { break }
    if other == look { continue }
    _ = state.book.designs.read(
      other,
      own => add_harms(edit found, other.costume, own, shared, search),
    )
    _ = state.drafts.read(
      other,
      draft => add_harms(edit found, other.costume, draft.design, shared, search),
    )
  }

  found.keys().sorted_by(harm => harm.sort_key())
}

fn add_harms(edit found: Set<Harm>, costume: Name, own: Design, shared: Design, search: Search) {
  claim every harm: Harm {
    found.has(harm)
      == ((old found).has(harm)
        or (harm.costume == costume
          and search.covers(harm.kind)
          and harm.kind.applies_to(own, shared)))
  }

  match search {
    :needs => for mark in own.marks {
      if not own.has_part(mark.first, shared) {
        found.add(Harm { costume, kind: :needs(mark.first) })
      }

      if not own.has_part(mark.second, shared) {
        found.add(Harm { costume, kind: :needs(mark.second) })
      }
    }
    :losses(dropped, _) => {
      own_marks = Set.of(own.marks)
      for mark in dropped {
        if own_marks.has(mark) { continue }
        if own.has_part(mark.first, shared) and own.has_part(mark.second, shared) {
          found.add(Harm { costume, kind: :loses(mark) })
        }
      }
    }
  }
}

// With no harm, each mark of the costumes that build on `look` has both its parts.
pub proof fn none_means_marks_have_parts(state: State, look: Look, shared: Design) {
  require every harm: Harm { not harm.would_happen(state, look, shared) }
  claim every other: Look {
    if other != look and look.reach().has(other) {
      (if state.book.designs.row(other) is some(own) { own.has_marked_parts(shared) })
        and (if state.drafts.row(other) is some(draft) { draft.design.has_marked_parts(shared) })
    }
  }

  prove every other: Look, part: Name {
    if other != look and look.reach().has(other) {
      not Kind.needs(part).applies_to(state.book.designs.row(other), shared)
        and not Kind.needs(part).applies_to(state.drafts.row(other)?.design, shared)
    }
  } by {
    prove not Harm { costume: other.costume, kind: :needs(part) }.would_happen(state, look, shared)
  }
}

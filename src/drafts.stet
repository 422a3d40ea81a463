// Drafts, which painters never see. A costume has at most one, and it outlasts the connection that
// made it.
import ./book { PaletteId, shared_lightings_stay }
import ./design { Design, Edit }
import ./harms { Harm }
import ./name { Look, Name }
import ./obstacles
import ./outdated
import ./outfit { Outfit }
import ./palette { Mark }
import ./rejection { Rejection }
import ./state { Draft, marks_outlast_shared_parts, ShotId, State }

const max_drafts = 10_000

// A draft as one connection last saw it. It stops working if another connection changes the draft,
// so that nobody edits or approves colors that they haven't seen.
pub data Handle { look: Look, revision: Int }

// The design that the handle's connection last saw, if that's still the draft.
pub spec fn seen(state: State, handle: Handle) -> Design? {
  draft = try state.drafts.row(handle.look)
  if draft.revision == handle.revision { draft.design } else { none }
}

// A costume that was never approved is compared with an empty design.
pub spec fn is_unapproved(state: State, look: Look, design: Design) -> Bool {
  design.differs_from(state.book.designs.row(look) else Design())
}

// Resumes the costume's draft, or starts one from what was last approved.
pub fn enter(edit state: State, look: Look) -> Handle {
  claim if succeeds {
    latest = (old state).drafts.row(look)?.design else (old state).book.designs.row(look)
    result.look == look
      and seen(state, result) is some(design)
      and (latest is none or latest == design)
  }

  if state.drafts.read(look, draft => draft.revision) is some(revision) {
    return Handle { look, revision }
  }

  if state.drafts.size() >= max_drafts {
    fail Rejection(:full, "there can be at most {max_drafts} drafts")
  }

  save(edit state, look, state.book.designs.get(look) else Design())
}

pub fn design_of(state: State, handle: Handle) -> Design {
  claim if seen(state, handle) is some(design) {
    succeeds and identical(result, design)
  } else {
    fails
  }

  if state.drafts.get(handle.look) is some(draft) and draft.revision == handle.revision {
    return draft.design
  }

  fail Rejection(:stale, "another connection has changed the draft, so send DRAFT and review it")
}

pub fn outfit_of(state: State, handle: Handle) -> Outfit {
  state.book.outfit(handle.look, design_of(state, handle))
}

pub fn has_changes(state: State, handle: Handle) -> Bool {
  not design_of(state, handle).is_same_as(state.book.designs.get(handle.look) else Design())
}

pub fn apply(edit state: State, handle: Handle, change: Edit) -> Handle {
  // The edit is made to the draft that was seen, and to no other.
  claim if succeeds {
    result.look == handle.look
      and seen(old state, handle) is some(was)
      and seen(state, result) is some(now)
      and now.is_after(was, change, state.book.shared_with(handle.look))
      and state.drafts.differs_only_at(old state.drafts, handle.look)
  }

  // An edit that's refused changes nothing, and makes no draft stale.
  claim if fails { identical(state, old state) }

  var design = design_of(state, handle)
  shared = state.book.shared_with(handle.look)
  design.apply(change, shared, lighting => state.book.newest.has((handle.look, lighting)))
  save(edit state, handle.look, design)
}

pub fn discard(edit state: State, handle: Handle) {
  _ = design_of(state, handle)
  state.drafts.remove(handle.look)
}

pub data Approval {
  added: List<PaletteId>,  // the palettes that got a new version
  finished_shots: List<ShotId>,
}

// Approves the draft, which ends it.
pub fn approve(edit state: State, handle: Handle) -> Approval {
  // **Finished shots.** The list has each one that used a color that's now changed, and no other.
  claim if succeeds {
    outdated.is_full_list(result.finished_shots, state, handle.look.reach(), :finished)
  }

  // **Hand picks** and **distinct parts.** Painters get the colors of the draft that was seen.
  claim if succeeds {
    seen(old state, handle) is some(design)
      and identical(state.book.designs.row(handle.look), some(design))
      and state.book.is_up_to_date(handle.look)
  }

  // **Shared costumes.** No other draft is approved or changed, or goes stale.
  claim if succeeds {
    state.drafts.differs_only_at(old state.drafts, handle.look)
      and state.book.designs.differs_only_at(old state.book.designs, handle.look)
  }

  claim if succeeds {
    state.book.keeps_palettes_of(old state.book)
      and state.book.has_added(old state.book, result.added)
  }

  claim if succeeds and old state.book.is_numbered() { state.book.is_numbered() }

  claim if succeeds and (old state).follows_designs() { state.follows_designs() }
  claim if succeeds and (old state).follows_designs() and (old state).designs_fit() {
    state.designs_fit()
  }

  claim if succeeds { marks_outlast_shared_parts(old state, state) }

  // A draft that has a part is approved, unless it breaks a rule, or takes a part from a mark or a
  // mark from its parts.
  claim if fails and seen(old state, handle) is some(design) {
    design.parts.is_empty()
      or any harm: Harm { harm.would_happen(old state, handle.look, design) }
      or (old state.book).would_break_a_rule(handle.look, design)
  }

  spec before = state
  design = design_of(state, handle)
  if design.parts.is_empty() {
    ending = if state.book.shared_with(handle.look).parts.is_empty() { "" } else { " of its own" }
    fail Rejection(:missing, "the draft has no parts{ending}")
  }

  obstacles.check_no_harm(state, handle.look, design)
  added = state.book.approve(handle.look, design)
  state.drafts.remove(handle.look)
  proof no_mark_is_lost(before, state, handle.look, design)
  proof if before.follows_designs() {
    shared_lightings_stay(before.book, state.book, handle.look, design)
    if before.designs_fit() { designs_still_fit(before, state, handle.look, design) }
  }

  Approval { added, finished_shots: outdated.shots(state, handle.look.reach(), :finished) }
}

proof fn no_mark_is_lost(before: State, after: State, look: Look, design: Design) {
  require every harm: Harm { not harm.would_happen(before, look, design) }
  require identical(after.book.designs.row(look), some(design))
  require after.book.designs.differs_only_at(before.book.designs, look)
  require after.drafts.differs_only_at(before.drafts, look)
  claim marks_outlast_shared_parts(before, after)

  prove every other: Look, mark: Mark {
    not Harm { costume: other.costume, kind: :loses(mark) }.would_happen(before, look, design)
  }
}

proof fn designs_still_fit(before: State, after: State, look: Look, design: Design) {
  require before.follows_designs(), before.designs_fit()
  require every harm: Harm { not harm.would_happen(before, look, design) }
  require identical(before.drafts.row(look)?.design, some(design))
  require identical(after.book.designs.row(look), some(design)), after.drafts.row(look) is none
  require after.book.designs.differs_only_at(before.book.designs, look)
  require after.drafts.differs_only_at(before.drafts, look)
  claim after.designs_fit()

  harms.none_means_marks_have_parts(before, look, design)
  shared_lightings_stay(before.book, after.book, look, design)
  prove every other: Look {
    shared = after.book.shared_with(other)
    (if after.book.designs.row(other) is some(own) { own.fits(shared) })
      and (if after.drafts.row(other) is some(draft) { draft.design.fits(shared) })
  } by {
    if other != look and look.reach().has(other) {
      prove identical(after.book.shared_with(other), design)
      prove every lighting: Name {
        if before.book.shared_with(other).lightings.has(lighting) { design.lightings.has(lighting) }
      }
    } else {
      prove identical(after.book.shared_with(other), before.book.shared_with(other))
    }
  }
}

fn save(edit state: State, look: Look, take design: Design) -> Handle {
  state.last_revision += 1
  state.drafts.put(look, Draft { design, revision: state.last_revision })
  Handle { look, revision: state.last_revision }
}

// The stored data, and the rules that every change to it has to follow.
import server/saved_state
import server/store
import ./book { Book }
import ./design { Design }
import ./name { Look, Name }
import ./shot { Shot }

pub data Draft { design: Design, revision: Int }

pub type ShotId = (Name, Name)  // the episode, and then the shot

pub type State {
  pub book: Book = Book(),
  pub shots: store.Table<ShotId, Shot> = store.Table(),
  pub drafts: store.Table<Look, Draft> = store.Table(),
  pub last_revision: Int = 0,  // One count serves all drafts, so a revision is never reused.
}

pub State is store.Tables

pub const database = saved_state.Database<State>.new()

pub State is saved_state.Stored {
  // This runs after every change, and nothing is saved if either of the first two rules is broken.
  fn rules(before: State, after: State, edit tx: saved_state.Tx) {
    // **Open shots.** A shot refers to its palettes, so this takes two rules.
    palettes_are_fixed = after.book.palettes.all_old_rows(before.book.palettes, _ => false)
    kept_palettes_fixed =
      tx.keeps_rule("an approved palette is never changed or removed", palettes_are_fixed)
    proved require kept_palettes_fixed

    shots_keep_palettes =
      after.shots.all_changes(before.shots, (_, was, now) => may_become(was, now))
    kept_shots = tx.keeps_rule(
      "a shot keeps its palettes until it's finished and retaken",
      shots_keep_palettes,
    )
    proved require kept_shots

    // These rules are only proved, and never run. The `if` leaves out the tests that break a rule
    // on purpose, as `keeps_rule` does above. No real change gets past them that way, since
    // package.stet forbids `skip_proof`.
    if not tx.skips_proof {
      proved require if before.book.avoids_reserved() { after.book.avoids_reserved() }
      proved require if before.follows_designs() { after.follows_designs() }
      proved require if before.follows_designs() and before.designs_fit() { after.designs_fit() }
      proved require hands_on_designs(before, after)
      proved require marks_outlast_shared_parts(before, after)
      proved require if before.has_every_palette() { after.has_every_palette() }
      proved require if before.has_every_palette() { shots_gain_the_newest(before, after) }
    }
  }
}

// **Hand picks** and **distinct parts,** in all of the newest palettes. That lasts because no draft
// leaves out a lighting that has been approved.
pub spec fn State.follows_designs(self) -> Bool {
  @book.follows_designs() and every look: Look {
    if @drafts.row(look) is some(draft) { @book.is_covered_by(look, draft.design) }
  }
}

pub proof fn new_state_follows_designs() { claim State {}.follows_designs() }

// **Shared costumes.** No change to `*` leaves a mark without its part, or a pick without its
// lighting, in any approved design or draft.
pub spec fn State.designs_fit(self) -> Bool {
  every look: Look {
    (if @book.designs.row(look) is some(design) { design.fits(@book.shared_with(look)) })
      and (if @drafts.row(look) is some(draft) { draft.design.fits(@book.shared_with(look)) })
  }
}

pub proof fn new_state_has_designs_that_fit() { claim State {}.designs_fit() }

// **Hand picks** and **distinct parts,** from one approval through the next draft to the next.
spec fn hands_on_designs(before: State, after: State) -> Bool {
  every look: Look {
    (approved, draft) = (before.book.designs.row(look), before.drafts.row(look)?.design)
    stays_approved = identical(after.book.designs.row(look), approved)
    match (draft, after.drafts.row(look)?.design) {
      (none, none) => stays_approved
      (none, some(started)) => stays_approved and (approved is none or approved == started)
      (some(was), some(now)) =>
        stays_approved and was.survives_recalculation(now, before.book.shared_with(look))
      (some(ended), none) => stays_approved or after.book.designs.row(look) == ended
    }
  }
}

// **Distinct parts.** Dropping a part from `*` ends no mark in a costume, approved or drafted, that
// still has both of its parts.
pub spec fn marks_outlast_shared_parts(before: State, after: State) -> Bool {
  every look: Look {
    (was, now) = (before.book.shared_with(look), after.book.shared_with(look))
    (if after.book.designs.row(look) is some(own) { keeps_shared_marks(own, was, now) })
      and (if after.drafts.row(look) is some(draft) { keeps_shared_marks(draft.design, was, now) })
  }
}

spec fn keeps_shared_marks(own: Design, was: Design, now: Design) -> Bool {
  every mark in was.marks {
    loses_a_part = (was.parts.has(mark.first) and not now.parts.has(mark.first))
      or (was.parts.has(mark.second) and not now.parts.has(mark.second))
    if loses_a_part and own.has_part(mark.first, now) and own.has_part(mark.second, now) {
      own.marks.has(mark)
    }
  }
}

// Everyone in an open or finished shot has a palette, and that and its later versions are in the
// book.
spec fn State.has_every_palette(self) -> Bool {
  @book.is_numbered() and every id: ShotId {
    if @shots.row(id) is some(shot) {
      shot.is_whole() and every character: Name {
        if shot.palette_id(character) is some(used) { @book.palettes.row(used) is not none }
      }
    }
  }
}

pub proof fn new_state_has_every_palette() { claim State {}.has_every_palette() }

// **Open shots.** Whichever command gives a shot a palette, it's the newest at that time.
spec fn shots_gain_the_newest(before: State, after: State) -> Bool {
  every id: ShotId {
    if after.shots.row(id) is some(shot) {
      shot.gained_the_newest(before.shots.row(id), after.book)
    }
  }
}

fn may_become(was: Shot?, now: Shot?) -> Bool {
  earlier = was else return true
  if earlier.stage is :planned { return true }
  later = now else return false
  if later.stage is :planned {
    earlier.stage is :finished
  } else {
    later.keeps_palettes_of(earlier)
  }
}

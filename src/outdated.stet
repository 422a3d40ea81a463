// Finds the shots whose colors aren't the newest. A shot counts as having used every color in its
// palettes.
import ./book { Book, PaletteId }
import ./name { Name, Scope }
import ./palette { Change, Palette }
import ./shot { Shot, Stage }
import ./state { ShotId, State }

// Whether any of this palette's colors is different, or gone, in the newest version.
spec fn is_outdated(book: Book, id: PaletteId) -> Bool {
  book.palettes.row(id) is some(used)
    and book.newest_palette(id.look, id.lighting) is some(newest)
    and not newest.has_colors_of(used)
}

spec fn used_changed_color(book: Book, shot: Shot, scope: Scope) -> Bool {
  shot.palette_id(scope.character) is some(id) and scope.has(id.look) and is_outdated(book, id)
}

// Whether this is exactly the shots at one stage that used a color of these costumes' that has
// changed.
pub spec fn is_full_list(listed: [ShotId], state: State, scope: Scope, stage: Stage) -> Bool {
  every id: ShotId {
    listed.has(id)
      == (state.shots.row(id) is some(shot)
        and shot.stage == stage
        and used_changed_color(state.book, shot, scope))
  }
}

// How the newest version of a palette differs from this one.
pub fn changes(book: Book, id: PaletteId) -> List<Change> {
  claim result.is_empty() != is_outdated(book, id)
  claim book.palettes.row(id) is some(used)
    and book.newest_palette(id.look, id.lighting) is some(newest)
    and every change: Change { result.has(change) == change.is_between(used, newest) }

  newest = book.newest_id(id.look, id.lighting) catch _ {
    panic("every palette has a newest version")
  }

  book.palette(id).changes_to(book.palette(newest))
}

// Whether this is exactly the shot's characters who have a color that has changed.
pub spec fn is_full_cast(listed: [Name], book: Book, shot: Shot) -> Bool {
  every character: Name {
    listed.has(character) == (shot.palette_id(character) is some(id) and is_outdated(book, id))
  }
}

pub fn characters(book: Book, shot: Shot) -> List<Name> {
  claim is_full_cast(result, book, shot)

  shot.plan.costumes.keys().filter(character => {
    shot.palette_id(character) is some(id) and not changes(book, id).is_empty()
  })
}

pub fn shots(state: State, scope: Scope, stage: Stage) -> List<ShotId> {
  claim is_full_list(result, state, scope, stage)

  // Thousands of shots share a palette, so each is compared only once.
  outdated = palettes(state.book, scope)
  state.shots.all().keys().filter(id => {
    state.shots.get(id) is some(shot)
      and shot.stage == stage
      and shot.palette_id(scope.character) is some(used)
      and outdated.has(used)
  })
}

fn palettes(book: Book, scope: Scope) -> Set<PaletteId> {
  claim every id: PaletteId {
    result.has(id) == (scope.has(id.look) and is_outdated(book, id))
  }

  Set.of(
    book.palettes.all().keys().filter(id => scope.has(id.look) and not changes(book, id).is_empty())
  )
}

// Whether a color that was used is wrong in `now`, and `now` is what changed it from `previous`.
spec fn is_made_wrong(used: Palette, previous: Palette, now: Palette) -> Bool {
  any change: Change {
    change.is_between(used, now) and previous.color(change.part, change.tone) != change.now
  }
}

// Whether going from one book to the other changed a color that's now wrong in this palette.
pub spec fn is_newly_outdated(before: Book, after: Book, id: PaletteId) -> Bool {
  after.palettes.row(id) is some(used)
    and before.newest_palette(id.look, id.lighting) is some(previous)
    and after.newest_palette(id.look, id.lighting) is some(now)
    and is_made_wrong(used, previous, now)
}

// The same, of going to this version from the one before it.
pub spec fn is_due_to(book: Book, id: PaletteId, added: PaletteId) -> Bool {
  id.look == added.look
    and id.lighting == added.lighting
    and id.version < added.version
    and book.palettes.row(id) is some(used)
    and book.palettes.row(PaletteId { ..added, version: added.version - 1 }) is some(previous)
    and book.newest_palette(id.look, id.lighting) is some(now)
    and is_made_wrong(used, previous, now)
}

pub proof fn due_to_means_newly(before: Book, after: Book, added: [PaletteId], id: PaletteId) {
  require before.is_numbered(), after.is_numbered()
  require after.keeps_palettes_of(before), after.has_added(before, added)
  claim is_newly_outdated(before, after, id) == any newest in added { is_due_to(after, id, newest) }
}

// Returns the older versions that have a wrong color because of the ones that were just added, and
// not only because of earlier approvals.
pub fn palettes_due_to(book: Book, added: [PaletteId]) -> Set<PaletteId> {
  claim every id: PaletteId {
    result.has(id) == any newest in added { is_due_to(book, id, newest) }
  }

  var found = Set<PaletteId>()
  for at, newest in added {
    invariant every id: PaletteId {
      found.has(id) == any done in added[..at] { is_due_to(book, id, done) }
    }

    if newest.version == 1 { continue }
    previous = book.palette(PaletteId { ..newest, version: newest.version - 1 })
    for version in 1..newest.version {
      invariant every id: PaletteId {
        found.has(id)
          == (any done in added[..at] { is_due_to(book, id, done) }
            or (id.version < version and is_due_to(book, id, newest)))
      }

      id = PaletteId { ..newest, version }
      if changes(book, id).any(change => previous.color(change.part, change.tone) != change.now) {
        found.add(id)
      }
    }
  }

  found
}

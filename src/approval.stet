// Approves a draft, and tells the designer which finished shots that affects.
import ./book { Book, PaletteId }
import ./drafts { Handle }
import ./listings
import ./name { Look }
import ./outdated
import ./reply
import ./state { ShotId, State }

spec fn is_row_for(row: Text, id: ShotId, look: Look, before: Book, after: State) -> Bool {
  used = after.shots.row(id)?.palette_id(look.character) else return false
  listings.is_approval_row(
    row,
    id,
    look,
    used,
    outdated.is_newly_outdated(before, after.book, used),
  )
}

// Returns the reply, which is made in the same change so that no shot can finish in between.
pub fn approve(edit state: State, handle: Handle, label: Str) -> Text {
  // **Finished shots.** The reply has a row for each one that used a color that's now changed, and
  // for no other. A row says `new` just if this approval changed one of that shot's wrong colors.
  claim if succeeds and old state.book.is_numbered() {
    any drafts.approve returned approval {
      shots = approval.finished_shots
      any reply.list(rows, heading) returned _ {
        outdated.is_full_list(shots, state, handle.look.reach(), :finished)
          and reply.is_list(result.bytes, rows, heading.bytes)
          and rows.size == shots.size
          and every i, id in shots { is_row_for(rows[i], id, handle.look, old state.book, state) }
      }
    }
  }

  spec before = state.book
  approval = drafts.approve(edit state, handle)
  prove every id: PaletteId {
    if before.is_numbered() {
      outdated.is_newly_outdated(before, state.book, id)
        == any newest in approval.added { outdated.is_due_to(state.book, id, newest) }
    }
  } by {
    outdated.due_to_means_newly(before, state.book, approval.added, id)
  }

  heading = "{label}{summary(state.book, handle.look, approval.added)}"
  rows = listings.approval_shots(state, handle.look, approval)
  prove if before.is_numbered() {
    every i, id in approval.finished_shots { is_row_for(rows[i], id, handle.look, before, state) }
  }

  reply.list(rows, heading)
}

// The new versions, and for `*`, the exceptions that it didn't change. Each word follows a space.
fn summary(book: Book, look: Look, added: [PaletteId]) -> Text {
  if not look.is_shared() {
    return added.map(id => " {id.lighting}:v{id.version}").join("")
  }

  versions = added.map(id => " {id.look.costume}/{id.lighting}:v{id.version}").join("")
  exceptions = book.reached_by(look).keys().flat_map(reached => {
    own = book.designs.get(reached) else panic("each of these has been approved")
    book.outfit(reached, own).exceptions().map(name => " {reached.costume}/{name}")
  })

  if exceptions.is_empty() { versions } else { "{versions} except{exceptions.join("")}" }
}

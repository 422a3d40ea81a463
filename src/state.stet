// The stored data, and the rules that every change to it has to follow.
import server/saved_state
import server/store
import ./book { Book }
import ./design { Design }
import ./name { Look }

pub data Draft { design: Design, revision: Int }

pub type State {
  pub book: Book = Book(),
  pub drafts: store.Table<Look, Draft> = store.Table(),
  pub last_revision: Int = 0,  // One count serves all drafts, so a revision is never reused.
}

pub State is store.Tables

pub const database = saved_state.Database<State>.new()

pub State is saved_state.Stored {
  // This runs after every change, and nothing is saved if a rule is broken.
  fn rules(before: State, after: State, edit tx: saved_state.Tx) {
    palettes_are_fixed = after.book.palettes.all_old_rows(before.book.palettes, _ => false)
    kept_palettes_fixed =
      tx.keeps_rule("an approved palette is never changed or removed", palettes_are_fixed)
    proved require kept_palettes_fixed

    if not tx.skips_proof {
      proved require if before.book.avoids_reserved() { after.book.avoids_reserved() }
    }
  }
}

// The stored data, and the rules that every change to it has to follow.
import server/saved_state
import server/store
import ./color { Color, Purpose, Reserved }
import ./design { Design }
import ./name { Look }
import ./rejection { Rejection }

const max_reserved = 256

pub data Draft { design: Design, revision: Int }

pub type State {
  pub readonly reserved: Reserved =
    Map.of_pairs([(color.black, Purpose.outline), (color.white, Purpose.transparency)]),
  pub drafts: store.Table<Look, Draft> = store.Table(),
  pub last_revision: Int = 0,  // One count serves all drafts, so a revision is never reused.
}

pub State is store.Tables

pub const database = saved_state.Database<State>.new()

pub State is saved_state.Stored {
  fn rules(_before: State, _after: State, edit _tx: saved_state.Tx) {}
}

// ## Reserved colors

pub fn State.reserve(edit self, color: Color, purpose: Purpose) {
  if @reserved.size >= max_reserved and not @reserved.has(color) {
    fail Rejection(:full, "at most {max_reserved} colors can be reserved")
  }

  @reserved[color] = purpose
}

pub fn State.unreserve(edit self, color: Color) {
  if not @reserved.has(color) { fail Rejection(:missing, "{color.code()} isn't reserved") }
  @reserved.retain((each, _) => each != color)
}

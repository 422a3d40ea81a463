// Proves that a painter learns nothing of any draft. Nothing calls this code.
import server/store
import ./name { Look }
import ./progress
import ./protocol { Question }
import ./questions
import ./rejection { Rejection }
import ./selection { Selection }
import ./state { Draft, ShotId, State }

type Outcome = replied(Text) | refused(Rejection)

fn outcome(respond: fn() -> Text fails Rejection) -> Outcome {
  :replied(respond() catch rejection { return :refused(rejection) })
}

fn with_drafts(state: State, drafts: store.Table<Look, Draft>, revision: Int) -> State {
  var other = copy state
  other.drafts = copy drafts
  other.last_revision = revision
  other
}

// **Roles.** With any other drafts, a question has the same reply or refusal, and selects the same.
pub fn drafts_change_no_answer(
  state: State,
  other_drafts: store.Table<Look, Draft>,
  other_revision: Int,
  selection: Selection,
  question: Question,
) -> ProofOnly<Bool> fails nothing {
  claim result

  other = with_drafts(state, other_drafts, other_revision)
  var first = copy selection, second = copy selection
  one = outcome(() => questions.answer(edit first, state, question))
  two = outcome(() => questions.answer(edit second, other, question))
  proof_only(identical(one, two) and first == second)
}

// The same goes for OPEN and FINISH, and for the shot that they save.
pub fn drafts_change_no_shot(
  state: State,
  other_drafts: store.Table<Look, Draft>,
  other_revision: Int,
  id: ShotId,
  is_opening: Bool,
) -> ProofOnly<Bool> fails nothing {
  claim result

  var first = copy state, second = with_drafts(state, other_drafts, other_revision)

  // allow(lost-edit): the change is only tried, on a copy.
  one = outcome(() => advance(edit first, id, is_opening))

  // allow(lost-edit): so is this one.
  two = outcome(() => advance(edit second, id, is_opening))
  proof_only(identical(one, two) and identical(first.shots.row(id), second.shots.row(id)))
}

fn advance(edit state: State, id: ShotId, is_opening: Bool) -> Text {
  if is_opening { progress.open(edit state, id) } else { progress.finish(edit state, id) }
}

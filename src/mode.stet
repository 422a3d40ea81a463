// Decides which refusals end drafting mode. The lines that were sent after a refused one may rely
// on it: it may have held another costume's DRAFT, or an edit that APPROVE was meant to include.
import ./drafts { Handle }
import ./protocol { Request }
import ./rejection { Code, Rejection }

pub type LineKind = blank | unknown | draft | change | other

pub fn kind_of(request: Request) -> LineKind {
  match request {
    :designing(:enter_draft(_)) => :draft
    :designing(:in_draft(:change(_))) => :change
    else => :other
  }
}

type Effect = keep | end | end_silently

// A stale handle can change nothing, so it's kept to explain the next refusals too.
table effect_of(kind: LineKind, code: Code) -> Effect {
  _        | :usage => :end
  :unknown | _      => :end
  :draft   | _      => :end_silently
  :change  | :stale => :keep
  :change  | _      => :end
  :blank   | _      => :keep
  :other   | _      => :keep
}

// Ends the mode if this refusal calls for that, and returns what the client is told.
pub fn refuse(edit draft: Handle?, kind: LineKind, rejection: Rejection) -> Rejection {
  effect = effect_of(kind, rejection.code)
  if draft is none or effect is :keep { return rejection }
  draft = none
  if effect is :end_silently { return rejection }
  Rejection(rejection.code, "{rejection.message}; drafting mode has ended, so send DRAFT again")
}

// Decides which refusals end drafting mode. The lines that were sent after a refused one may rely
// on it: it may have held another costume's DRAFT, or an edit that APPROVE was meant to include.
import ./drafts { Handle }
import ./protocol { Request }
import ./rejection { Code, Rejection }
import ./staff { Role }

pub type LineKind = blank | unknown | draft | change | other

pub fn kind_of(request: Request) -> LineKind {
  match request {
    :designing(:enter_draft(_)) => :draft
    :designing(:in_draft(:change(_))) => :change
    else => :other
  }
}

type Effect = keep | end | end_silently

// A stale handle can change nothing, so it's kept to explain the next refusals too.
table effect_of(kind: LineKind, code: Code) -> Effect {
  _        | :usage => :end
  :unknown | _      => :end
  :draft   | _      => :end_silently
  :change  | :stale => :keep
  :change  | _      => :end
  :blank   | _      => :keep
  :other   | _      => :keep
}

// Ends the mode if this refusal calls for that, and returns what the client is told.
pub fn refuse(edit draft: Handle?, kind: LineKind, rejection: Rejection) -> Rejection {
  effect = effect_of(kind, rejection.code)
  if draft is none or effect is :keep { return rejection }
  draft = none
  if effect is :end_silently { return rejection }
  Rejection(rejection.code, "{rejection.message}; drafting mode has ended, so send DRAFT again")
}

// ## What a line may do to the mode
// `Session.respond` claims these of its draft, as it is `now` and as it `was` before the line.

// **Mistyped commands.** An unknown one ends the mode, and a blank line keeps it.
pub spec fn follows_unknown(now: Handle?, was: Handle?, line: [u8]) -> Bool {
  now == if protocol.has_words(line) { none } else { was }
}

// A line that's refused as `usage` ends the mode too, whatever its command, since it may hide a
// DRAFT. **Refused edits** end it unless the draft is stale, and DRAFT is covered below. Any other
// refusal keeps it.
pub spec fn follows_refusal(now: Handle?, was: Handle?, code: Code) -> Bool {
  (if code is :usage { now is none }) and every protocol.parse returned request {
    match request {
      :designing(:in_draft(:change(_))) => now == if code is :stale { was } else { none }
      :designing(:enter_draft(_)) => true
      else => code is :usage or now == was
    }
  }
}

// Only DRAFT starts the mode, and one that fails, for any reason, leaves no draft open.
pub spec fn follows_verb(now: Handle?, was: Handle?, role: Role, is_accepted: Bool) -> Bool {
  every protocol.split returned words {
    if words.0 is :draft {
      is_accepted or role is not :designer or now is none
    } else {
      was is not none or now is none
    }
  }
}

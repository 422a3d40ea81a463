// Why a request was refused. The client gets "ERR", the code for programs, and a message for
// people.

pub type Code =
  | unknown   // There's no such command.
  | usage     // An argument is missing, extra or malformed.
  | denied    // The command is for color designers.
  | missing   // Something that the command names doesn't exist.
  | select    // The command needs an episode, a shot or a character to be selected.
  | stage     // The shot is planned, open or finished, and the command needs it not to be.
  | mode      // The command is for drafting mode.
  | stale     // Another connection has changed the draft.
  | shared    // Only the draft of the costume `*` can change that.
  | conflict  // It would break a rule about colors.
  | full      // It would go over a limit.
  | unsaved   // The disk or memory is full or failing.

pub data Rejection { code: Code, message: Text }

pub fn Rejection.new(code: Code, take message: Text) -> Rejection { Rejection { code, message } }

// Answers the requests of someone who has signed in. A write gets its reply only once it's safely
// on disk, and a read sees only what's on disk.
import server/rules
import ./protocol { Request, Verb }
import ./rejection { Rejection }
import ./reply
import ./staff { Role }
import ./state { database, State }

pub type Session { role: Role, pub readonly has_quit: Bool = false }

pub fn Session.new(role: Role) -> Session { Session { role } }

pub fn Session.respond(edit self, line: [u8]) -> Text {
  (verb, arguments) = protocol.split(line)
  if not verb.is_allowed(@role) { fail Rejection(:denied, "only a color designer may do that") }
  @run(protocol.parse(verb, arguments))
}

fn Session.run(edit self, request: Request) -> Text {
  match request {
    :help => reply.list(Verb.all.filter(verb => verb.is_allowed(@role)).map(verb => verb.usage()))
    :quit => {
      @has_quit = true
      reply.ok()
    }
    :list_reserved =>
      reply.list(database.state().reserved.map((color, purpose) => "{color.code()} {purpose.name}"))
    :reserve(color, purpose) => confirm(state => state.reserve(color, purpose))
    :unreserve(color) => confirm(state => state.unreserve(color))
  }
}

// Makes a change, and waits until it's on disk. If `apply` fails, its edits are discarded.
fn confirm(apply: pure fn(edit State) fails Rejection uses nothing) -> Text {
  database.change(rules.no_caller(), (state, _) => apply(edit state))
  reply.ok()
}

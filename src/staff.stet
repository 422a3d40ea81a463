// Who may sign in, and as what.
import net
import server/auth_throttle { Outcome }
import server/config

pub type Role = painter | designer

pub data Member { name: Text, role: Role }

pub type Staff { painters: config.Tokens, designers: config.Tokens }

pub fn from_env() -> Staff {
  painters = config.tokens_from_env("PAINTERS")
  designers = config.tokens_from_env("DESIGNERS")
  if painters.overlaps(designers) {
    fail config.exit_error(2, "a token is in both PAINTERS and DESIGNERS")
  }

  Staff { painters, designers }
}

pub fn Staff.identify(self, socket: net.Conn, token: Str) -> Outcome<Member> {
  // **Roles.** The library has accepted this token, from the list for the role that's given.
  claim if result is :valid(member) {
    any auth_throttle.verify_token_text(_, given, tokens) returned outcome {
      outcome is :valid(_)
        and given == token
        and identical(tokens, if member.role is :designer { @designers } else { @painters })
    }
  }

  match auth_throttle.verify_token_text(socket, token, @painters) {
    :valid(name) => return :valid(Member { name, role: :painter })
    :try_later => return :try_later
    :invalid => {}
  }

  match auth_throttle.verify_token_text(socket, token, @designers) {
    :valid(name) => :valid(Member { name, role: :designer })
    :try_later => :try_later
    :invalid => :invalid
  }
}

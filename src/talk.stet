// Handles one connection: it reads each line, and sends the reply.
import error
import net
import server/listener
import ./protocol
import ./rejection { Rejection }
import ./reply
import ./session { Session }
import ./staff { Member, Staff }

const max_line_size = 16_384
const signed_in_idle_timeout = 12h  // A painter may work for hours between two lookups.

pub const options: listener.Options = listener.Options {
  request_read_timeout: 30s,
  shutdown_timeout: 4s,
  files_per_connection: 0,
  memory_per_connection: 64 << 10,
}

pub fn handle_connection(edit connection: listener.Connection, staff: Staff) {
  // **Roles.** No request is run before a sign-in, or in any role but the one that it gave.
  claim before Session.respond(session, _) {
    last Staff.identify returned outcome
      and outcome is :valid(member)
      and member.role == session.role
  }

  // **Refused edits.** The session knows of each refusal, since any other failure is the last.
  claim before Session.respond { Session.respond never failed error.Error(_) }

  member = sign_in(edit connection, staff) else return
  connection.idle_timeout = signed_in_idle_timeout
  var session = Session(member.role)
  while not session.has_quit {
    connection.mark_idle()  // A shutdown doesn't wait for a connection that is between requests.
    line = connection.read_line(max_line_size)
    response = session.respond(line) catch e {
      match e {
        Rejection(rejection) => reply.refusal(rejection)
        error.Error(_) =>
          return connection.send("ERR down the change may or may not have been saved\n")
      }
    }

    connection.send(response)
  }
}

// A client gets one try, since it may be guessing tokens or speaking some other protocol.
fn sign_in(edit connection: listener.Connection, staff: Staff) -> Member? {
  connection.mark_idle()
  token = protocol.parse_login(connection.read_line(max_line_size)) else {
    connection.send("ERR login the first line has to be LOGIN token\n")
    return none
  }

  match staff.identify(connection.socket, token) {
    :valid(member) => {
      connection.send(reply.ok("{member.role.name} {member.name}"))
      return member
    }
    :invalid => connection.send("ERR login the token is wrong\n")
    :try_later => connection.send("ERR busy there were too many wrong tokens, so try again later\n")
  }

  none
}

// The listener calls this whenever a connection ends, unless handle_connection returned normally.
pub fn send_goodbye(socket: net.Conn, reason: listener.EndReason) {
  match reason {
    :full => _ = Net.write(socket, "ERR busy the server has no room, so try again later\n")
    :too_long => _ = Net.write(socket, "ERR long the line is too long\n")
    :draining | :idle | :stopped(_) | :closed | :aborted => {}
  }
}

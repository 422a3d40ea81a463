// Handles one connection: it reads each line, and sends the reply.
import net
import server/listener
import ./state { database }

const max_line_size = 16_384

pub const options: listener.Options = listener.Options {
  request_read_timeout: 30s,
  shutdown_timeout: 4s,
  files_per_connection: 0,
  memory_per_connection: 64 << 10,
}

pub fn handle_connection(edit connection: listener.Connection) {
  loop {
    connection.mark_idle()  // A shutdown doesn't wait for a connection that is between requests.
    line = connection.read_line(max_line_size)
    if line != "RESERVED" {
      return connection.send("ERR unknown there's no such command\n")
    }

    rows = database.state().reserved.map((color, purpose) => "{color.code()} {purpose.name}\n")
    connection.send("LIST {rows.size}\n{rows.join("")}")
  }
}

// The listener calls this whenever a connection ends, unless handle_connection returned normally.
pub fn send_goodbye(socket: net.Conn, reason: listener.EndReason) {
  match reason {
    :full => _ = Net.write(socket, "ERR busy the server has no room, so try again later\n")
    :too_long => _ = Net.write(socket, "ERR long the line is too long\n")
    :draining | :idle | :stopped(_) | :closed | :aborted => {}
  }
}

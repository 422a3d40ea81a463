// These tests run the real main on a simulated network, disk and clock.
import server/scenarios { checkpoint, send_sigterm, write_bytes }

with scenarios

fn with_server(scenario: fn()) {
  scenarios.run(main, settings: ["--listen", "127.0.0.1:8090"], scenario)
}

// Sends a request on the named connection, which stays open. Returns the reply, which is empty if
// there wasn't one.
fn send(connection: Str, request: Str) -> Text {
  write_bytes(connection, "{request}\n", 10s).bytes().utf8_lossy().trim_end()
}

test "black and white are reserved from the start" {
  with_server(() => {
    expect send("a", "RESERVED") == "LIST 2\n#000000 outline\n#FFFFFF transparency"
  })
}

test "a line that's too long closes the connection" {
  with_server(() => {
    reply = write_bytes("a", "{"a ".repeat(10_000)}\n", 1s)
    expect reply.bytes() == "ERR long the line is too long\n"
    expect reply.is_closed()
  })
}

test "a shutdown doesn't wait for an idle client" {
  with_server(() => {
    expect send("a", "RESERVED").starts_with("LIST")
    since = checkpoint()
    send_sigterm()
    expect since.exit_codes() == [0]
    expect checkpoint().at - since.at < 1000
  })
}

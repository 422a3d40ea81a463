// These tests run the real main on a simulated network, disk and clock.
import server/scenarios { checkpoint, power_loss, send_sigterm, start, wait, write_bytes }
import ./protocol

with scenarios

const painter_token = "Painter-token-0123456789"
const designer_token = "Designer-token-0123456789"

// Starts the server, with a painter signed in as "painter" and a designer as "designer".
fn with_server(scenario: fn()) {
  scenarios.run(
    main,
    settings: [
      "--listen",
      "127.0.0.1:8090",
      "PAINTERS=ken:{painter_token}",
      "DESIGNERS=michiyo:{designer_token}",
    ],
    () => {
      sign_in_painter("painter")
      sign_in_designer("designer")
      scenario()
    },
  )
}

// Sends a request on the named connection, which stays open. Returns the reply, which is empty if
// there wasn't one.
fn send(connection: Str, request: Str) -> Text {
  write_bytes(connection, "{request}\n", 10s).bytes().utf8_lossy().trim_end()
}

fn sign_in_painter(connection: Str) {
  expect send(connection, "LOGIN {painter_token}") == "OK painter ken"
}

fn sign_in_designer(connection: Str) {
  expect send(connection, "LOGIN {designer_token}") == "OK designer michiyo"
}

// ## Connections

test "a client that doesn't sign in is closed, and its later lines aren't run" {
  with_server(() => {
    first = each("RESERVED", "", "LOGIN", "LOGIN wrong", "LOGIN {designer_token.lower_ascii()}")
    reply = write_bytes("stranger", "{first}\nLOGIN {designer_token}\nRESERVED\n", 1s)
    lines = reply.bytes().utf8_lossy().lines().map(line => line.starts_with("ERR login "))
    expect lines == [true]
    expect reply.is_closed()
  })
}

test "a painter is refused every command but their own" {
  with_server(() => {
    allowed = ["help", "quit", "reserved"]
    for verb in protocol.Verb.all {
      if allowed.has(verb.name) { continue }
      expect send("painter", verb.name) == "ERR denied only a color designer may do that"
    }

    expect send("painter", "HELP").starts_with("LIST {allowed.size}\n")
  })
}

test "a mistyped command is explained, and the connection goes on until QUIT" {
  with_server(() => {
    expect send("designer", "PAINT") == "ERR unknown there's no such command, and HELP lists them"
    expect send("designer", "RESERVE") == "ERR usage RESERVE color outline|transparency"
    expect send("designer", "RESERVE red outline") == "ERR usage a color is written #RRGGBB"
    expect send("designer", "ｒｅｓｅｒｖｅ　＃ｆｆ００００　Outline\r") == "OK"

    reply = write_bytes("designer", "QUIT\nRESERVED\n", 1s)
    expect reply.bytes() == "OK\n" and reply.is_closed()
  })
}

test "a painter stays connected through a long pause" {
  with_server(() => {
    wait(3h, jumps: 10)
    expect send("painter", "RESERVED").starts_with("LIST")
  })
}

test "a line that's too long closes the connection" {
  with_server(() => {
    reply = write_bytes("painter", "{"a ".repeat(10_000)}\n", 1s)
    expect reply.bytes() == "ERR long the line is too long\n"
    expect reply.is_closed()
  })
}

test "a shutdown doesn't wait for an idle client" {
  with_server(() => {
    since = checkpoint()
    send_sigterm()
    expect since.exit_codes() == [0]
    expect checkpoint().at - since.at < 1000
  })
}

// ## Reserved colors

test "black and white are reserved from the start, and the designer's changes are kept" {
  with_server(() => {
    expect send("painter", "RESERVED") == "LIST 2\n#000000 outline\n#FFFFFF transparency"
    expect send("designer", "RESERVE #0000FF outline") == "OK"
    expect send("designer", "UNRESERVE #000000") == "OK"
    expect send("designer", "UNRESERVE #000000") == "ERR missing #000000 isn't reserved"

    power_loss()
    start([])
    sign_in_painter("after")
    expect send("after", "RESERVED") == "LIST 2\n#FFFFFF transparency\n#0000FF outline"
  })
}

// Runs the real main on a simulated network, disk and clock, for the tests here and in scenes/.
import server/scenarios { checkpoint, close, power_loss, send_sigterm, start, wait, write_bytes }
import ./protocol

with scenarios

const painter_token = "Painter-token-0123456789"
pub const designer_token = "Designer-token-0123456789"

// ## The server

// Starts the server, with the connections "painter", "designer" and "designer2" signed in.
pub fn with_server(scenario: fn()) {
  scenarios.run(
    main,
    settings: [
      "--listen",
      "127.0.0.1:8090",
      "PAINTERS=ken:{painter_token}",
      "DESIGNERS=michiyo:{designer_token}",
    ],
    () => {
      sign_in_everyone()
      scenario()
    },
  )
}

// Cuts the power, and then everyone signs in again.
pub fn restart() {
  power_loss()
  for connection in ["painter", "designer", "designer2"] { close(connection) }
  start([])
  sign_in_everyone()
}

fn sign_in_everyone() {
  sign_in_painter("painter")
  sign_in_designer("designer")
  sign_in_designer("designer2")
}

pub fn sign_in_painter(connection: Str) {
  expect send(connection, "LOGIN {painter_token}") == "OK painter ken"
}

pub fn sign_in_designer(connection: Str) {
  expect send(connection, "LOGIN {designer_token}") == "OK designer michiyo"
}

// ## Requests

// Sends a request on the named connection, which stays open. Returns the reply, which is empty if
// there wasn't one.
pub fn send(connection: Str, request: Str) -> Text {
  write_bytes(connection, "{request}\n", 10s).bytes().utf8_lossy().trim_end()
}

// Sends each line, and expects it to be accepted.
pub fn send_all(connection: Str, requests: Str) {
  for request in requests.lines() {
    reply = send(connection, request)
    expect (request, reply.starts_with("OK") or reply.starts_with("LIST")) == (request, true)
  }
}

// Returns the code that the request is refused with, or else its whole reply.
pub fn refusal(connection: Str, request: Str) -> Text {
  reply = send(connection, request)
  reply.strip_prefix("ERR ")?.cut(' ').0 else reply
}

pub const unknown_reply = "ERR unknown there's no such command, and HELP lists them"
pub const mode_ended = "; drafting mode has ended, so send DRAFT again"

// Expects each edit to be refused with this code, and to end drafting mode. Then enters it again.
pub fn expect_refused(look: Str, code: Str, edits: [Str]) {
  for request in edits {
    reply = send("designer", request)
    expect (request, reply.starts_with("ERR {code} ")) == (request, true)
    expect reply.count(mode_ended) == 1 and refusal("designer", "APPROVE") == "mode"
    send_all("designer", "DRAFT {look}")
  }
}

// ## Connections

test "a client that doesn't sign in is closed, and its later lines aren't run" {
  with_server(() => {
    first = each("RESERVED", "", "LOGIN", "LOGIN wrong", "LOGIN {designer_token.lower_ascii()}")
    reply = write_bytes("stranger", "{first}\nLOGIN {designer_token}\nRESERVED\n", 1s)
    lines = reply.bytes().utf8_lossy().lines().map(line => line.starts_with("ERR login "))
    expect lines == [true]
    expect reply.is_closed()
  })
}

test "a painter is refused every command but their own" {
  with_server(() => {
    allowed = """
      help quit episodes episode shots shot characters character open finish
      color which palette changes outdated palettes newest reserved
      """.words()
      .list()
    for verb in protocol.Verb.all {
      if allowed.has(verb.name) { continue }
      expect send("painter", verb.name) == "ERR denied only a color designer may do that"
    }

    expect send("painter", "HELP").starts_with("LIST {allowed.size}\n")
  })
}

test "a mistyped command is explained, and the connection goes on until QUIT" {
  with_server(() => {
    expect send("designer", "PAINT") == unknown_reply
    expect send("designer", "RESERVE") == "ERR usage RESERVE color outline|transparency"
    expect send("designer", "RESERVE red outline") == "ERR usage a color is written #RRGGBB"
    expect send("designer", "ｒｅｓｅｒｖｅ　＃ｆｆ００００　Outline\r") == "OK"

    reply = write_bytes("designer", "QUIT\nRESERVED\n", 1s)
    expect reply.bytes() == "OK\n" and reply.is_closed()
  })
}

test "a painter stays connected through a long pause" {
  with_server(() => {
    wait(3h, jumps: 10)
    expect send("painter", "RESERVED").starts_with("LIST")
  })
}

test "a silent connection is closed after a minute, or after 12 hours if it has signed in" {
  with_server(() => {
    expect not write_bytes("stranger", "", 55s).is_closed()
    expect write_bytes("stranger", "", 10s).is_closed()

    wait(11h + 55m, jumps: 10)
    expect not write_bytes("painter", "", 1s).is_closed()
    wait(5m, jumps: 10)
    expect write_bytes("painter", "", 1s).is_closed()
  })
}

test "a line of 16,384 bytes is read, and a longer one closes the connection" {
  with_server(() => {
    expect send("painter", "EPISODES".pad_end(16_384)) == "LIST 0"

    line = each("EPISODES".pad_end(16_385), "a ".repeat(10_000))
    reply = write_bytes("painter", "{line}\n", 1s)
    expect reply.bytes() == "ERR long the line is too long\n"
    expect reply.is_closed()
  })
}

test "a shutdown doesn't wait for an idle client" {
  with_server(() => {
    since = checkpoint()
    send_sigterm()
    expect since.exit_codes() == [0]
    expect checkpoint().at - since.at < 1000
  })
}

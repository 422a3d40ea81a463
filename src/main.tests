// Runs the real main on a simulated network, disk and clock, for the tests here and in scenes/.
import tasks
import server/scenarios {
  checkpoint, close, power_loss, send_sigterm, set_disk_fault, start, wait, write_bytes,
}
import ./protocol
import ./scenes/fixtures { approve_aoi, draft_aoi, finish_shot, plan_aoi }

with scenarios

const painter_token = "Painter-token-0123456789"
pub const designer_token = "Designer-token-0123456789"

// ## The server

// Starts the server, with the connections "painter", "designer" and "designer2" signed in.
pub fn with_server(scenario: fn()) {
  scenarios.run(
    main,
    settings: [
      "--listen",
      "127.0.0.1:8090",
      "PAINTERS=ken:{painter_token}",
      "DESIGNERS=michiyo:{designer_token}",
    ],
    () => {
      sign_in_everyone()
      scenario()
    },
  )
}

// Cuts the power, and then everyone signs in again.
pub fn restart() {
  power_loss()
  for connection in ["painter", "designer", "designer2"] { close(connection) }
  start([])
  sign_in_everyone()
}

fn sign_in_everyone() {
  sign_in_painter("painter")
  sign_in_designer("designer")
  sign_in_designer("designer2")
}

pub fn sign_in_painter(connection: Str) {
  expect send(connection, "LOGIN {painter_token}") == "OK painter ken"
}

pub fn sign_in_designer(connection: Str) {
  expect send(connection, "LOGIN {designer_token}") == "OK designer michiyo"
}

// ## Requests

// Sends a request on the named connection, which stays open. Returns the reply, which is empty if
// there wasn't one.
pub fn send(connection: Str, request: Str) -> Text {
  write_bytes(connection, "{request}\n", 10s).bytes().utf8_lossy().trim_end()
}

// Sends each line, and expects it to be accepted.
pub fn send_all(connection: Str, requests: Str) {
  for request in requests.lines() {
    reply = send(connection, request)
    expect (request, reply.starts_with("OK") or reply.starts_with("LIST")) == (request, true)
  }
}

// Returns the code that the request is refused with, or else its whole reply.
pub fn refusal(connection: Str, request: Str) -> Text {
  reply = send(connection, request)
  reply.strip_prefix("ERR ")?.cut(' ').0 else reply
}

pub const unknown_reply = "ERR unknown there's no such command, and HELP lists them"
pub const mode_ended = "; drafting mode has ended, so send DRAFT again"

// Expects each edit to be refused with this code, and to end drafting mode. Then enters it again.
pub fn expect_refused(look: Str, code: Str, edits: [Str]) {
  for request in edits {
    reply = send("designer", request)
    expect (request, reply.starts_with("ERR {code} ")) == (request, true)
    expect reply.count(mode_ended) == 1 and refusal("designer", "APPROVE") == "mode"
    send_all("designer", "DRAFT {look}")
  }
}

// ## Connections

test "a client that doesn't sign in is closed, and its later lines aren't run" {
  with_server(() => {
    first = each("RESERVED", "", "LOGIN", "LOGIN wrong", "LOGIN {designer_token.lower_ascii()}")
    reply = write_bytes("stranger", "{first}\nLOGIN {designer_token}\nRESERVED\n", 1s)
    lines = reply.bytes().utf8_lossy().lines().map(line => line.starts_with("ERR login "))
    expect lines == [true]
    expect reply.is_closed()
  })
}

test "a painter is refused every command but their own" {
  with_server(() => {
    allowed = """
      help quit episodes episode shots shot characters character open finish
      color which palette changes outdated palettes newest reserved
      """.words()
      .list()
    for verb in protocol.Verb.all {
      if allowed.has(verb.name) { continue }
      expect send("painter", verb.name) == "ERR denied only a color designer may do that"
    }

    expect send("painter", "HELP").starts_with("LIST {allowed.size}\n")
  })
}

test "a mistyped command is explained, and the connection goes on until QUIT" {
  with_server(() => {
    expect send("designer", "PAINT") == unknown_reply
    expect send("designer", "RESERVE") == "ERR usage RESERVE color outline|transparency"
    expect send("designer", "RESERVE red outline") == "ERR usage a color is written #RRGGBB"
    expect send("designer", "ｒｅｓｅｒｖｅ　＃ｆｆ００００　Outline\r") == "OK"

    reply = write_bytes("designer", "QUIT\nRESERVED\n", 1s)
    expect reply.bytes() == "OK\n" and reply.is_closed()
  })
}

test "a painter stays connected through a long pause" {
  with_server(() => {
    wait(3h, jumps: 10)
    expect send("painter", "RESERVED").starts_with("LIST")
  })
}

test "a silent connection is closed after a minute, or after 12 hours if it has signed in" {
  with_server(() => {
    expect not write_bytes("stranger", "", 55s).is_closed()
    expect write_bytes("stranger", "", 10s).is_closed()

    wait(11h + 55m, jumps: 10)
    expect not write_bytes("painter", "", 1s).is_closed()
    wait(5m, jumps: 10)
    expect write_bytes("painter", "", 1s).is_closed()
  })
}

test "a line of 16,384 bytes is read, and a longer one closes the connection" {
  with_server(() => {
    expect send("painter", "EPISODES".pad_end(16_384)) == "LIST 0"

    line = each("EPISODES".pad_end(16_385), "a ".repeat(10_000))
    reply = write_bytes("painter", "{line}\n", 1s)
    expect reply.bytes() == "ERR long the line is too long\n"
    expect reply.is_closed()
  })
}

test "a shutdown doesn't wait for an idle client" {
  with_server(() => {
    since = checkpoint()
    send_sigterm()
    expect since.exit_codes() == [0]
    expect checkpoint().at - since.at < 1000
  })
}

// ## Reserved colors

test "black and white are reserved from the start, and the designer's changes are kept" {
  with_server(() => {
    expect send("painter", "RESERVED") == "LIST 2\n#000000 outline\n#FFFFFF transparency"
    expect send("designer", "RESERVE #0000FF outline") == "OK"
    expect send("designer", "UNRESERVE #000000") == "OK"
    expect send("designer", "UNRESERVE #000000") == "ERR missing #000000 isn't reserved"

    restart()
    expect send("painter", "RESERVED") == "LIST 2\n#FFFFFF transparency\n#0000FF outline"
  })
}

test "with 256 reserved colors another is refused, but one of them can change its purpose" {
  with_server(() => {
    for i in 1..=254 {
      expect send("designer", "RESERVE #0000{i.hex(2)} outline") == "OK"
    }

    expect refusal("designer", "RESERVE #123456 outline") == "full"
    expect send("painter", "RESERVED").starts_with("LIST 256\n")

    send_all("designer", "RESERVE #000001 transparency\nUNRESERVE #000002\nRESERVE #123456 outline")
  })
}

// ## Approval

test "painters see a draft's colors only once it's approved" {
  with_server(() => {
    draft_aoi()
    expect refusal("painter", "NEWEST aoi uniform dusk") == "missing"
    expect send("painter", "PALETTES") == "LIST 0"

    send_all("designer", "APPROVE")
    expect send("painter", "NEWEST aoi uniform dusk")
      == "LIST 2 aoi uniform dusk v1\nhair #402020 #301828 #804040\nskin #FF7060 #E05848 #FF7870"
    expect send("designer", "DRAFTS") == "LIST 0"
    expect refusal("designer", "REVIEW") == "mode"
  })
}

test "the next draft keeps the picks, and only a palette that changes gets a new version" {
  with_server(() => {
    approve_aoi()
    send_all("designer", "DRAFT aoi uniform\nPART hair #404040 #222222 #808080\nDERIVE night")
    expect send("designer", "APPROVE") == "LIST 0 approved normal:v2 night:v1"
    expect send("painter", "PALETTES")
      == "LIST 3\naoi uniform dusk v1\naoi uniform night v1\naoi uniform normal v2"
  })
}

test "an empty draft can't be approved, and an approved lighting can't be removed" {
  with_server(() => {
    approve_aoi()
    send_all(
      "designer",
      "DRAFT aoi uniform\nUNPART hair\nUNPART skin\nDERIVE night\nUNDERIVE night",
    )
    expect send("designer", "APPROVE") == "ERR missing the draft has no parts"
    expect refusal("designer", "UNDERIVE dusk") == "conflict"
  })
}

test "a color can't be reserved if even an old version has it" {
  with_server(() => {
    approve_aoi()
    send_all("designer", "DRAFT aoi uniform\nUNPICK dusk hair shadow\nAPPROVE")
    expect send("designer", "RESERVE #301828 outline")
      == "ERR conflict #301828 is approved in aoi uniform dusk v1"
  })
}

test "when a color is approved and reserved at once, only one of them happens" {
  with_server(() => {
    draft_aoi()
    (approved, reserved) = simulate(
      only: [],
      () => tasks.all(
        () => refusal("designer", "APPROVE"),
        () => refusal("designer2", "RESERVE #301828 outline"),
      ),
    )
    expect (approved == "conflict") != (reserved == "conflict")
  })
}

// ## Failures

// This runs many times, each with a different crash, power loss or disk fault inside `simulate`.
test "whatever fails, an approval is saved whole or not at all, and a confirmed one is kept" {
  with_server(() => {
    approve_aoi()
    finish_shot("001", "dusk aoi uniform")
    send_all("designer", "DRAFT aoi uniform\nPART hair #505050 #202020 #808080")
    reply = simulate(() => send("designer", "APPROVE"))

    sign_in_designer("after")
    saved = ["PALETTES", "DRAFTS", "OUTDATED aoi uniform"].map(request => send("after", request))
    was_saved = saved == [
      "LIST 2\naoi uniform dusk v2\naoi uniform normal v2",
      "LIST 0",
      "LIST 1\n3 001 dusk v1 finished",
    ]
    was_dropped = saved
      == ["LIST 2\naoi uniform dusk v1\naoi uniform normal v1", "LIST 1\naoi uniform", "LIST 0"]
    expect was_saved or was_dropped
    if reply.starts_with("LIST") { expect was_saved }
    if reply.starts_with("ERR unsaved") { expect was_dropped }
  })
}

test "while the disk is full, painters go on working and see nothing that wasn't saved" {
  with_server(() => {
    plan_aoi()
    send_all("painter", "OPEN")
    send_all("designer", "DRAFT aoi uniform\nPICK dusk hair shadow #111111")
    set_disk_fault(:full)
    expect refusal("designer", "APPROVE") == "unsaved"
    expect send("painter", "COLOR hair shadow") == "OK #301828"
    expect send("painter", "CHANGES") == "LIST 0"

    set_disk_fault(:ok)
    expect send("designer", "APPROVE") == "LIST 0 approved dusk:v2"
  })
}

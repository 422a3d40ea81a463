// Runs the real main on a simulated network, disk and clock, for the tests here and in scenes/.
import tasks
import server/scenarios {
  checkpoint, close, power_loss, send_sigterm, set_disk_fault, start, wait, write_bytes,
}
import ./protocol
import ./scenes/fixtures {
  aoi_at_dusk, approve_aoi, draft_aoi, finish_shot, green_hair, plan_aoi, red_tie,
}

with scenarios

const painter_token = "Painter-token-0123456789"
pub const designer_token = "Designer-token-0123456789"

// ## The server

// Starts the server, with the connections "painter", "designer" and "designer2" signed in.
pub fn with_server(scenario: fn()) {
  scenarios.run(
    main,
    settings: [
      "--listen",
      "127.0.0.1:8090",
      "PAINTERS=ken:{painter_token}",
      "DESIGNERS=michiyo:{designer_token}",
    ],
    () => {
      sign_in_everyone()
      scenario()
    },
  )
}

// Cuts the power, and then everyone signs in again.
pub fn restart() {
  power_loss()
  for connection in ["painter", "designer", "designer2"] { close(connection) }
  start([])
  sign_in_everyone()
}

fn sign_in_everyone() {
  sign_in_painter("painter")
  sign_in_designer("designer")
  sign_in_designer("designer2")
}

pub fn sign_in_painter(connection: Str) {
  expect send(connection, "LOGIN {painter_token}") == "OK painter ken"
}

pub fn sign_in_designer(connection: Str) {
  expect send(connection, "LOGIN {designer_token}") == "OK designer michiyo"
}

// ## Requests

// Sends a request on the named connection, which stays open. Returns the reply, which is empty if
// there wasn't one.
pub fn send(connection: Str, request: Str) -> Text {
  write_bytes(connection, "{request}\n", 10s).bytes().utf8_lossy().trim_end()
}

// Sends each line, and expects it to be accepted.
pub fn send_all(connection: Str, requests: Str) {
  for request in requests.lines() {
    reply = send(connection, request)
    expect (request, reply.starts_with("OK") or reply.starts_with("LIST")) == (request, true)
  }
}

// Returns the code that the request is refused with, or else its whole reply.
pub fn refusal(connection: Str, request: Str) -> Text {
  reply = send(connection, request)
  reply.strip_prefix("ERR ")?.cut(' ').0 else reply
}

pub const unknown_reply = "ERR unknown there's no such command, and HELP lists them"
pub const mode_ended = "; drafting mode has ended, so send DRAFT again"

// Expects each edit to be refused with this code, and to end drafting mode. Then enters it again.
pub fn expect_refused(look: Str, code: Str, edits: [Str]) {
  for request in edits {
    reply = send("designer", request)
    expect (request, reply.starts_with("ERR {code} ")) == (request, true)
    expect reply.count(mode_ended) == 1 and refusal("designer", "APPROVE") == "mode"
    send_all("designer", "DRAFT {look}")
  }
}

// ## Connections

test "a client that doesn't sign in is closed, and its later lines aren't run" {
  with_server(() => {
    first = each("RESERVED", "", "LOGIN", "LOGIN wrong", "LOGIN {designer_token.lower_ascii()}")
    reply = write_bytes("stranger", "{first}\nLOGIN {designer_token}\nRESERVED\n", 1s)
    lines = reply.bytes().utf8_lossy().lines().map(line => line.starts_with("ERR login "))
    expect lines == [true]
    expect reply.is_closed()
  })
}

test "a painter is refused every command but their own" {
  with_server(() => {
    allowed = """
      help quit episodes episode shots shot characters character open finish
      color which palette changes outdated palettes newest reserved
      """.words()
      .list()
    for verb in protocol.Verb.all {
      if allowed.has(verb.name) { continue }
      expect send("painter", verb.name) == "ERR denied only a color designer may do that"
    }

    expect send("painter", "HELP").starts_with("LIST {allowed.size}\n")
  })
}

test "a mistyped command is explained, and the connection goes on until QUIT" {
  with_server(() => {
    expect send("designer", "PAINT") == unknown_reply
    expect send("designer", "RESERVE") == "ERR usage RESERVE color outline|transparency"
    expect send("designer", "RESERVE red outline") == "ERR usage a color is written #RRGGBB"
    expect send("designer", "ｒｅｓｅｒｖｅ　＃ｆｆ００００　Outline\r") == "OK"

    reply = write_bytes("designer", "QUIT\nRESERVED\n", 1s)
    expect reply.bytes() == "OK\n" and reply.is_closed()
  })
}

test "a painter stays connected through a long pause" {
  with_server(() => {
    wait(3h, jumps: 10)
    expect send("painter", "RESERVED").starts_with("LIST")
  })
}

test "a silent connection is closed after a minute, or after 12 hours if it has signed in" {
  with_server(() => {
    expect not write_bytes("stranger", "", 55s).is_closed()
    expect write_bytes("stranger", "", 10s).is_closed()

    wait(11h + 55m, jumps: 10)
    expect not write_bytes("painter", "", 1s).is_closed()
    wait(5m, jumps: 10)
    expect write_bytes("painter", "", 1s).is_closed()
  })
}

test "a line of 16,384 bytes is read, and a longer one closes the connection" {
  with_server(() => {
    expect send("painter", "EPISODES".pad_end(16_384)) == "LIST 0"

    line = each("EPISODES".pad_end(16_385), "a ".repeat(10_000))
    reply = write_bytes("painter", "{line}\n", 1s)
    expect reply.bytes() == "ERR long the line is too long\n"
    expect reply.is_closed()
  })
}

test "a shutdown doesn't wait for an idle client" {
  with_server(() => {
    since = checkpoint()
    send_sigterm()
    expect since.exit_codes() == [0]
    expect checkpoint().at - since.at < 1000
  })
}

// ## Reserved colors

test "black and white are reserved from the start, and the designer's changes are kept" {
  with_server(() => {
    expect send("painter", "RESERVED") == "LIST 2\n#000000 outline\n#FFFFFF transparency"
    expect send("designer", "RESERVE #0000FF outline") == "OK"
    expect send("designer", "UNRESERVE #000000") == "OK"
    expect send("designer", "UNRESERVE #000000") == "ERR missing #000000 isn't reserved"

    restart()
    expect send("painter", "RESERVED") == "LIST 2\n#FFFFFF transparency\n#0000FF outline"
  })
}

test "with 256 reserved colors another is refused, but one of them can change its purpose" {
  with_server(() => {
    for i in 1..=254 {
      expect send("designer", "RESERVE #0000{i.hex(2)} outline") == "OK"
    }

    expect refusal("designer", "RESERVE #123456 outline") == "full"
    expect send("painter", "RESERVED").starts_with("LIST 256\n")

    send_all("designer", "RESERVE #000001 transparency\nUNRESERVE #000002\nRESERVE #123456 outline")
  })
}

// ## Drafts

test "a preview stars the hand-picked color, which survives a recalculation" {
  with_server(() => {
    draft_aoi()
    expect send("designer", "PREVIEW dusk") == aoi_at_dusk

    send_all("designer", "DERIVE dusk #8080FF 100\nPART hair #606060 #303030 #A0A0A0\nUNPART skin")
    expect send("designer", "PREVIEW dusk") == "LIST 1\nhair #303060 #301828* #5050A0"
  })
}

test "a draft outlasts a power failure, and its review can be pasted into another" {
  with_server(() => {
    draft_aoi()
    send_all("designer", "DERIVE night")
    restart()

    expect send("designer", "DRAFT AOI Uniform") == "OK drafting aoi uniform resumed"
    commands = """
      PART hair #404040 #202020 #808080
      PART skin #FFE0C0 #E0B090 #FFF0E0
      DERIVE dusk #FF8080 100
      DERIVE night #6478B4 60
      PICK dusk hair shadow #301828
      """
    expect send("designer", "REVIEW") == "LIST 5\n{commands}"

    send_all("designer", "DRAFT ｱｵｲ 水着\n{commands}")
    expect send("designer", "REVIEW") == "LIST 5\n{commands}"
    expect send("designer", "DRAFTS") == "LIST 2\naoi uniform\nアオイ 水着"
  })
}

test "LEAVE, DISCARD and a refused DRAFT each end drafting mode" {
  with_server(() => {
    draft_aoi()
    ending = each("LEAVE", "DISCARD", "DRAFT aoi")
    _ = send("designer", ending)
    expect refusal("designer", "UNPART hair") == "mode"
    expect send("designer", "DRAFTS")
      == if ending == "DISCARD" { "LIST 0" } else { "LIST 1\naoi uniform" }
  })
}

test "a file of commands that starts with a byte order mark goes to its own costume" {
  with_server(() => {
    draft_aoi()
    _ = send("designer", "\u{FEFF}DRAFT ren coat\nPART hair #999999 #888888 #777777")
    expect send("designer", "REVIEW") == "LIST 1\nPART hair #999999 #888888 #777777"

    send_all("designer", "DRAFT aoi uniform")
    expect send("designer", "REVIEW").contains("PART hair #404040 #202020 #808080")
  })
}

test "a malformed edit is refused" {
  with_server(() => {
    draft_aoi()
    expect_refused("aoi uniform", "usage", [
      "DERIVE dawn",
      "DERIVE dusk #808080 101",
      "PICK dusk hair rim #123456",
      "PART hair #123456",
    ])
    expect refusal("designer", "PREVIEW dawn") == "missing"
  })
}

test "a refused edit stops the APPROVE after it, and other refusals keep the mode" {
  with_server(() => {
    approve_aoi()
    send_all("designer", "DRAFT aoi uniform\nPART brow #404040 #202020 #808080")
    expect refusal("designer", "DISTINCT hair brwo") == "missing"
    expect refusal("designer", "APPROVE") == "mode"
    expect send("designer", "DRAFT aoi uniform") == "OK drafting aoi uniform resumed"

    send_all("designer", "DISTINCT hair brow")
    expect refusal("designer", "") == "unknown"
    expect refusal("designer", "PREVIEW dawn") == "missing"
    expect refusal("designer", "APPROVE") == "conflict"
    expect send("designer", "UNPART brow") == "OK"
  })
}

test "an edit that's refused as stale keeps the mode, and so does the next" {
  with_server(() => {
    draft_aoi()
    send_all("designer2", "DRAFT aoi uniform\nDERIVE night")
    for _ in 0..2 { expect refusal("designer", "UNPART hair") == "stale" }
    send_all("designer2", "DISCARD")
  })
}

test "when two designers edit one draft at once, the second has to look at it again" {
  with_server(() => {
    draft_aoi()
    send_all("designer2", "DRAFT aoi uniform")
    replies = simulate(
      only: [],
      () => tasks.map(["designer", "designer2"], who => refusal(who, "DERIVE night")),
    )
    expect replies.sorted() == ["OK", "stale"]
  })
}

test "a draft that's discarded and started again is stale to whoever had the first" {
  with_server(() => {
    send_all("designer2", "DRAFT aoi uniform")
    send_all("designer", "DRAFT aoi uniform\nDISCARD\nDRAFT aoi uniform")
    expect refusal("designer2", "DISCARD") == "stale"
  })
}

// ## Edits that nobody has approved

test "DRAFT says that it resumed a draft with edits in it, whoever made them" {
  with_server(() => {
    draft_aoi()
    send_all("designer", "LEAVE")
    expect send("designer", "DRAFT aoi uniform") == "OK drafting aoi uniform resumed"
    expect send("designer", "APPROVE") == "LIST 0 approved normal:v1 dusk:v1"

    expect send("designer2", "DRAFT aoi uniform") == "OK drafting aoi uniform"
    expect send("designer", "DRAFT aoi uniform") == "OK drafting aoi uniform"
    send_all("designer2", green_hair)
    restart()
    expect send("designer", "DRAFT aoi uniform") == "OK drafting aoi uniform resumed"
    send_all("designer", "PART hair #404040 #202020 #808080")
    expect send("designer", "DRAFT aoi uniform") == "OK drafting aoi uniform"

    send_all("designer", "PICK dusk hair base #402020")  // This is the calculated color.
    expect send("designer", "DRAFT aoi uniform") == "OK drafting aoi uniform resumed"
    send_all("designer", "UNPICK dusk hair base")
    expect send("designer", "DRAFT aoi uniform") == "OK drafting aoi uniform"
  })
}

test "each kind of edit counts as a change until it's undone, whatever order that leaves" {
  with_server(() => {
    draft_aoi()
    send_all(
      "designer",
      """
        PART eyes #336699 #224466 #88AACC
        DERIVE night #8080FF 100
        PICK night skin base #776655
        DISTINCT hair skin
        DISTINCT eyes skin
        APPROVE
        """,
    )
    hair = "PART hair #404040 #202020 #808080"
    pick = "PICK dusk hair shadow #301828"
    for (change, undoing) in [
      ("PART tie #AA0000 #880000 #CC4444", "UNPART tie"),
      ("PART hair #404040 #202020 #808081", hair),
      ("UNPART hair\n{hair}", "DISTINCT skin hair\n{pick}"),
      ("DERIVE dawn #FFFFFF 100", "UNDERIVE dawn"),
      ("DERIVE dusk #FF8081 100", "DERIVE dusk #FF8080 100"),
      ("DERIVE dusk #FF8080 99", "DERIVE dusk #FF8080 100"),
      ("PICK dusk hair base #402020", "UNPICK dusk hair base"),
      ("PICK dusk hair shadow #301829", pick),
      ("UNPICK night skin base", "PICK night skin base #776655"),
      ("DISTINCT eyes hair", "UNDISTINCT hair eyes"),
      ("UNDISTINCT eyes skin", "DISTINCT skin eyes"),
      ("UNDISTINCT eyes skin\nDISTINCT eyes hair", "UNDISTINCT eyes hair\nDISTINCT eyes skin"),
    ] {
      send_all("designer", "DRAFT aoi uniform\n{change}")
      expect (change, send("designer", "DRAFT aoi uniform"))
        == (change, "OK drafting aoi uniform resumed")
      send_all("designer", undoing)
      expect (change, send("designer", "DRAFT aoi uniform")) == (change, "OK drafting aoi uniform")
    }
  })
}

test "a costume that was never approved is compared with an empty design" {
  with_server(() => {
    send_all("designer", "DRAFT ren coat\nDERIVE night")
    expect send("designer", "DRAFT ren coat") == "OK drafting ren coat resumed"
    send_all("designer", "UNDERIVE night")
    expect send("designer", "DRAFT ren coat") == "OK drafting ren coat"
  })
}

test "a designer who enters a draft during another's edit is told of it, or can't approve it" {
  with_server(() => {
    approve_aoi()
    send_all("designer2", "DRAFT aoi uniform")
    (entered, edited) = simulate(
      only: [],
      () => tasks.all(
        () => send("designer", "DRAFT aoi uniform"),
        () => send("designer2", "DERIVE night"),
      ),
    )
    expect edited == "OK"
    outcome = (entered, refusal("designer", "APPROVE"))
    expect outcome == ("OK drafting aoi uniform resumed", "LIST 0 approved night:v1")
      or outcome == ("OK drafting aoi uniform", "stale")
  })
}

// ## Mistyped commands

test "after a mistyped DRAFT, another costume's lines don't go to the draft from before" {
  with_server(() => {
    draft_aoi()
    send_all("designer", "APPROVE\nDRAFT aoi uniform")
    expect refusal("designer", "") == "unknown"
    expect send("designer", "PREVIEW dusk") == aoi_at_dusk
    send_all("designer", "DERIVE night")

    expect refusal("designer", "DRAFT蓮 私服") == "unknown"
    expect refusal("designer", "PICK dusk hair shadow #111122") == "mode"
    expect refusal("designer", "APPROVE") == "mode"
    expect send("designer", "DRAFT aoi uniform") == "OK drafting aoi uniform resumed"
    expect send("designer", "PREVIEW dusk") == aoi_at_dusk
    send_all("designer", "DISCARD")
  })
}

test "a DRAFT that runs into the line before it ends drafting mode" {
  with_server(() => {
    approve_aoi()
    send_all("designer", "DRAFT aoi uniform\nDERIVE night")
    expect refusal("designer", "{red_tie}DRAFT 蓮 私服") == "usage"
    for request in [green_hair, "APPROVE"] { expect refusal("designer", request) == "mode" }
    expect send("designer", "DRAFT aoi uniform") == "OK drafting aoi uniform resumed"
    expect send("designer", "PREVIEW dusk") == aoi_at_dusk
    expect refusal("designer", "PREVIEW duskDRAFT 蓮 私服") == "usage"
    expect refusal("designer", "DISCARD") == "mode"
    send_all("designer", "DRAFT aoi uniform\nDISCARD")
  })
}

test "any unknown command ends drafting mode and says so, and keeps the draft and the selection" {
  with_server(() => {
    plan_aoi()
    send_all(
      "designer",
      "EPISODE 3\nSHOT 010\nOPEN\nCHARACTER aoi\nDRAFT aoi uniform\nDERIVE night",
    )
    review = send("designer", "REVIEW")
    typos = protocol.Verb.all.map(verb => copy "{verb.name}蓮 私服".bytes)
    for typo in typos + [concat(["#"]), concat(["LOGIN {designer_token}"]), [0], [0xFF]] {
      reply = write_bytes("designer", concat([typo, "\n"]), 10s).bytes().utf8_lossy()
      expect reply.starts_with("ERR unknown ") and reply.contains("drafting mode has ended")
      expect send("designer", "PAINT") == unknown_reply
      for request in ["UNPART hair", "APPROVE", "DISCARD"] {
        expect refusal("designer", request) == "mode"
      }

      expect send("designer", "COLOR hair shadow") == "OK #301828"
      send_all("designer", "DRAFT aoi uniform")
      expect send("designer", "REVIEW") == review
    }
  })
}

test "any line that's refused as usage ends drafting mode and says so, and keeps the draft" {
  with_server(() => {
    draft_aoi()
    review = send("designer", "REVIEW")
    malformed: List<Text> = ["RESERVE red outline", "PREVIEW \u{1B}", "DRAFT ren \u{1B}"]
    for line in protocol.Verb.all.map(verb => "{verb.name} a b c d e f") + malformed {
      reply = send("designer", line)
      expect (line, reply.starts_with("ERR usage ")) == (line, true)
      for request in ["UNPART hair", "APPROVE", "DISCARD"] {
        expect (line, refusal("designer", request)) == (line, "mode")
      }

      expect reply == send("designer", line) + mode_ended
      send_all("designer", "DRAFT aoi uniform")
      expect send("designer", "REVIEW") == review
    }
  })
}

test "DRAFTS ends drafting mode only if it has words after it" {
  with_server(() => {
    expect send("designer", "DRAFT 葵 *") == "OK drafting 葵 *"
    expect send("designer", "DRAFTS") == "LIST 1\n葵 *"
    send_all("designer", "DRAFTS \u{200B}\nPREVIEW normal")
    expect send("designer", "DRAFTS {each("蓮 私服", "蓮")}")
      == "ERR usage DRAFTS; drafting mode has ended, so send DRAFT again"
    expect refusal("designer", "PART hair #111122 #0A0A14 #333355") == "mode"
    expect send("designer", "DRAFTS 蓮 私服") == "ERR usage DRAFTS"
    expect send("designer", "DRAFT 葵 *") == "OK drafting 葵 *"
  })
}

test "a line with no words doesn't end drafting mode, and nor does another designer's typo" {
  with_server(() => {
    draft_aoi()
    for blank in ["", "\r", " \t", "\u{3000}", "\u{FEFF}", "\u{200B} \u{200E}"] {
      expect send("designer", blank) == unknown_reply
    }

    send_all("designer2", "DRAFT aoi uniform")
    expect refusal("designer2", "DRAFTren coat") == "unknown"
    send_all("designer", "APPROVE")
  })
}

// ## Approval

test "painters see a draft's colors only once it's approved" {
  with_server(() => {
    draft_aoi()
    expect refusal("painter", "NEWEST aoi uniform dusk") == "missing"
    expect send("painter", "PALETTES") == "LIST 0"

    send_all("designer", "APPROVE")
    expect send("painter", "NEWEST aoi uniform dusk")
      == "LIST 2 aoi uniform dusk v1\nhair #402020 #301828 #804040\nskin #FF7060 #E05848 #FF7870"
    expect send("designer", "DRAFTS") == "LIST 0"
    expect refusal("designer", "REVIEW") == "mode"
  })
}

test "the next draft keeps the picks, and only a palette that changes gets a new version" {
  with_server(() => {
    approve_aoi()
    send_all("designer", "DRAFT aoi uniform\nPART hair #404040 #222222 #808080\nDERIVE night")
    expect send("designer", "APPROVE") == "LIST 0 approved normal:v2 night:v1"
    expect send("painter", "PALETTES")
      == "LIST 3\naoi uniform dusk v1\naoi uniform night v1\naoi uniform normal v2"
  })
}

test "an empty draft can't be approved, and an approved lighting can't be removed" {
  with_server(() => {
    approve_aoi()
    send_all(
      "designer",
      "DRAFT aoi uniform\nUNPART hair\nUNPART skin\nDERIVE night\nUNDERIVE night",
    )
    expect send("designer", "APPROVE") == "ERR missing the draft has no parts"
    expect refusal("designer", "UNDERIVE dusk") == "conflict"
  })
}

test "a color can't be reserved if even an old version has it" {
  with_server(() => {
    approve_aoi()
    send_all("designer", "DRAFT aoi uniform\nUNPICK dusk hair shadow\nAPPROVE")
    expect send("designer", "RESERVE #301828 outline")
      == "ERR conflict #301828 is approved in aoi uniform dusk v1"
  })
}

test "when a color is approved and reserved at once, only one of them happens" {
  with_server(() => {
    draft_aoi()
    (approved, reserved) = simulate(
      only: [],
      () => tasks.all(
        () => refusal("designer", "APPROVE"),
        () => refusal("designer2", "RESERVE #301828 outline"),
      ),
    )
    expect (approved == "conflict") != (reserved == "conflict")
  })
}

// ## Failures

// This runs many times, each with a different crash, power loss or disk fault inside `simulate`.
test "whatever fails, an approval is saved whole or not at all, and a confirmed one is kept" {
  with_server(() => {
    approve_aoi()
    finish_shot("001", "dusk aoi uniform")
    send_all("designer", "DRAFT aoi uniform\nPART hair #505050 #202020 #808080")
    reply = simulate(() => send("designer", "APPROVE"))

    sign_in_designer("after")
    saved = ["PALETTES", "DRAFTS", "OUTDATED aoi uniform"].map(request => send("after", request))
    was_saved = saved == [
      "LIST 2\naoi uniform dusk v2\naoi uniform normal v2",
      "LIST 0",
      "LIST 1\n3 001 dusk v1 finished",
    ]
    was_dropped = saved
      == ["LIST 2\naoi uniform dusk v1\naoi uniform normal v1", "LIST 1\naoi uniform", "LIST 0"]
    expect was_saved or was_dropped
    if reply.starts_with("LIST") { expect was_saved }
    if reply.starts_with("ERR unsaved") { expect was_dropped }
  })
}

test "while the disk is full, painters go on working and see nothing that wasn't saved" {
  with_server(() => {
    plan_aoi()
    send_all("painter", "OPEN")
    send_all("designer", "DRAFT aoi uniform\nPICK dusk hair shadow #111111")
    set_disk_fault(:full)
    expect refusal("designer", "APPROVE") == "unsaved"
    expect send("painter", "COLOR hair shadow") == "OK #301828"
    expect send("painter", "CHANGES") == "LIST 0"

    set_disk_fault(:ok)
    expect send("designer", "APPROVE") == "LIST 0 approved dusk:v2"
  })
}

test "a pick that can't be saved stops the approval after it, even if the disk has room by then" {
  with_server(() => {
    draft_aoi()
    set_disk_fault(:full)
    expect send("designer", "PICK dusk skin base #EE9977")
      == "ERR unsaved the server can't save now, and nothing was changed{mode_ended}"
    set_disk_fault(:ok)
    expect refusal("designer", "APPROVE") == "mode"
  })
}

// `stale` keeps the mode, so it mustn't rest on another's edit that's then taken back.
test "when two designers edit at once on a full disk, neither can go on to approve" {
  with_server(() => {
    draft_aoi()
    send_all("designer2", "DRAFT aoi uniform")
    designers = ["designer", "designer2"]
    set_disk_fault(:full)
    replies = simulate(only: [], () => tasks.map(designers, who => refusal(who, "DERIVE night")))
    expect replies == ["unsaved", "unsaved"]
    set_disk_fault(:ok)
    for who in designers { expect refusal(who, "APPROVE") == "mode" }
  })
}

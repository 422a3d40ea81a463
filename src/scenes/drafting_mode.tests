// Which lines end drafting mode, and which keep it.
import tasks
import server/scenarios { set_disk_fault, write_bytes }
import ../main {
  designer_token, expect_refused, mode_ended, refusal, send, send_all, unknown_reply, with_server,
}
import ../protocol
import ./fixtures { aoi_at_dusk, approve_aoi, draft_aoi, green_hair, plan_aoi, red_tie }

with scenarios

test "LEAVE, DISCARD and a refused DRAFT each end drafting mode" {
  with_server(() => {
    draft_aoi()
    ending = each("LEAVE", "DISCARD", "DRAFT aoi")
    _ = send("designer", ending)
    expect refusal("designer", "UNPART hair") == "mode"
    expect send("designer", "DRAFTS")
      == if ending == "DISCARD" { "LIST 0" } else { "LIST 1\naoi uniform" }
  })
}

test "a DRAFT that can't be saved ends the mode in the draft from before" {
  with_server(() => {
    draft_aoi()
    set_disk_fault(:full)
    expect send("designer", "DRAFT ren coat")
      == "ERR unsaved the server can't save now, and nothing was changed"
    set_disk_fault(:ok)
    expect refusal("designer", "APPROVE") == "mode"
  })
}

// ## Mistyped commands

test "after a mistyped DRAFT, another costume's lines don't go to the draft from before" {
  with_server(() => {
    draft_aoi()
    send_all("designer", "APPROVE\nDRAFT aoi uniform")
    expect refusal("designer", "") == "unknown"
    expect send("designer", "PREVIEW dusk") == aoi_at_dusk
    send_all("designer", "DERIVE night")

    expect refusal("designer", "DRAFT蓮 私服") == "unknown"
    expect refusal("designer", "PICK dusk hair shadow #111122") == "mode"
    expect refusal("designer", "APPROVE") == "mode"
    expect send("designer", "DRAFT aoi uniform") == "OK drafting aoi uniform resumed"
    expect send("designer", "PREVIEW dusk") == aoi_at_dusk
    send_all("designer", "DISCARD")
  })
}

test "a DRAFT that runs into the line before it ends drafting mode" {
  with_server(() => {
    approve_aoi()
    send_all("designer", "DRAFT aoi uniform\nDERIVE night")
    expect refusal("designer", "{red_tie}DRAFT 蓮 私服") == "usage"
    for request in [green_hair, "APPROVE"] { expect refusal("designer", request) == "mode" }
    expect send("designer", "DRAFT aoi uniform") == "OK drafting aoi uniform resumed"
    expect send("designer", "PREVIEW dusk") == aoi_at_dusk
    expect refusal("designer", "PREVIEW duskDRAFT 蓮 私服") == "usage"
    expect refusal("designer", "DISCARD") == "mode"
    send_all("designer", "DRAFT aoi uniform\nDISCARD")
  })
}

test "any unknown command ends drafting mode and says so, and keeps the draft and the selection" {
  with_server(() => {
    plan_aoi()
    send_all(
      "designer",
      "EPISODE 3\nSHOT 010\nOPEN\nCHARACTER aoi\nDRAFT aoi uniform\nDERIVE night",
    )
    review = send("designer", "REVIEW")
    typos = protocol.Verb.all.map(verb => copy "{verb.name}蓮 私服".bytes)
    for typo in typos + [concat(["#"]), concat(["LOGIN {designer_token}"]), [0], [0xFF]] {
      reply = write_bytes("designer", concat([typo, "\n"]), 10s).bytes().utf8_lossy()
      expect reply.starts_with("ERR unknown ") and reply.contains("drafting mode has ended")
      expect send("designer", "PAINT") == unknown_reply
      for request in ["UNPART hair", "APPROVE", "DISCARD"] {
        expect refusal("designer", request) == "mode"
      }

      expect send("designer", "COLOR hair shadow") == "OK #301828"
      send_all("designer", "DRAFT aoi uniform")
      expect send("designer", "REVIEW") == review
    }
  })
}

test "any line that's refused as usage ends drafting mode and says so, and keeps the draft" {
  with_server(() => {
    draft_aoi()
    review = send("designer", "REVIEW")
    malformed: List<Text> = ["RESERVE red outline", "PREVIEW \u{1B}", "DRAFT ren \u{1B}"]
    for line in protocol.Verb.all.map(verb => "{verb.name} a b c d e f") + malformed {
      reply = send("designer", line)
      expect (line, reply.starts_with("ERR usage ")) == (line, true)
      for request in ["UNPART hair", "APPROVE", "DISCARD"] {
        expect (line, refusal("designer", request)) == (line, "mode")
      }

      expect reply == send("designer", line) + mode_ended
      send_all("designer", "DRAFT aoi uniform")
      expect send("designer", "REVIEW") == review
    }
  })
}

test "DRAFTS ends drafting mode only if it has words after it" {
  with_server(() => {
    expect send("designer", "DRAFT 葵 *") == "OK drafting 葵 *"
    expect send("designer", "DRAFTS") == "LIST 1\n葵 *"
    send_all("designer", "DRAFTS \u{200B}\nPREVIEW normal")
    expect send("designer", "DRAFTS {each("蓮 私服", "蓮")}")
      == "ERR usage DRAFTS; drafting mode has ended, so send DRAFT again"
    expect refusal("designer", "PART hair #111122 #0A0A14 #333355") == "mode"
    expect send("designer", "DRAFTS 蓮 私服") == "ERR usage DRAFTS"
    expect send("designer", "DRAFT 葵 *") == "OK drafting 葵 *"
  })
}

test "a line with no words doesn't end drafting mode, and nor does another designer's typo" {
  with_server(() => {
    draft_aoi()
    for blank in ["", "\r", " \t", "\u{3000}", "\u{FEFF}", "\u{200B} \u{200E}"] {
      expect send("designer", blank) == unknown_reply
    }

    send_all("designer2", "DRAFT aoi uniform")
    expect refusal("designer2", "DRAFTren coat") == "unknown"
    send_all("designer", "APPROVE")
  })
}

// ## Refused edits

test "a malformed edit is refused" {
  with_server(() => {
    draft_aoi()
    expect_refused("aoi uniform", "usage", [
      "DERIVE dawn",
      "DERIVE dusk #808080 101",
      "PICK dusk hair rim #123456",
      "PART hair #123456",
    ])
    expect refusal("designer", "PREVIEW dawn") == "missing"
  })
}

test "a refused edit stops the APPROVE after it, and other refusals keep the mode" {
  with_server(() => {
    approve_aoi()
    send_all("designer", "DRAFT aoi uniform\nPART brow #404040 #202020 #808080")
    expect refusal("designer", "DISTINCT hair brwo") == "missing"
    expect refusal("designer", "APPROVE") == "mode"
    expect send("designer", "DRAFT aoi uniform") == "OK drafting aoi uniform resumed"

    send_all("designer", "DISTINCT hair brow")
    expect refusal("designer", "") == "unknown"
    expect refusal("designer", "PREVIEW dawn") == "missing"
    expect refusal("designer", "APPROVE") == "conflict"
    expect send("designer", "UNPART brow") == "OK"
  })
}

test "an edit that's refused as stale keeps the mode, and so does the next" {
  with_server(() => {
    draft_aoi()
    send_all("designer2", "DRAFT aoi uniform\nDERIVE night")
    for _ in 0..2 { expect refusal("designer", "UNPART hair") == "stale" }
    send_all("designer2", "DISCARD")
  })
}

test "a pick that can't be saved stops the approval after it, even if the disk has room by then" {
  with_server(() => {
    draft_aoi()
    set_disk_fault(:full)
    expect send("designer", "PICK dusk skin base #EE9977")
      == "ERR unsaved the server can't save now, and nothing was changed{mode_ended}"
    set_disk_fault(:ok)
    expect refusal("designer", "APPROVE") == "mode"
  })
}

// `stale` keeps the mode, so it mustn't rest on another's edit that's then taken back.
test "when two designers edit at once on a full disk, neither can go on to approve" {
  with_server(() => {
    draft_aoi()
    send_all("designer2", "DRAFT aoi uniform")
    designers = ["designer", "designer2"]
    set_disk_fault(:full)
    replies = simulate(only: [], () => tasks.map(designers, who => refusal(who, "DERIVE night")))
    expect replies == ["unsaved", "unsaved"]
    set_disk_fault(:ok)
    for who in designers { expect refusal(who, "APPROVE") == "mode" }
  })
}

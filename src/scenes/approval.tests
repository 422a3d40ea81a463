// What an approval saves, and when painters see it.
import server/scenarios { set_disk_fault }
import ../main { refusal, send, send_all, sign_in_designer, with_server }
import ./fixtures { approve_aoi, draft_aoi, finish_shot, plan_aoi }

with scenarios

test "painters see a draft's colors only once it's approved" {
  with_server(() => {
    draft_aoi()
    expect refusal("painter", "NEWEST aoi uniform dusk") == "missing"
    expect send("painter", "PALETTES") == "LIST 0"

    send_all("designer", "APPROVE")
    expect send("painter", "NEWEST aoi uniform dusk")
      == "LIST 2 aoi uniform dusk v1\nhair #402020 #301828 #804040\nskin #FF7060 #E05848 #FF7870"
    expect send("designer", "DRAFTS") == "LIST 0"
    expect refusal("designer", "REVIEW") == "mode"
  })
}

test "the next draft keeps the picks, and only a palette that changes gets a new version" {
  with_server(() => {
    approve_aoi()
    send_all("designer", "DRAFT aoi uniform\nPART hair #404040 #222222 #808080\nDERIVE night")
    expect send("designer", "APPROVE") == "LIST 0 approved normal:v2 night:v1"
    expect send("painter", "PALETTES")
      == "LIST 3\naoi uniform dusk v1\naoi uniform night v1\naoi uniform normal v2"
  })
}

test "an empty draft can't be approved, and an approved lighting can't be removed" {
  with_server(() => {
    approve_aoi()
    send_all(
      "designer",
      "DRAFT aoi uniform\nUNPART hair\nUNPART skin\nDERIVE night\nUNDERIVE night",
    )
    expect send("designer", "APPROVE") == "ERR missing the draft has no parts"
    expect refusal("designer", "UNDERIVE dusk") == "conflict"
  })
}

// This runs many times, each with a different crash, power loss or disk fault inside `simulate`.
test "whatever fails, an approval is saved whole or not at all, and a confirmed one is kept" {
  with_server(() => {
    approve_aoi()
    finish_shot("001", "dusk aoi uniform")
    send_all("designer", "DRAFT aoi uniform\nPART hair #505050 #202020 #808080")
    reply = simulate(() => send("designer", "APPROVE"))

    sign_in_designer("after")
    saved = ["PALETTES", "DRAFTS", "OUTDATED aoi uniform"].map(request => send("after", request))
    was_saved = saved == [
      "LIST 2\naoi uniform dusk v2\naoi uniform normal v2",
      "LIST 0",
      "LIST 1\n3 001 dusk v1 finished",
    ]
    was_dropped = saved
      == ["LIST 2\naoi uniform dusk v1\naoi uniform normal v1", "LIST 1\naoi uniform", "LIST 0"]
    expect was_saved or was_dropped
    if reply.starts_with("LIST") { expect was_saved }
    if reply.starts_with("ERR unsaved") { expect was_dropped }
  })
}

test "while the disk is full, painters go on working and see nothing that wasn't saved" {
  with_server(() => {
    plan_aoi()
    send_all("painter", "OPEN")
    send_all("designer", "DRAFT aoi uniform\nPICK dusk hair shadow #111111")
    set_disk_fault(:full)
    expect refusal("designer", "APPROVE") == "unsaved"
    expect send("painter", "COLOR hair shadow") == "OK #301828"
    expect send("painter", "CHANGES") == "LIST 0"

    set_disk_fault(:ok)
    expect send("designer", "APPROVE") == "LIST 0 approved dusk:v2"
  })
}

// What an approval saves, and when painters see it.
import server/scenarios { set_disk_fault }
import ../main { mode_ended, refusal, send, send_all, sign_in_designer, with_server }
import ./fixtures { approve_aoi, brown_hair, draft_aoi, finish_shot, flat_pupil, plan_aoi }

with scenarios

test "painters see a draft's colors only once it's approved" {
  with_server(() => {
    draft_aoi()
    expect refusal("painter", "NEWEST aoi uniform dusk") == "missing"
    expect send("painter", "PALETTES") == "LIST 0"

    send_all("designer", "APPROVE")
    expect send("painter", "NEWEST aoi uniform dusk")
      == "LIST 2 aoi uniform dusk v1\nhair #402020 #301828 #804040\nskin #FF7060 #E05848 #FF7870"
    expect send("designer", "DRAFTS") == "LIST 0"
    expect refusal("designer", "REVIEW") == "mode"
  })
}

test "the next draft keeps the picks, and only a palette that changes gets a new version" {
  with_server(() => {
    approve_aoi()
    send_all("designer", "DRAFT aoi uniform\nPART hair #404040 #222222 #808080\nDERIVE night")
    expect send("designer", "APPROVE") == "LIST 0 approved normal:v2 night:v1"
    expect send("painter", "PALETTES")
      == "LIST 3\naoi uniform dusk v1\naoi uniform night v1\naoi uniform normal v2"
  })
}

test "a palette whose parts have only changed their order gets no new version" {
  with_server(() => {
    send_all("designer", "DRAFT 葵 制服\nPART hair 5a3c32 3c2823 96705a\n{flat_pupil}\nAPPROVE")
    send_all("designer", "DRAFT 葵 制服\nUNPART hair\n{brown_hair}")
    expect send("designer", "REVIEW") == "LIST 2\n{flat_pupil}\n{brown_hair}"
    expect send("designer", "APPROVE") == "LIST 0 approved"
    expect send("painter", "NEWEST 葵 制服 normal")
      == "LIST 2 葵 制服 normal v1\nhair #5A3C32 #3C2823 #96705A\npupil #202020 #202020 #202020"
  })
}

test "an empty draft can't be approved, and an approved lighting can't be removed" {
  with_server(() => {
    approve_aoi()
    send_all(
      "designer",
      "DRAFT aoi uniform\nUNPART hair\nUNPART skin\nDERIVE night\nUNDERIVE night",
    )
    expect send("designer", "APPROVE") == "ERR missing the draft has no parts"
    expect refusal("designer", "UNDERIVE dusk") == "conflict"
  })
}

test "UNDERIVE normal is refused as usage until the costume is approved, and then as a conflict" {
  with_server(() => {
    send_all("designer", "DRAFT 葵 制服\nPART hair 5a3c32 3c2823 96705a\n{flat_pupil}")
    expect refusal("designer", "UNDERIVE normal") == "usage"
    expect send("designer", "DRAFT 葵 制服") == "OK drafting 葵 制服 resumed"
    expect send("designer", "APPROVE") == "LIST 0 approved normal:v1"

    send_all("designer", "DRAFT 葵 制服")
    expect send("designer", "UNDERIVE normal")
      == "ERR conflict normal has been approved, and shots may need it{mode_ended}"
    expect refusal("designer", "REVIEW") == "mode"
  })
}

// This runs many times, each with a different crash, power loss or disk fault inside `simulate`.
test "whatever fails, an approval is saved whole or not at all, and a confirmed one is kept" {
  with_server(() => {
    approve_aoi()
    finish_shot("001", "dusk aoi uniform")
    send_all("designer", "DRAFT aoi uniform\nPART hair #505050 #202020 #808080")
    reply = simulate(() => send("designer", "APPROVE"))

    sign_in_designer("after")
    saved = ["PALETTES", "DRAFTS", "OUTDATED aoi uniform"].map(request => send("after", request))
    was_saved = saved == [
      "LIST 2\naoi uniform dusk v2\naoi uniform normal v2",
      "LIST 0",
      "LIST 1\n3 001 dusk v1 finished",
    ]
    was_dropped = saved
      == ["LIST 2\naoi uniform dusk v1\naoi uniform normal v1", "LIST 1\naoi uniform", "LIST 0"]
    expect was_saved or was_dropped
    if reply.starts_with("LIST") { expect was_saved }
    if reply.starts_with("ERR unsaved") { expect was_dropped }
  })
}

test "while the disk is full, painters go on working and see nothing that wasn't saved" {
  with_server(() => {
    plan_aoi()
    send_all("painter", "OPEN")
    send_all("designer", "DRAFT aoi uniform\nPICK dusk hair shadow #111111")
    set_disk_fault(:full)
    expect refusal("designer", "APPROVE") == "unsaved"
    expect send("painter", "COLOR hair shadow") == "OK #301828"
    expect send("painter", "CHANGES") == "LIST 0"

    set_disk_fault(:ok)
    expect send("designer", "APPROVE") == "LIST 0 approved dusk:v2"
  })
}

// Editing a draft, which outlasts its connection and is shared by all designers.
import tasks
import server/scenarios
import ../main { refusal, restart, send, send_all, with_server }
import ./fixtures { aoi_at_dusk, approve_aoi, draft_aoi, green_hair }

with scenarios

// ## Edits

test "a preview stars the hand-picked color, which survives a recalculation" {
  with_server(() => {
    draft_aoi()
    expect send("designer", "PREVIEW dusk") == aoi_at_dusk

    send_all("designer", "DERIVE dusk #8080FF 100\nPART hair #606060 #303030 #A0A0A0\nUNPART skin")
    expect send("designer", "PREVIEW dusk") == "LIST 1\nhair #303060 #301828* #5050A0"
  })
}

test "a draft outlasts a power failure, and its review can be pasted into another" {
  with_server(() => {
    draft_aoi()
    send_all("designer", "DERIVE night")
    restart()

    expect send("designer", "DRAFT AOI Uniform") == "OK drafting aoi uniform resumed"
    commands = """
      PART hair #404040 #202020 #808080
      PART skin #FFE0C0 #E0B090 #FFF0E0
      DERIVE dusk #FF8080 100
      DERIVE night #6478B4 60
      PICK dusk hair shadow #301828
      """
    expect send("designer", "REVIEW") == "LIST 5\n{commands}"

    send_all("designer", "DRAFT ｱｵｲ 水着\n{commands}")
    expect send("designer", "REVIEW") == "LIST 5\n{commands}"
    expect send("designer", "DRAFTS") == "LIST 2\naoi uniform\nアオイ 水着"
  })
}

test "a file of commands that starts with a byte order mark goes to its own costume" {
  with_server(() => {
    draft_aoi()
    _ = send("designer", "\u{FEFF}DRAFT ren coat\nPART hair #999999 #888888 #777777")
    expect send("designer", "REVIEW") == "LIST 1\nPART hair #999999 #888888 #777777"

    send_all("designer", "DRAFT aoi uniform")
    expect send("designer", "REVIEW").contains("PART hair #404040 #202020 #808080")
  })
}

// ## Stale drafts

test "a stale draft can't be checked, previewed, tried or discarded, but it can be left" {
  with_server(() => {
    approve_aoi()
    for who in ["designer", "designer2"] { send_all(who, "DRAFT aoi uniform") }
    send_all("designer2", "DERIVE dusk")
    for request in ["CHECK", "PREVIEW normal", "IMPACT", "DISCARD"] {
      expect (request, refusal("designer", request)) == (request, "stale")
    }

    expect send("designer", "LEAVE") == "OK"
    expect refusal("designer", "CHECK") == "mode"
    send_all("designer2", "DISCARD")
  })
}

test "when two designers edit one draft at once, the second has to look at it again" {
  with_server(() => {
    draft_aoi()
    send_all("designer2", "DRAFT aoi uniform")
    replies = simulate(
      only: [],
      () => tasks.map(["designer", "designer2"], who => refusal(who, "DERIVE night")),
    )
    expect replies.sorted() == ["OK", "stale"]
  })
}

test "a draft that's discarded and started again is stale to whoever had the first" {
  with_server(() => {
    send_all("designer2", "DRAFT aoi uniform")
    send_all("designer", "DRAFT aoi uniform\nDISCARD\nDRAFT aoi uniform")
    expect refusal("designer2", "DISCARD") == "stale"
  })
}

// ## Edits that nobody has approved

test "DRAFT says that it resumed a draft with edits in it, whoever made them" {
  with_server(() => {
    draft_aoi()
    send_all("designer", "LEAVE")
    expect send("designer", "DRAFT aoi uniform") == "OK drafting aoi uniform resumed"
    expect send("designer", "APPROVE") == "LIST 0 approved normal:v1 dusk:v1"

    expect send("designer2", "DRAFT aoi uniform") == "OK drafting aoi uniform"
    expect send("designer", "DRAFT aoi uniform") == "OK drafting aoi uniform"
    send_all("designer2", green_hair)
    restart()
    expect send("designer", "DRAFT aoi uniform") == "OK drafting aoi uniform resumed"
    send_all("designer", "PART hair #404040 #202020 #808080")
    expect send("designer", "DRAFT aoi uniform") == "OK drafting aoi uniform"

    send_all("designer", "PICK dusk hair base #402020")  // This is the calculated color.
    expect send("designer", "DRAFT aoi uniform") == "OK drafting aoi uniform resumed"
    send_all("designer", "UNPICK dusk hair base")
    expect send("designer", "DRAFT aoi uniform") == "OK drafting aoi uniform"
  })
}

test "each kind of edit counts as a change until it's undone, whatever order that leaves" {
  with_server(() => {
    draft_aoi()
    send_all(
      "designer",
      """
        PART eyes #336699 #224466 #88AACC
        DERIVE night #8080FF 100
        PICK night skin base #776655
        DISTINCT hair skin
        DISTINCT eyes skin
        APPROVE
        """,
    )
    hair = "PART hair #404040 #202020 #808080"
    pick = "PICK dusk hair shadow #301828"
    for (change, undoing) in [
      ("PART tie #AA0000 #880000 #CC4444", "UNPART tie"),
      ("PART hair #404040 #202020 #808081", hair),
      ("UNPART hair\n{hair}", "DISTINCT skin hair\n{pick}"),
      ("DERIVE dawn #FFFFFF 100", "UNDERIVE dawn"),
      ("DERIVE dusk #FF8081 100", "DERIVE dusk #FF8080 100"),
      ("DERIVE dusk #FF8080 99", "DERIVE dusk #FF8080 100"),
      ("PICK dusk hair base #402020", "UNPICK dusk hair base"),
      ("PICK dusk hair shadow #301829", pick),
      ("UNPICK night skin base", "PICK night skin base #776655"),
      ("DISTINCT eyes hair", "UNDISTINCT hair eyes"),
      ("UNDISTINCT eyes skin", "DISTINCT skin eyes"),
      ("UNDISTINCT eyes skin\nDISTINCT eyes hair", "UNDISTINCT eyes hair\nDISTINCT eyes skin"),
    ] {
      send_all("designer", "DRAFT aoi uniform\n{change}")
      expect (change, send("designer", "DRAFT aoi uniform"))
        == (change, "OK drafting aoi uniform resumed")
      send_all("designer", undoing)
      expect (change, send("designer", "DRAFT aoi uniform")) == (change, "OK drafting aoi uniform")
    }
  })
}

test "a costume that was never approved is compared with an empty design" {
  with_server(() => {
    send_all("designer", "DRAFT ren coat\nDERIVE night")
    expect send("designer", "DRAFT ren coat") == "OK drafting ren coat resumed"
    send_all("designer", "UNDERIVE night")
    expect send("designer", "DRAFT ren coat") == "OK drafting ren coat"
  })
}

test "a designer who enters a draft during another's edit is told of it, or can't approve it" {
  with_server(() => {
    approve_aoi()
    send_all("designer2", "DRAFT aoi uniform")
    (entered, edited) = simulate(
      only: [],
      () => tasks.all(
        () => send("designer", "DRAFT aoi uniform"),
        () => send("designer2", "DERIVE night"),
      ),
    )
    expect edited == "OK"
    outcome = (entered, refusal("designer", "APPROVE"))
    expect outcome == ("OK drafting aoi uniform resumed", "LIST 0 approved night:v1")
      or outcome == ("OK drafting aoi uniform", "stale")
  })
}

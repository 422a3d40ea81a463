// COPY, which gives one lighting the light and the picks of another.
import tasks
import server/scenarios { set_disk_fault }
import ../main { expect_refused, refusal, restart, send, send_all, sign_in_designer, with_server }
import ./fixtures {
  aoi_at_dusk, approve_aoi, brown_hair, draft_aoi, pale_skin, red_tie, share_hair_and_skin,
}

with scenarios

// ## What's copied, and what the reply says

test "COPY keeps the picks that a lighting has, in their places, and adds the others last" {
  with_server(() => {
    draft_aoi()
    send_all(
      "designer",
      """
        DERIVE night
        PICK night skin shadow #504050
        PICK dusk skin base #C08070
        PICK night hair shadow #101020
        PICK night hair base #202030
        """,
    )
    if each(false, true) { send_all("designer", "APPROVE\nDRAFT aoi uniform") }
    expect send("designer", "COPY night dusk") == "OK differs"
    expect send("designer", "REVIEW") == """
      LIST 11
      PART hair #404040 #202020 #808080
      PART skin #FFE0C0 #E0B090 #FFF0E0
      DERIVE dusk #6478B4 60
      DERIVE night #6478B4 60
      PICK dusk hair shadow #301828
      PICK night skin shadow #504050
      PICK dusk skin base #C08070
      PICK night hair shadow #101020
      PICK night hair base #202030
      PICK dusk skin shadow #504050
      PICK dusk hair base #202030
      """
  })
}

test "COPY takes an exception's light, and keeps a costume's picks in a shared lighting" {
  with_server(() => {
    share_hair_and_skin()
    send_all(
      "designer",
      """
        DRAFT 葵 *
        DERIVE night
        APPROVE
        DRAFT 葵 制服
        {red_tie}
        DERIVE dusk #F0A080 80
        PICK dusk tie shadow #601820
        PICK night tie shadow #200810
        """,
    )
    expect send("designer", "COPY dusk night") == "OK exception differs"
    expect send("designer", "REVIEW") == """
      LIST 5
      {red_tie}
      DERIVE dusk #F0A080 80
      DERIVE night #F0A080 80
      PICK dusk tie shadow #601820
      PICK night tie shadow #200810
      """
  })
}

test "copying again after a new pick says differs, until the old pick is gone" {
  with_server(() => {
    approve_aoi()
    send_all("designer", "DRAFT aoi uniform")
    expect send("designer", "COPY dusk roof") == "OK"
    send_all("designer", "PICK dusk hair shadow #401020")
    expect send("designer", "COPY dusk roof") == "OK differs"
    expect send("designer", "PREVIEW roof") == aoi_at_dusk

    // The second of these picks the calculated color.
    for request in ["UNPICK roof hair shadow", "PICK roof hair base #402020"] {
      send_all("designer", request)
      expect send("designer", "COPY dusk roof") == "OK"
    }
  })
}

test "COPY says differs when it leaves a shared part's pick behind" {
  with_server(() => {
    share_hair_and_skin()
    send_all("designer", "DRAFT 葵 制服\n{red_tie}\nAPPROVE")
    send_all("designer", "DRAFT 葵 *\nDERIVE night\nAPPROVE\nDRAFT 葵 制服")
    expect send("designer", "COPY night cave") == "OK"
    expect send("designer", "COPY dusk pier") == "OK differs"
    expect send("designer", "COPY dusk night") == "OK exception differs"
  })
}

test "COPY doesn't say differs for another light or a shared pick, if the colors come out the same" {
  with_server(() => {
    send_all(
      "designer",
      """
        DRAFT 葵 *
        PART hair #400000 #200000 #800000
        DERIVE red #FF0000 100
        DERIVE yellow #FFFF00 100
        PICK red hair base #400000
        APPROVE
        DRAFT 葵 制服
        {red_tie}
        """,
    )
    expect send("designer", "COPY red roof") == "OK"
    expect send("designer", "COPY red yellow") == "OK exception"

    send_all("designer", "DRAFT 蓮 私服")  // This has no parts.
    expect send("designer", "COPY normal noon") == "OK"
  })
}

test "a copied color that's reserved, or equals a distinct part's, stops approval" {
  with_server(() => {
    draft_aoi()
    send_all(
      "designer",
      """
        DISTINCT hair skin
        DERIVE night
        PICK night skin base #301828
        PICK dusk hair base #000000
        COPY dusk night
        UNPICK dusk hair base
        """,
    )
    expect send("designer", "CHECK")
      == "LIST 2\nnight #000000 hair base is outline\nnight #301828 hair shadow equals skin base"
    expect refusal("designer", "APPROVE") == "conflict"
  })
}

test "a designer's HELP has COPY" {
  with_server(() => { expect send("designer", "HELP").lines().has("COPY from to") })
}

// ## Refusals, races and failures

test "a refused COPY leaves the draft as it was, and isn't stale to anyone" {
  with_server(() => {
    draft_aoi()
    send_all("designer2", "DRAFT aoi uniform")
    before = send("designer2", "REVIEW")
    expect_refused("aoi uniform", "usage", [
      "COPY dusk roof pier",
      "COPY dusk ＤＵＳＫ",
      "COPY dawn dawn",
      "COPY dawn normal",
    ])
    expect_refused("aoi uniform", "missing", ["COPY dawn dusk"])
    set_disk_fault(:full)
    expect refusal("designer", "COPY dusk roof") == "unsaved"
    set_disk_fault(:ok)
    send_all("designer", "DRAFT aoi uniform")
    for who in ["designer", "designer2"] { expect send(who, "REVIEW") == before }
  })
}

test "when a lighting is copied and picked in at once, only one of them happens" {
  with_server(() => {
    draft_aoi()
    send_all("designer2", "DRAFT aoi uniform")
    replies = simulate(
      only: [],
      () => tasks.all(
        () => refusal("designer", "COPY dusk roof"),
        () => refusal("designer2", "PICK dusk hair shadow #111111"),
      ),
    )
    send_all("designer", "DRAFT aoi uniform")
    review = send("designer", "REVIEW")
    outcome = (replies, review.count("roof"), review.count("#111111"))
    expect outcome == (("OK", "stale"), 2, 0) or outcome == (("stale", "OK"), 0, 1)
  })
}

test "whatever fails, a COPY is saved whole or not at all, and a confirmed one is kept" {
  with_server(() => {
    draft_aoi()
    reply = simulate(() => send("designer", "COPY dusk roof"))

    sign_in_designer("after")
    send_all("after", "DRAFT aoi uniform")
    roof = refusal("after", "PREVIEW roof")
    expect roof == send("after", "PREVIEW dusk") or (roof == "missing" and reply != "OK")
    if reply.starts_with("ERR unsaved") { expect roof == "missing" }
  })
}

// ## Copies from draft to finished shot
// These steps run in order on one server.

const tuned_dusk = "LIST 2\nhair #532B1E #301828* #8A5037\ntie #A01F1A #601820* #C7493D"

fn copy_dusk_to_the_roof() {
  send_all(
    "designer",
    """
      DRAFT 葵 制服
      {brown_hair}
      {red_tie}
      DERIVE dusk
      PICK dusk tie shadow #601820
      PICK dusk hair shadow #301828
      DERIVE night
      APPROVE
      PLAN 3 010 night 葵 制服
      """,
  )
  send_all("painter", "EPISODE 3\nSHOT 010\nOPEN\nCHARACTER 葵\nFINISH")
  send_all("designer", "DRAFT 葵 制服")
  expect send("designer", "COPY dusk roof") == "OK"
  expect send("designer", "PREVIEW roof") == tuned_dusk
  expect send("designer", "REVIEW") == """
    LIST 9
    {brown_hair}
    {red_tie}
    DERIVE dusk #F0B496 90
    DERIVE night #6478B4 60
    DERIVE roof #F0B496 90
    PICK dusk tie shadow #601820
    PICK dusk hair shadow #301828
    PICK roof tie shadow #601820
    PICK roof hair shadow #301828
    """
  expect refusal("painter", "NEWEST 葵 制服 roof") == "missing"
}

fn redden_the_roof() {
  send_all("designer", "DERIVE roof #F0A080 90\nUNPICK roof tie shadow")
  expect send("designer", "PREVIEW roof")
    == "LIST 2\nhair #53261A #301828* #8A472F\ntie #A01C16 #741511 #C74134"
  expect send("designer", "PREVIEW dusk") == tuned_dusk
  expect send("designer", "APPROVE") == "LIST 0 approved roof:v1"
}

fn copy_over_an_approved_night() {
  for who in ["designer", "designer2"] { send_all(who, "DRAFT 葵 制服") }
  expect send("designer", "COPY dusk night") == "OK"
  expect refusal("designer2", "REVIEW") == "stale"
  expect send("designer", "DRAFT 葵 制服") == "OK drafting 葵 制服 resumed"
  expect send("designer", "PREVIEW night") == tuned_dusk
  expect send("designer", "APPROVE") == "LIST 1 approved night:v2\n3 010 night v1 new"
  expect send("painter", "COLOR hair") == "OK #201E28 #15141C #363648"
}

fn meet_refusals_and_copy_normal() {
  expect refusal("designer", "COPY dusk dawn") == "mode"
  expect refusal("painter", "COPY dusk dawn") == "denied"
  send_all("designer", "DRAFT 葵 制服")
  expect_refused("葵 制服", "usage", ["COPY dusk", "COPY dusk dusk", "COPY dusk normal"])
  expect_refused("葵 制服", "missing", ["COPY dawn noon"])
  expect send("designer", "DRAFT 葵 制服") == "OK drafting 葵 制服"
  expect send("designer", "COPY normal noon") == "OK"
  review = send("designer", "REVIEW")
  expect review.lines()[0] == "LIST 11" and review.lines()[6] == "DERIVE noon #FFFFFF 100"
  expect send("designer", "PREVIEW noon")
    == "LIST 2\nhair #5A3C32 #3C2823 #96705A\ntie #B42828 #821E1E #DC6464"
  send_all("designer", "DISCARD")
}

fn copy_a_shared_lighting() {
  send_all(
    "designer",
    """
      DRAFT 蓮 *
      {pale_skin}
      DERIVE dusk
      PICK dusk skin shadow #C07060
      DERIVE night
      APPROVE
      DRAFT 蓮 私服
      PART coat #2850A0 #1E3C78 #6488D2
      PICK dusk coat base #303868
      """,
  )
  coat = "coat #303868* #1F2A43 #616077"
  expect send("designer", "COPY dusk pier") == "OK differs"
  expect send("designer", "PREVIEW pier") == "LIST 2\nskin #EE9F77 #D57D5B #EFAD8B\n{coat}"
  expect send("designer", "COPY dusk night") == "OK exception differs"
  expect send("designer", "PREVIEW night") == "LIST 2\nskin #606B96 #545575 #6374A9\n{coat}"
  expect send("designer", "APPROVE") == "LIST 0 approved normal:v1 dusk:v1 night:v1 pier:v1"
}

fn copy_in_the_shared_costume_and_restart() {
  send_all("designer", "DRAFT 蓮 *")
  expect send("designer", "COPY dusk roof") == "OK"
  restart()
  expect send("designer", "DRAFT 蓮 *") == "OK drafting 蓮 * resumed"
  expect send("designer", "APPROVE") == "LIST 0 approved */roof:v1 私服/roof:v1 except 私服/night"
  expect send("painter", "NEWEST 蓮 私服 roof")
    == "LIST 2 蓮 私服 roof v1\nskin #EE9F77 #C07060 #EFAD8B\ncoat #293859 #1F2A43 #616077"
}

test "a tuned dusk is copied to new, approved and shared lightings" {
  with_server(() => {
    copy_dusk_to_the_roof()
    redden_the_roof()
    copy_over_an_approved_night()
    meet_refusals_and_copy_normal()
    copy_a_shared_lighting()
    copy_in_the_shared_costume_and_restart()
  })
}

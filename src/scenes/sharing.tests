// The costume `*`, which a character's other costumes build on. obstacles.tests has what stops its
// approval.
import tasks
import server/scenarios
import ../main { expect_refused, refusal, restart, send, send_all, sign_in_designer, with_server }
import ./fixtures { brown_hair, finish_shot, navy_suit, pale_skin, red_tie, share_hair_and_skin }

with scenarios

// ## In another costume's draft

test "a new costume has what's shared before its own, and REVIEW has only its own" {
  with_server(() => {
    share_hair_and_skin()
    expect send("designer", "DRAFT 葵 制服") == "OK drafting 葵 制服"
    expect send("designer", "APPROVE") == "ERR missing the draft has no parts of its own"
    send_all("designer", "DERIVE pool #80FFFF 100\n{red_tie}")
    expect send("designer", "REVIEW") == "LIST 2\n{red_tie}\nDERIVE pool #80FFFF 100"
    expect send("designer", "PREVIEW dusk") == """
      LIST 3
      hair #532B1E #301828* #8A5037
      skin #EE9F77 #D57D5B #EFAD8B
      tie #A01F1A #741713 #C7493D
      """
    expect send("designer", "APPROVE") == "LIST 0 approved normal:v1 dusk:v1 pool:v1"
    expect send("painter", "NEWEST 葵 制服 pool") == """
      LIST 3 葵 制服 pool v1
      hair #2D3C32 #1E2823 #4B705A
      skin #80E1C8 #73AF96 #80F5EB
      tie #5A2828 #411E1E #6E6464
      """

    send_all("designer", "DRAFT 蓮 制服")
    expect send("designer", "PREVIEW normal") == "LIST 0"
  })
}

test "an own part has a shared one's place and marks but not its picks, and an own light spares it" {
  with_server(() => {
    share_hair_and_skin()
    send_all("designer", "DRAFT 葵 水着\n{red_tie}\nPART hair #FFE1C8 #3C2823 #96705A")
    send_all("designer", "DERIVE dusk #FFFFFF 100")
    expect send("designer", "PREVIEW dusk") == """
      LIST 3
      hair #FFE1C8 #3C2823 #96705A
      skin #EE9F77 #D57D5B #EFAD8B
      tie #B42828 #821E1E #DC6464
      """
    expect send("designer", "CHECK") == "LIST 1\nnormal #FFE1C8 hair base equals skin base"
    expect refusal("designer", "APPROVE") == "conflict"
  })
}

test "another costume's draft can't pick a shared part, or remove anything shared" {
  with_server(() => {
    share_hair_and_skin()
    send_all(
      "designer",
      "DRAFT 葵 制服\n{red_tie}\nDERIVE pool #80FFFF 100\nAPPROVE\nDRAFT 葵 制服",
    )
    expect_refused("葵 制服", "shared", [
      "PICK dusk hair base #123456",
      "PICK pool hair base #123456",
      "UNPICK dusk hair shadow",
      "UNPICK dusk hair base",
      "UNPART hair",
      "UNDERIVE dusk",
      "UNDISTINCT skin hair",
    ])
    expect_refused("葵 制服", "missing", [
      "UNPART cape",
      "UNDERIVE night",
      "UNDISTINCT hair tie",
      "DISTINCT cape hair",
    ])
    expect_refused("葵 制服", "conflict", ["UNDERIVE pool", "UNDERIVE normal"])
    expect send("designer", "DRAFT 葵 制服") == "OK drafting 葵 制服"
  })
}

test "removing an exception keeps the marks and a lighting's picks, and drops a part's picks" {
  with_server(() => {
    share_hair_and_skin()
    send_all("designer", "DRAFT 葵 制服")
    expect send("designer", red_tie) == "OK"
    expect send("designer", "PART hair #111122 #0A0A14 #333355") == "OK exception"
    expect send("designer", "DERIVE dusk #FFFFFF 100") == "OK exception"
    send_all(
      "designer",
      """
        PICK dusk hair base #123456
        PICK dusk tie shadow #601820
        DISTINCT hair tie
        APPROVE
        DRAFT 葵 制服
        UNPART hair
        UNDERIVE dusk
        """,
    )
    expect send("designer", "REVIEW")
      == "LIST 3\n{red_tie}\nPICK dusk tie shadow #601820\nDISTINCT hair tie"
    expect send("designer", "APPROVE") == "LIST 0 approved normal:v2 dusk:v2"

    restart()
    send_all("designer", "DRAFT 葵 制服")
    expect send("designer", "PREVIEW dusk") == """
      LIST 3
      hair #532B1E #301828* #8A5037
      skin #EE9F77 #D57D5B #EFAD8B
      tie #A01F1A #601820* #C7493D
      """
  })
}

test "a mark that's both own and shared is checked once, and still holds when the own one goes" {
  with_server(() => {
    share_hair_and_skin()
    send_all("designer", "DRAFT 葵 制服\nDISTINCT skin hair\nPART hair #FFE1C8 #3C2823 #96705A")
    conflicts = """
      LIST 2
      normal #FFE1C8 hair base equals skin base
      dusk #EE9F77 hair base equals skin base
      """
    expect send("designer", "CHECK") == conflicts
    expect send("designer", "UNDISTINCT hair skin") == "OK"
    expect send("designer", "CHECK") == conflicts
  })
}

// ## Approving `*`

test "approving * names its costumes in text order, and exceptions in the shared order" {
  with_server(() => {
    for look in ["葵 b", "葵 ab", "葵 (old)", "葵々 a"] {
      send_all("designer", "DRAFT {look}\n{red_tie}\nAPPROVE")
    }

    send_all(
      "designer",
      "DRAFT 葵 a\nDERIVE night\nDERIVE dusk\n{pale_skin}\n{brown_hair}\nAPPROVE",
    )
    send_all("designer", "DRAFT 葵 unapproved\n{brown_hair}")
    send_all("designer", "DRAFT 葵 *\n{brown_hair}\n{pale_skin}\nDERIVE dusk\nDERIVE night")
    versions = [
      "(old)/normal:v2 (old)/dusk:v1 (old)/night:v1",
      "*/normal:v1 */dusk:v1 */night:v1",
      "ab/normal:v2 ab/dusk:v1 ab/night:v1",
      "b/normal:v2 b/dusk:v1 b/night:v1",
    ]
    expect send("designer", "APPROVE")
      == "LIST 0 approved {versions.join(" ")} except a/hair a/skin a/dusk a/night"
    expect refusal("painter", "NEWEST 葵々 a dusk") == "missing"
  })
}

test "approving * lists the finished shots of all its costumes, and OUTDATED those of one" {
  with_server(() => {
    share_hair_and_skin()
    send_all("designer", "DRAFT 葵 制服\n{red_tie}\nAPPROVE\nDRAFT 葵 水着\n{brown_hair}\nAPPROVE")
    for shot, costume in ["制服", "水着", "*", "制服"] {
      finish_shot("{shot}", "dusk 葵 {costume}")
    }

    send_all("designer", "DRAFT 葵 *\nUNPICK dusk hair shadow")
    expect send("designer", "APPROVE") == """
      LIST 3 approved */dusk:v2 制服/dusk:v2 except 水着/hair
      3 0 dusk v1 new 制服
      3 2 dusk v1 new *
      3 3 dusk v1 new 制服
      """
    expect send("painter", "OUTDATED 葵 *") == "LIST 1\n3 2 dusk v1 finished"
  })
}

test "when * and a costume are approved at once, the costume has both changes" {
  with_server(() => {
    share_hair_and_skin()
    send_all("designer2", "DRAFT 葵 制服\n{red_tie}")
    send_all("designer", "DRAFT 葵 *\nUNPART skin")
    replies =
      simulate(only: [], () => tasks.map(["designer", "designer2"], who => send(who, "APPROVE")))
    expect replies.all(reply => reply.starts_with("LIST 0 approved "))
    expect send("painter", "NEWEST 葵 制服 normal").lines()[1..]
      == ["hair #5A3C32 #3C2823 #96705A", "tie #B42828 #821E1E #DC6464"]
  })
}

test "whatever fails, approving * reaches every costume or none, and leaves their drafts" {
  with_server(() => {
    share_hair_and_skin()
    send_all("designer", "DRAFT 葵 制服\n{red_tie}\nAPPROVE\nDRAFT 葵 水着\n{navy_suit}\nAPPROVE")
    send_all("designer", "DRAFT 葵 制服\n{navy_suit}\nDRAFT 葵 *\nPICK dusk hair shadow #111111")
    reply = simulate(() => send("designer", "APPROVE"))

    sign_in_designer("after")
    hair =
      ["*", "制服", "水着"].map(costume => "{send("after", "NEWEST 葵 {costume} dusk").lines()[1]}")
    drafts = send("after", "DRAFTS")
    was_saved =
      hair.all(row => row == "hair #532B1E #111111 #8A5037") and drafts == "LIST 1\n葵 制服"
    was_dropped =
      hair.all(row => row == "hair #532B1E #301828 #8A5037") and drafts == "LIST 2\n葵 *\n葵 制服"
    expect was_saved or was_dropped
    if reply.starts_with("LIST") { expect was_saved }
    if reply.starts_with("ERR unsaved") { expect was_dropped }

    expect not send("after", "NEWEST 葵 制服 dusk").contains("suit")
    expect send("after", "DRAFT 葵 制服") == "OK drafting 葵 制服 resumed"
    expect send("after", "REVIEW") == "LIST 2\n{red_tie}\n{navy_suit}"
  })
}

// ## Moving a character to a shared costume
// These steps run in order on one server.

fn share_beside_an_old_costume() {
  send_all(
    "designer",
    """
      DRAFT 葵 制服
      {red_tie}
      {brown_hair}
      DERIVE dusk
      PICK dusk tie shadow #601820
      DISTINCT hair tie
      APPROVE
      PLAN 3 020 dusk 葵 制服
      """,
  )
  send_all("painter", "EPISODE 3\nSHOT 020\nOPEN\nFINISH")
  expect send("designer", "DRAFT 葵 *") == "OK drafting 葵 *"
  send_all("designer", "{brown_hair}\n{pale_skin}\nDISTINCT hair skin\nDERIVE dusk")
  expect send("designer", "APPROVE")
    == "LIST 0 approved */normal:v1 */dusk:v1 制服/normal:v2 制服/dusk:v2 except 制服/hair 制服/dusk"
}

fn remove_its_exceptions() {
  send_all("designer", "DRAFT 葵 制服")
  for request in ["UNPART hair", "UNDERIVE dusk"] {
    expect send("designer", request) == "OK"
    expect_refused("葵 制服", "shared", [request])
  }

  expect_refused("葵 制服", "shared", ["UNDISTINCT hair skin", "PICK dusk hair shadow #301828"])
  expect send("designer", "REVIEW")
    == "LIST 3\n{red_tie}\nPICK dusk tie shadow #601820\nDISTINCT hair tie"
  expect send("designer", "PREVIEW dusk") == """
    LIST 3
    hair #532B1E #371D15 #8A5037
    skin #EE9F77 #D57D5B #EFAD8B
    tie #A01F1A #601820* #C7493D
    """
  expect send("designer", "APPROVE") == "LIST 0 approved"
}

fn add_a_costume_with_exceptions() {
  expect send("designer", "DRAFT 葵 水着") == "OK drafting 葵 水着"
  expect send("designer", navy_suit) == "OK"
  expect send("designer", "PART skin #D2A078 #AA7850 #E6C8A0") == "OK exception"
  expect send("designer", "DERIVE dusk #FFFFFF 100") == "OK exception"
  expect send("designer", "DERIVE pool #80FFFF 100") == "OK"
  expect send("designer", "PREVIEW dusk") == """
    LIST 3
    hair #532B1E #371D15 #8A5037
    skin #D2A078 #AA7850 #E6C8A0
    suit #2850A0 #1E3C78 #6488D2
    """
  expect send("designer", "PREVIEW pool") == """
    LIST 3
    hair #2D3C32 #1E2823 #4B705A
    skin #69A078 #557850 #73C8A0
    suit #1450A0 #0F3C78 #3288D2
    """
  expect send("designer", "APPROVE") == "LIST 0 approved normal:v1 dusk:v1 pool:v1"
  send_all("designer", "PLAN 3 010 dusk 葵 水着\nPLAN 3 030 dusk 葵 制服")
  send_all("painter", "SHOT 010\nOPEN\nFINISH\nSHOT 030\nOPEN")
  expect send("painter", "CHARACTER 葵") == "OK 葵 制服 dusk v2"
}

fn approve_beside_another_draft() {
  send_all("designer2", "DRAFT 葵 制服\nPART bag #785028 #50321E #A07850")
  send_all("designer", "DRAFT 葵 *\nPICK dusk hair shadow #301828\nDERIVE night")
  expect refusal("designer2", "PREVIEW night") == "missing"
  versions = "*/dusk:v2 */night:v1 制服/dusk:v3 制服/night:v1 水着/dusk:v2 水着/night:v1"
  for (request, label) in [("IMPACT", "trial"), ("APPROVE", "approved")] {
    expect send("designer", request) == """
      LIST 2 {label} {versions} except 水着/skin 水着/dusk
      3 010 dusk v1 new 水着
      3 020 dusk v1 new 制服
      """
  }

  expect send("painter", "COLOR hair shadow") == "OK #371D15"
  expect send("painter", "CHANGES") == "LIST 1\nhair shadow #371D15 #301828"
  expect send("painter", "NEWEST 葵 制服 night") == """
    LIST 3 葵 制服 night v1
    hair #201E28 #15141C #363648
    skin #606B96 #545575 #6374A9
    tie #371B28 #28141E #493651
    """
  expect send("designer2", "PREVIEW dusk") == """
    LIST 4
    hair #532B1E #301828* #8A5037
    skin #EE9F77 #D57D5B #EFAD8B
    tie #A01F1A #601820* #C7493D
    bag #6E391A #492413 #935532
    """
  send_all("designer2", "DISCARD")
}

fn meet_conflicts_in_other_costumes() {
  send_all(
    "designer",
    """
      RESERVE #5A2828 outline
      DRAFT 葵 *
      PICK dusk hair base #601820
      PICK dusk hair highlight #D2A078
      DERIVE dawn #80FFFF 100
      """,
  )
  expect send("designer", "CHECK") == """
    LIST 3
    制服 dusk #601820 hair base equals tie shadow
    制服 dawn #5A2828 tie base is outline
    水着 dusk #D2A078 hair highlight equals skin base
    """
  expect refusal("designer", "APPROVE") == "conflict"
  expect refusal("painter", "NEWEST 葵 * dawn") == "missing"
  send_all("designer", "DISCARD")
}

fn try_to_drop_a_marked_part() {
  send_all("designer2", "DRAFT 葵 水着\nDISTINCT hair suit")
  send_all("designer", "DRAFT 葵 *\nUNPART hair")
  expect send("designer", "CHECK") == "LIST 2\n制服 needs hair\n水着 needs hair"
  expect refusal("designer", "APPROVE") == "conflict"
  for who in ["designer", "designer2"] { send_all(who, "DISCARD") }
}

fn change_the_skin_and_restart() {
  send_all("designer", "DRAFT 葵 *\nPART skin #FFDCC0 #E6AF96 #FFF5EB")
  versions = "*/normal:v2 */dusk:v3 */night:v2 制服/normal:v3 制服/dusk:v4 制服/night:v2"
  expect send("designer", "APPROVE") == """
    LIST 2 approved {versions} except 水着/skin 水着/dusk
    3 010 dusk v1 earlier 水着
    3 020 dusk v1 earlier 制服
    """
  restart()
  expect send("painter", "NEWEST 葵 制服 dusk") == """
    LIST 3 葵 制服 dusk v4
    hair #532B1E #301828 #8A5037
    skin #ED9C73 #D57D5B #EFAD8B
    tie #A01F1A #601820 #C7493D
    """
  expect send("painter", "NEWEST 葵 水着 dusk") == """
    LIST 3 葵 水着 dusk v2
    hair #532B1E #301828 #8A5037
    skin #D2A078 #AA7850 #E6C8A0
    suit #2850A0 #1E3C78 #6488D2
    """
}

test "a character's hair, skin and lightings move into *, and are then changed in one place" {
  with_server(() => {
    share_beside_an_old_costume()
    remove_its_exceptions()
    add_a_costume_with_exceptions()
    approve_beside_another_draft()
    meet_conflicts_in_other_costumes()
    try_to_drop_a_marked_part()
    change_the_skin_and_restart()
    expect send("designer", "DRAFTS") == "LIST 0"
  })
}

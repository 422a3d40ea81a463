// What CHECK lists, each of which stops an approval.
import tasks
import server/scenarios
import ../main { expect_refused, refusal, send, send_all, with_server }
import ./fixtures {
  brown_hair, draft_aoi, flat_pupil, green_hair, navy_suit, pale_skin, red_tie, share_hair_and_skin,
  tanned_skin,
}

with scenarios

// ## Conflicts

test "CHECK finds reserved colors, and distinct parts that a dark light has made equal" {
  with_server(() => {
    send_all(
      "designer",
      """
        DRAFT aoi uniform
        PART hair #404040 #010101 #808080
        PART ribbon #818181 #606060 #FFFFFF
        DISTINCT ribbon hair
        DERIVE night #404040 100
        """,
    )
    expect send("designer", "CHECK") == """
      LIST 3
      normal #FFFFFF ribbon highlight is transparency
      night #000000 hair shadow is outline
      night #202020 hair highlight equals ribbon base
      """
    expect send("designer", "REVIEW").ends_with("\nDISTINCT hair ribbon")

    send_all("designer", "UNDISTINCT hair ribbon\nPICK night hair shadow #000001")
    expect send("designer", "CHECK") == "LIST 1\nnormal #FFFFFF ribbon highlight is transparency"
    expect_refused("aoi uniform", "missing", ["UNDISTINCT hair ribbon", "DISTINCT hair cape"])
    expect_refused("aoi uniform", "usage", ["DISTINCT hair HAIR"])
  })
}

test "CHECK lists each tone of a flat part that equals a distinct part's color" {
  with_server(() => {
    send_all(
      "designer",
      """
        DRAFT aoi uniform
        PART hair #404040 #202020 #808080
        {flat_pupil}
        DISTINCT hair pupil
        """,
    )
    expect send("designer", "CHECK") == """
      LIST 3
      normal #202020 hair shadow equals pupil base
      normal #202020 hair shadow equals pupil shadow
      normal #202020 hair shadow equals pupil highlight
      """
  })
}

test "CHECK lists only the first 1,000 conflicts" {
  with_server(() => {
    send_all("designer", "DRAFT aoi uniform")
    for i in 0..20 {
      send_all("designer", "PART part{i} #404040 #202020 #808080\nDERIVE dark{i} #000000 0")
    }

    reply = send("designer", "CHECK")
    expect reply.starts_with("LIST 1000\n") and reply.lines().size == 1001
  })
}

test "a conflict in one lighting stops all of an approval, and leaves the draft to be mended" {
  with_server(() => {
    draft_aoi()
    send_all("designer", "DISTINCT hair skin\nPICK dusk skin base {each("#FFFFFF", "#301828")}")
    expect refusal("designer", "APPROVE") == "conflict"
    expect send("painter", "PALETTES") == "LIST 0"
    send_all("designer", "UNPICK dusk skin base\nAPPROVE")
  })
}

test "a color that only a draft has can be reserved, and stops its approval until it's freed" {
  with_server(() => {
    send_all("designer", "DRAFT 葵 制服\n{brown_hair}\nAPPROVE")
    send_all("designer", "DRAFT 葵 制服\n{red_tie}\nRESERVE #821E1E outline")
    expect send("designer", "APPROVE")
      == "ERR conflict normal #821E1E tie shadow is outline, and CHECK lists any others"
    send_all("designer", "RESERVE #821E1E transparency")
    expect send("designer", "CHECK") == "LIST 1\nnormal #821E1E tie shadow is transparency"
    send_all("designer", "UNRESERVE #821E1E")
    expect send("designer", "APPROVE") == "LIST 0 approved normal:v2"
  })
}

test "a conflict in the last costume stops * in all of them" {
  with_server(() => {
    share_hair_and_skin()
    send_all("designer", "DRAFT 葵 制服\n{red_tie}\nAPPROVE")
    send_all("designer", "DRAFT 葵 水着\n{navy_suit}\nDISTINCT hair suit\nAPPROVE")
    palettes = send("painter", "PALETTES")
    send_all(
      "designer",
      "DRAFT 葵 *\nPART hair #2850A0 #3C2823 #96705A\nPICK dusk hair base #123456",
    )
    conflict = "水着 normal #2850A0 hair base equals suit base"
    expect send("designer", "CHECK") == "LIST 1\n{conflict}"
    expect send("designer", "APPROVE") == "ERR conflict {conflict}, and CHECK lists any others"
    expect send("painter", "PALETTES") == palettes
  })
}

// ## Parts of `*` that a costume's mark needs

test "* can't drop a part that an approved or drafted mark needs, unless that has its own" {
  with_server(() => {
    share_hair_and_skin()
    send_all(
      "designer",
      """
        DRAFT 葵 c
        {red_tie}
        DISTINCT skin tie
        DISTINCT hair tie
        DISTINCT hair skin
        APPROVE
        DRAFT 葵 c
        {pale_skin}
        DRAFT 葵 b
        {brown_hair}
        DISTINCT hair skin
        APPROVE
        DRAFT 葵 a
        DISTINCT hair skin
        {pale_skin}
        DRAFT 葵 *
        UNPART hair
        UNPART skin
        """,
    )
    expect refusal("designer", "APPROVE") == "missing"
    send_all("designer", "PART eyes #336699 #224466 #88AACC\nPICK dusk eyes base #000000")
    expect send("designer", "CHECK") == """
      LIST 7
      a needs hair
      b needs skin
      c needs hair
      c needs skin
      * dusk #000000 eyes base is outline
      b dusk #000000 eyes base is outline
      c dusk #000000 eyes base is outline
      """
    send_all("designer", "UNPICK dusk eyes base\n{pale_skin}")
    for request in ["IMPACT", "APPROVE"] {
      expect send("designer", request) == "ERR conflict a needs hair, and CHECK lists any others"
    }
  })
}

test "CHECK's 1,000 rows include the parts that are needed" {
  with_server(() => {
    share_hair_and_skin()
    send_all("designer", "DRAFT 葵 制服\nDISTINCT hair skin\nDRAFT 葵 *\nUNPART hair")
    for i in 0..20 {
      send_all("designer", "PART part{i} #404040 #202020 #808080\nDERIVE dark{i} #000000 0")
    }

    reply = send("designer", "CHECK")
    expect reply.starts_with("LIST 1000\n制服 needs hair\n* dark0 ") and reply.lines().size == 1001
  })
}

test "when * drops a part as a costume marks it, only one of them happens" {
  with_server(() => {
    share_hair_and_skin()
    send_all("designer2", "DRAFT 葵 制服\n{red_tie}")
    send_all("designer", "DRAFT 葵 *\nUNPART skin")
    replies = simulate(
      only: [],
      () => tasks.all(
        () => refusal("designer", "APPROVE"),
        () => refusal("designer2", "DISTINCT skin tie"),
      ),
    )
    expect replies == ("conflict", "OK")
      or replies == ("LIST 0 approved */normal:v2 */dusk:v2", "missing")
  })
}

// ## Shared marks that a costume would lose

test "* can drop a marked part once its UNDISTINCT has been approved, and not along with it" {
  with_server(() => {
    share_hair_and_skin()
    send_all("designer", "DRAFT 葵 水着\n{pale_skin}\nAPPROVE")
    send_all("designer", "DRAFT 葵 *\nUNDISTINCT hair skin\nUNPART skin")
    expect send("designer", "APPROVE")
      == "ERR conflict 水着 loses hair skin, and CHECK lists any others"
    send_all("designer", "{pale_skin}\nAPPROVE\nDRAFT 葵 *\nUNPART skin")
    expect send("designer", "APPROVE") == "LIST 0 approved */normal:v2 */dusk:v2"
  })
}

test "* can drop a marked part once each costume that has its own has marked it too" {
  with_server(() => {
    send_all(
      "designer",
      """
        DRAFT 蓮 *
        {green_hair}
        {pale_skin}
        DISTINCT hair skin
        DERIVE dusk
        APPROVE
        DRAFT 蓮 私服
        PART coat #2850A0 #1E3C78 #6488D2
        APPROVE
        DRAFT 蓮 水着
        {tanned_skin}
        APPROVE
        DRAFT 蓮 浴衣
        {tanned_skin}
        DRAFT 蓮 *
        UNPART skin
        """,
    )
    expect send("designer", "CHECK") == "LIST 2\n水着 loses hair skin\n浴衣 loses hair skin"
    for request in ["IMPACT", "APPROVE"] { expect refusal("designer", request) == "conflict" }

    send_all("designer", "DRAFT 蓮 浴衣\nDISCARD\nDRAFT 蓮 水着\nDISTINCT hair skin")
    expect send("designer", "APPROVE") == "LIST 0 approved"
    expect send("designer", "DRAFT 蓮 *") == "OK drafting 蓮 * resumed"
    expect send("designer", "APPROVE")
      == "LIST 0 approved */normal:v2 */dusk:v2 私服/normal:v2 私服/dusk:v2"

    send_all("designer", "DRAFT 蓮 水着\nPART skin #20A040 #107028 #50D080")
    expect refusal("designer", "APPROVE") == "conflict"
    send_all("designer", "DISCARD")
  })
}

test "CHECK's 1,000 rows include the marks that are lost" {
  with_server(() => {
    parts = List.filled_by(33, i => "PART p{i + 10} #{i + 10}4040 #{i + 10}2020 #{i + 10}8080")
    marks = List.filled_by(33, i => "DISTINCT p{i + 10} skin")
    send_all("designer", "DRAFT 葵 *\n{pale_skin}\n{(parts + marks).join("\n")}\nAPPROVE")
    for i in 10..45 {
      send_all("designer", "DRAFT 葵 c{i}\n{pale_skin}")
      if i % 2 == 1 { send_all("designer", "APPROVE") }
    }

    send_all("designer", "DRAFT 葵 制服\nDISTINCT p10 skin")
    send_all("designer", "DRAFT 葵 *\nUNPART skin\nDERIVE dark #000000 0")

    reply = send("designer", "CHECK")
    expect reply.starts_with("LIST 1000\n制服 needs skin\nc10 loses p10 skin\n")
    expect reply.ends_with("\nc40 loses p18 skin") and reply.lines().size == 1001
  })
}

test "when * drops a marked part as a costume gets its own, it's refused unless it was first" {
  with_server(() => {
    share_hair_and_skin()
    send_all("designer2", "DRAFT 葵 水着")
    send_all("designer", "DRAFT 葵 *\nUNPART skin")
    replies = simulate(
      only: [],
      () => tasks.all(() => refusal("designer", "APPROVE"), () => refusal("designer2", pale_skin)),
    )
    expect replies == ("conflict", "OK exception")
      or replies == ("LIST 0 approved */normal:v2 */dusk:v2", "OK")
  })
}

test "removing a part from * and adding it again ends its marks in every costume" {
  with_server(() => {
    share_hair_and_skin()
    send_all("designer", "DRAFT 葵 水着\n{tanned_skin}\nAPPROVE")
    send_all("designer", "DRAFT 葵 *\nUNPART skin\n{pale_skin}")
    expect not send("designer", "REVIEW").contains("DISTINCT")
    expect send("designer", "APPROVE") == "LIST 0 approved except 水着/skin"

    send_all("designer", "DRAFT 葵 水着")
    expect send("designer", "PART skin #5A3C32 #3C2823 #96705A") == "OK exception"
    expect send("designer", "CHECK") == "LIST 0"
  })
}

// ## Their order

// Expects APPROVE to be refused for this row, and CHECK to list it first.
fn expect_first_obstacle(row: Str) {
  expect send("designer", "APPROVE") == "ERR conflict {row}, and CHECK lists any others"
  expect send("designer", "CHECK").lines()[1] == row
}

test "APPROVE is refused for CHECK's first row: a need, then a loss, then a conflict" {
  with_server(() => {
    send_all("designer", "DRAFT 蓮 *\n{green_hair}\n{pale_skin}\nDISTINCT hair skin\nAPPROVE")
    send_all("designer", "DRAFT 蓮 水着\n{tanned_skin}\nAPPROVE")
    send_all("designer2", "DRAFT 蓮 私服\nDISTINCT hair skin")
    send_all("designer", "DRAFT 蓮 *\nUNPART skin\nPART eyes #000000 #224466 #88AACC")
    expect_first_obstacle("私服 needs skin")
    send_all("designer2", "DISCARD")
    expect_first_obstacle("水着 loses hair skin")
    send_all("designer", pale_skin)
    expect_first_obstacle("* normal #000000 eyes base is outline")

    send_all("designer", "UNPART eyes")
    expect send("designer", "REVIEW") == "LIST 2\n{green_hair}\n{pale_skin}"
    expect send("designer", "APPROVE") == "LIST 0 approved except 水着/skin"
  })
}

test "CHECK lists each lost mark once and in order, between the needs and the conflicts" {
  with_server(() => {
    share_hair_and_skin()
    send_all(
      "designer",
      """
        DRAFT 葵 *
        {red_tie}
        PART eyes #336699 #224466 #88AACC
        DISTINCT tie skin
        DISTINCT skin eyes
        APPROVE
        DRAFT 葵 both
        {pale_skin}
        APPROVE
        DRAFT 葵 both
        {red_tie}
        DRAFT 葵 drafted
        {pale_skin}
        DISTINCT eyes skin
        DISTINCT hair skin
        APPROVE
        DRAFT 葵 drafted
        UNDISTINCT hair skin
        DRAFT 葵 approved
        {pale_skin}
        DISTINCT eyes skin
        APPROVE
        DRAFT 葵 approved
        DISTINCT hair skin
        DRAFT 葵 plain
        DISTINCT hair tie
        DRAFT 蓮 私服
        {brown_hair}
        {pale_skin}
        DRAFT 葵 *
        UNDISTINCT hair skin
        UNPART skin
        UNPART tie
        PICK dusk eyes base #000000
        """,
    )
    expect send("designer", "CHECK") == """
      LIST 10
      plain needs tie
      approved loses hair skin
      both loses eyes skin
      both loses hair skin
      both loses skin tie
      drafted loses hair skin
      * dusk #000000 eyes base is outline
      approved dusk #000000 eyes base is outline
      both dusk #000000 eyes base is outline
      drafted dusk #000000 eyes base is outline
      """
  })
}

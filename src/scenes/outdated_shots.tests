// Who is told of a shot whose colors have changed, and when.
import tasks
import server/scenarios
import ../main { refusal, send, send_all, with_server }
import ./fixtures { approve_aoi, brown_hair, finish_shot, flat_pupil, open_shot, repick_aoi }

with scenarios

test "approval lists the finished shots whose colors changed, and IMPACT says so beforehand" {
  with_server(() => {
    approve_aoi()
    send_all(
      "designer",
      "DRAFT aoi yukata\nPART hair #404040 #202020 #808080\nDERIVE dusk\nAPPROVE",
    )
    finish_shot("001", "dusk aoi uniform")
    finish_shot("002", "normal aoi uniform")
    finish_shot("003", "dusk aoi yukata")
    open_shot("004", "dusk aoi uniform")
    send_all("designer", "PLAN 3 005 dusk aoi uniform")

    send_all("designer", "DRAFT aoi uniform\nPICK dusk skin base #EE9977")
    expect send("designer", "IMPACT") == "LIST 1 trial dusk:v2\n3 001 dusk v1 new"
    expect send("painter", "OUTDATED aoi uniform") == "LIST 0"
    expect send("designer", "APPROVE") == "LIST 1 approved dusk:v2\n3 001 dusk v1 new"
    expect send("painter", "OUTDATED aoi uniform")
      == "LIST 2\n3 004 dusk v1 open\n3 001 dusk v1 finished"
    expect refusal("painter", "OUTDATED aoi unifrom") == "missing"
  })
}

test "a shot that was open during an approval is reported when it finishes, and by the next one" {
  with_server(() => {
    approve_aoi()
    open_shot("001", "dusk aoi uniform")
    expect repick_aoi("#111111") == "LIST 0 approved dusk:v2"
    expect send("painter", "FINISH") == "OK outdated aoi"

    send_all("designer", "DRAFT aoi uniform\nDERIVE night")
    expect send("designer", "APPROVE") == "LIST 1 approved night:v1\n3 001 dusk v1 earlier"
    expect repick_aoi("#222222") == "LIST 1 approved dusk:v3\n3 001 dusk v1 new"
    expect repick_aoi("#301828") == "LIST 0 approved dusk:v4"  // This is the shot's own color.
  })
}

test "a new part changes no shot's colors, and a removed part does" {
  with_server(() => {
    approve_aoi()
    finish_shot("001", "dusk aoi uniform")
    send_all("designer", "DRAFT aoi uniform\nPART eyes #336699 #224466 #88AACC")
    expect send("designer", "APPROVE") == "LIST 0 approved normal:v2 dusk:v2"

    send_all("designer", "DRAFT aoi uniform\nUNPART skin\nUNPICK dusk hair shadow")
    expect send("designer", "APPROVE") == "LIST 1 approved normal:v3 dusk:v3\n3 001 dusk v1 new"
    send_all("painter", "CHARACTER aoi")
    expect send("painter", "CHANGES") == """
      LIST 4
      hair shadow #301828 #201010
      skin base #FF7060 removed
      skin shadow #E05848 removed
      skin highlight #FF7870 removed
      """
  })
}

test "outdated shots are sorted as text, and OUTDATED has the open ones first" {
  with_server(() => {
    send_all("designer", "DRAFT 葵 制服\n{brown_hair}\n{flat_pupil}\nAPPROVE")
    for shot in ["10", "010"] { finish_shot(shot, "normal 葵 制服") }
    open_shot("9", "normal 葵 制服")
    send_all("painter", "CHARACTER 葵")

    send_all("designer", "DRAFT 葵 制服\nUNPART pupil")
    expect send("designer", "APPROVE")
      == "LIST 2 approved normal:v2\n3 010 normal v1 new\n3 10 normal v1 new"
    expect send("painter", "WHICH 202020") == "LIST 3\npupil base\npupil shadow\npupil highlight"
    expect send("painter", "OUTDATED 葵 制服")
      == "LIST 3\n3 9 normal v1 open\n3 010 normal v1 finished\n3 10 normal v1 finished"
  })
}

test "when a shot finishes during an approval, either the painter or the designer is told" {
  with_server(() => {
    approve_aoi()
    open_shot("001", "dusk aoi uniform")
    send_all("designer", "DRAFT aoi uniform\nPICK dusk hair shadow #111111")
    replies = simulate(
      only: [],
      () => tasks.all(() => send("painter", "FINISH"), () => send("designer", "APPROVE")),
    )
    expect replies == ("OK", "LIST 1 approved dusk:v2\n3 001 dusk v1 new")
      or replies == ("OK outdated aoi", "LIST 0 approved dusk:v2")
  })
}

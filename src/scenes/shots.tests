// A shot's plan and stages, and the palettes that it keeps.
import tasks
import server/scenarios
import ../main { refusal, restart, send, send_all, sign_in_designer, sign_in_painter, with_server }
import ./fixtures { approve_aoi, draft_aoi, finish_shot, plan_aoi, repick_aoi }

with scenarios

// ## Planning and opening

test "a shot takes the newest palette when it opens, and keeps it until it's retaken" {
  with_server(() => {
    plan_aoi()
    _ = repick_aoi("#111111")
    expect refusal("painter", "FINISH") == "stage"
    send_all("painter", "OPEN")
    _ = repick_aoi("#222222")
    send_all("painter", "OPEN")
    expect send("painter", "CHARACTER aoi") == "OK aoi uniform dusk v2"
    for request in ["RETAKE 3 010", "UNPLAN 3 010"] {
      expect refusal("designer", request) == "stage"
    }

    send_all("painter", "FINISH")
    expect refusal("painter", "OPEN") == "stage"
    expect refusal("designer", "PLAN 3 010 dusk aoi uniform") == "stage"
    expect send("painter", "CHARACTER aoi") == "OK aoi uniform dusk v2"

    send_all("designer", "RETAKE 3 010")
    send_all("painter", "OPEN")
    expect send("painter", "CHARACTER aoi") == "OK aoi uniform dusk v3"
  })
}

test "an open shot can gain a character, and nothing else" {
  with_server(() => {
    plan_aoi()
    send_all("painter", "OPEN")
    _ = repick_aoi("#111111")
    for plan in ["normal aoi uniform", "dusk aoi yukata", "dusk ren coat"] {
      expect refusal("designer", "PLAN 3 010 {plan}") == "stage"
    }

    expect refusal("designer", "PLAN 3 010 dusk ren coat aoi uniform") == "missing"
    send_all("designer", "DRAFT ren coat\nPART coat #334455 #223344 #556677\nDERIVE dusk\nAPPROVE")
    send_all("designer", "PLAN 3 010 dusk ren coat aoi uniform")
    expect send("painter", "CHARACTERS") == "LIST 2\nren coat dusk v1\naoi uniform dusk v1"
  })
}

test "a plan names each character once, with a costume" {
  with_server(() => {
    for cast in ["", "aoi", "aoi uniform ren", "aoi uniform AOI yukata"] {
      expect refusal("designer", "PLAN 3 010 dusk {cast}") == "usage"
    }

    crowd = List.filled_by(101, i => "extra{i} coat")
    expect refusal("designer", "PLAN 3 010 dusk {crowd.join(" ")}") == "full"
    expect send("designer", "PLAN 3 010 dusk {crowd[1..].join(" ")}") == "OK"
  })
}

test "shot 12① isn't shot 121, so its plan replaces no other" {
  with_server(() => {
    send_all("designer", "PLAN 3 121 normal aoi uniform\nPLAN 3 12① night aoi yukata")
    send_all("painter", "EPISODE 3")
    expect send("painter", "SHOTS") == "LIST 2\n121 planned normal\n12① planned night"
  })
}

test "an open shot's colors outlast an approval and a power failure" {
  with_server(() => {
    plan_aoi()
    send_all("painter", "OPEN")
    send_all("designer", "DRAFT aoi uniform\nDERIVE dusk\nUNPART skin\nAPPROVE")
    restart()

    send_all("painter", "EPISODE 3\nSHOT 010\nCHARACTER aoi")
    expect send("painter", "PALETTE")
      == "LIST 2 aoi uniform dusk v1\nhair #402020 #301828 #804040\nskin #FF7060 #E05848 #FF7870"
  })
}

test "painters who open a shot during an approval all get the same colors" {
  with_server(() => {
    plan_aoi()
    sign_in_painter("second")
    send_all("second", "EPISODE 3\nSHOT 010\nCHARACTER aoi")
    send_all("designer", "DRAFT aoi uniform\nPICK dusk hair shadow #111111")
    (_, colors) = simulate(
      only: [],
      () => tasks.all(
        () => send("designer", "APPROVE"),
        () => tasks.map(["painter", "second"], who => send(who, "OPEN\nCOLOR hair shadow")),
      ),
    )
    later = send("painter", "COLOR hair shadow")
    expect later is "OK #301828" | "OK #111111"
    expect colors == ["OK\n{later}", "OK\n{later}"]
  })
}

test "whatever fails, a shot that was confirmed open keeps its colors" {
  with_server(() => {
    plan_aoi()
    reply = simulate(() => send("painter", "OPEN"))

    sign_in_designer("after")
    send_all("after", "DRAFT aoi uniform\nPICK dusk hair shadow #111111\nAPPROVE")
    send_all("after", "EPISODE 3\nSHOT 010\nCHARACTER aoi")
    color = refusal("after", "COLOR hair shadow")
    expect color == "OK #301828" or (color == "stage" and reply != "OK")
  })
}

// ## Reopening

test "a FINISH by mistake is taken back, and the shot has the colors that it started with" {
  with_server(() => {
    draft_aoi()
    send_all("designer", "APPROVE\nPLAN 3 010 dusk aoi uniform")
    expect refusal("designer", "REOPEN 3 010") == "stage"
    expect refusal("designer", "REOPEN 3 020") == "missing"
    send_all("painter", "EPISODE 3\nSHOT 010\nOPEN\nCHARACTER aoi")
    expect refusal("painter", "COLR hair") == "unknown"
    expect send("painter", "COLOR hair") == "OK #402020 #301828 #804040"
    send_all("painter", "FINISH")
    expect refusal("painter", "REOPEN 3 010") == "denied"

    send_all("designer", "DRAFT aoi uniform\nDERIVE dusk #8080FF 100")
    expect send("designer", "APPROVE") == "LIST 1 approved dusk:v2\n3 010 dusk v1 new"
    expect send("designer", "REOPEN 3 010") == "OK"
    expect refusal("designer", "REOPEN 3 010") == "stage"
    restart()
    send_all("painter", "EPISODE 3")
    expect send("painter", "SHOT 010") == "OK 010 open dusk"
    expect send("painter", "CHARACTER aoi") == "OK aoi uniform dusk v1"
    expect send("painter", "COLOR hair") == "OK #402020 #301828 #804040"
    expect send("painter", "OUTDATED aoi uniform") == "LIST 1\n3 010 dusk v1 open"

    send_all("designer", "DRAFT aoi uniform")
    expect send("designer", "IMPACT") == "LIST 0 trial"
    expect send("painter", "FINISH") == "OK outdated aoi"
    expect send("designer", "IMPACT") == "LIST 1 trial\n3 010 dusk v1 earlier"
    send_all("designer", "RETAKE 3 010")
    expect refusal("designer", "REOPEN 3 010") == "stage"
    send_all("painter", "OPEN")
    expect send("painter", "COLOR hair") == "OK #202040 #301828 #404080"
  })
}

test "a shot keeps its colors however often it's reopened, and can still gain a character" {
  with_server(() => {
    plan_aoi()
    send_all("painter", "OPEN")
    palette = send("painter", "PALETTE")
    for color in ["#111111", "#222222", "#333333"] {
      send_all("painter", "FINISH")
      _ = repick_aoi(color)
      send_all("designer", "REOPEN 3 010")
      send_all("painter", "OPEN")
      expect send("painter", "PALETTE") == palette
    }

    for request in ["RETAKE 3 010", "UNPLAN 3 010", "PLAN 3 010 normal aoi uniform"] {
      expect refusal("designer", request) == "stage"
    }

    send_all("designer", "DRAFT ren coat\nPART coat #334455 #223344 #556677\nDERIVE dusk\nAPPROVE")
    send_all("designer", "PLAN 3 010 dusk aoi uniform ren coat")
    expect send("painter", "CHARACTERS") == "LIST 2\naoi uniform dusk v1\nren coat dusk v1"
  })
}

test "a designer's HELP has REOPEN, and a finished shot's refusals name both ways back" {
  with_server(() => {
    expect send("designer", "HELP").lines().has("REOPEN episode shot")
    approve_aoi()
    finish_shot("001", "dusk aoi uniform")
    for reply in [send("painter", "OPEN"), send("designer", "PLAN 3 001 dusk aoi uniform")] {
      expect reply.starts_with("ERR stage ")
      expect reply.contains("REOPEN") and reply.contains("RETAKE")
    }
  })
}

test "when a shot is reopened and retaken at once, only one of them happens" {
  with_server(() => {
    plan_aoi()
    send_all("painter", "OPEN\nFINISH")
    _ = repick_aoi("#111111")
    replies = simulate(
      only: [],
      () => tasks.all(
        () => refusal("designer", "REOPEN 3 010"),
        () => refusal("designer2", "RETAKE 3 010"),
      ),
    )
    send_all("painter", "OPEN")
    outcome = (replies, send("painter", "COLOR hair shadow"))
    expect outcome == (("OK", "stage"), "OK #301828") or outcome == (("stage", "OK"), "OK #111111")
  })
}

test "whatever fails, a REOPEN changes no color, and a confirmed one is kept" {
  with_server(() => {
    plan_aoi()
    send_all("painter", "OPEN\nFINISH")
    _ = repick_aoi("#111111")
    reply = simulate(() => send("designer", "REOPEN 3 010"))

    sign_in_painter("after")
    send_all("after", "EPISODE 3")
    shot = send("after", "SHOT 010")
    expect shot == "OK 010 open dusk" or (shot == "OK 010 finished dusk" and reply != "OK")
    if reply.starts_with("ERR unsaved") { expect shot == "OK 010 finished dusk" }
    expect send("after", "CHARACTER aoi") == "OK aoi uniform dusk v1"
  })
}

// RESERVE and UNRESERVE. obstacles.tests has the drafts that a reserved color stops.
import tasks
import server/scenarios
import ../main { refusal, restart, send, send_all, with_server }
import ./fixtures { approve_aoi, draft_aoi }

with scenarios

test "black and white are reserved from the start, and the designer's changes are kept" {
  with_server(() => {
    expect send("painter", "RESERVED") == "LIST 2\n#000000 outline\n#FFFFFF transparency"
    expect send("designer", "RESERVE #0000FF outline") == "OK"
    expect send("designer", "UNRESERVE #000000") == "OK"
    expect send("designer", "UNRESERVE #000000") == "ERR missing #000000 isn't reserved"

    restart()
    expect send("painter", "RESERVED") == "LIST 2\n#FFFFFF transparency\n#0000FF outline"
  })
}

test "with 256 reserved colors another is refused, but one of them can change its purpose" {
  with_server(() => {
    for i in 1..=254 {
      expect send("designer", "RESERVE #0000{i.hex(2)} outline") == "OK"
    }

    expect refusal("designer", "RESERVE #123456 outline") == "full"
    expect send("painter", "RESERVED").starts_with("LIST 256\n")

    send_all("designer", "RESERVE #000001 transparency\nUNRESERVE #000002\nRESERVE #123456 outline")
  })
}

test "a color can't be reserved if even an old version has it" {
  with_server(() => {
    approve_aoi()
    send_all("designer", "DRAFT aoi uniform\nUNPICK dusk hair shadow\nAPPROVE")
    expect send("designer", "RESERVE #301828 outline")
      == "ERR conflict #301828 is approved in aoi uniform dusk v1"
  })
}

test "when a color is approved and reserved at once, only one of them happens" {
  with_server(() => {
    draft_aoi()
    (approved, reserved) = simulate(
      only: [],
      () => tasks.all(
        () => refusal("designer", "APPROVE"),
        () => refusal("designer2", "RESERVE #301828 outline"),
      ),
    )
    expect (approved == "conflict") != (reserved == "conflict")
  })
}

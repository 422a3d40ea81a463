// What a painter selects, and the colors that they look up there.
import server/scenarios
import ../main { refusal, send, send_all, with_server }
import ./fixtures { approve_aoi, green_hair, plan_aoi, repick_aoi }

with scenarios

test "a painter browses episodes, shots and characters" {
  with_server(() => {
    plan_aoi()
    send_all("designer", "PLAN 3 002 night 蓮 私服 aoi uniform\nPLAN 30 001 normal aoi uniform")
    expect send("painter", "EPISODES") == "LIST 2\n3\n30"
    expect send("painter", "SHOTS") == "LIST 2\n002 planned night\n010 planned dusk"
    expect send("painter", "SHOT ００２") == "OK 002 planned night"
    expect send("painter", "CHARACTERS") == "LIST 2\n蓮 私服 night -\naoi uniform night -"
    expect send("painter", "OPEN") == "ERR missing 蓮 私服 has no approved night palette"

    send_all("designer", "UNPLAN 30 001")
    expect refusal("painter", "EPISODE 30") == "missing"
    expect refusal("painter", "SHOTS") == "select"
  })
}

test "a painter looks up a part's colors, and a color's parts" {
  with_server(() => {
    plan_aoi()
    _ = repick_aoi("#E05848")
    expect send("painter", "COLOR hair") == "ERR stage OPEN the shot first"

    send_all("painter", "OPEN")
    expect send("painter", "COLOR skin") == "OK #FF7060 #E05848 #FF7870"
    expect send("painter", "COLOR hair highlight") == "OK #804040"
    expect send("painter", "COLOR cape") == "ERR missing aoi uniform dusk v2 has no part cape"
    expect send("painter", "WHICH #e05848") == "LIST 2\nhair shadow\nskin shadow"
    expect send("painter", "WHICH #E05849") == "LIST 0"
    expect send("painter", "WHICH #FFFFFF") == "LIST 0 transparency"
  })
}

test "after a refused selection, no lookup is answered from the one before" {
  with_server(() => {
    plan_aoi()
    send_all("painter", "OPEN")
    _ = send("painter", "{each("EPISODE", "SHOT", "CHARACTER")} {each("", "nothing", "two words")}")
    expect refusal("painter", "COLOR hair") == "select"
  })
}

test "a plural with words after it clears the selection, and an unknown command doesn't" {
  with_server(() => {
    approve_aoi()
    send_all("designer", "DRAFT 蓮 私服\n{green_hair}\nDERIVE dusk\nAPPROVE")
    send_all("designer", "PLAN 3 010 dusk aoi uniform 蓮 私服")
    send_all("painter", "EPISODE 3\nSHOT 010\nOPEN\nCHARACTER aoi\nCHARACTERS")
    expect refusal("painter", "COLR hair") == "unknown"
    expect send("painter", "COLOR hair") == "OK #402020 #301828 #804040"

    expect refusal("painter", "CHARACTERS 蓮") == "usage"
    expect refusal("painter", "COLOR hair") == "select"
    expect send("painter", "CHARACTER 蓮") == "OK 蓮 私服 dusk v1"
    expect refusal("painter", "SHOTS 020") == "usage"
    expect refusal("painter", "FINISH") == "select"
    expect send("painter", "SHOTS") == "LIST 1\n010 open dusk"
    expect refusal("painter", "EPISODES 4") == "usage"
    expect refusal("painter", "SHOTS") == "select"
  })
}

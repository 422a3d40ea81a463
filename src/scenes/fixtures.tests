// The designs and shots that the scenes start from.
import ../main { send, send_all }

// ## Parts

pub const brown_hair = "PART hair #5A3C32 #3C2823 #96705A"
pub const green_hair = "PART hair #20A040 #107028 #50D080"
pub const pale_skin = "PART skin #FFE1C8 #E6AF96 #FFF5EB"
pub const tanned_skin = "PART skin #D8A078 #B07850 #F0C8A0"
pub const flat_pupil = "PART pupil #202020 #202020 #202020"
pub const red_tie = "PART tie #B42828 #821E1E #DC6464"
pub const navy_suit = "PART suit #2850A0 #1E3C78 #6488D2"

// ## A costume that shares nothing

pub fn draft_aoi() {
  expect send("designer", "DRAFT aoi uniform") == "OK drafting aoi uniform"
  send_all(
    "designer",
    """
      PART hair #404040 #202020 #808080
      PART skin #FFE0C0 #E0B090 #FFF0E0
      DERIVE dusk #FF8080 100
      PICK dusk hair shadow #301828
      """,
  )
}

// The reply to PREVIEW dusk in that draft.
pub const aoi_at_dusk = "LIST 2\nhair #402020 #301828* #804040\nskin #FF7060 #E05848 #FF7870"

pub fn approve_aoi() {
  draft_aoi()
  expect send("designer", "APPROVE") == "LIST 0 approved normal:v1 dusk:v1"
}

// Approves another shadow for the hair at dusk, and returns the reply.
pub fn repick_aoi(color: Str) -> Text {
  send_all("designer", "DRAFT aoi uniform\nPICK dusk hair shadow {color}")
  send("designer", "APPROVE")
}

// ## A shared costume

pub fn share_hair_and_skin() {
  send_all(
    "designer",
    """
      DRAFT 葵 *
      {brown_hair}
      {pale_skin}
      DISTINCT hair skin
      DERIVE dusk
      PICK dusk hair shadow #301828
      APPROVE
      """,
  )
}

// ## Shots

// Leaves the painter with Aoi selected in shot 010 of episode 3, which is at dusk.
pub fn plan_aoi() {
  approve_aoi()
  send_all("designer", "PLAN 3 010 dusk aoi uniform")
  send_all("painter", "EPISODE 3\nSHOT 010\nCHARACTER aoi")
}

// Plans and opens a shot of episode 3, and leaves it selected.
pub fn open_shot(shot: Str, plan: Str) {
  send_all("designer", "PLAN 3 {shot} {plan}")
  send_all("painter", "EPISODE 3\nSHOT {shot}\nOPEN")
}

pub fn finish_shot(shot: Str, plan: Str) {
  open_shot(shot, plan)
  expect send("painter", "FINISH") == "OK"
}

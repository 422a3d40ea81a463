// The episode, shot and character that a painter has selected. It holds only their names, so each
// request sees the shot as it's saved.
import ./book { PaletteId }
import ./name { Name }
import ./rejection { Rejection }
import ./shot { Shot }
import ./shots
import ./state { ShotId, State }

pub type Selection {
  pub readonly episode: Name? = none,
  pub readonly shot: Name? = none,
  pub readonly character: Name? = none,
}

pub fn Selection.new() -> Selection { Selection {} }

pub fn Selection.forget_episode(edit self) { self = Selection {} }

pub fn Selection.forget_shot(edit self) { self = Selection { episode: @episode } }

pub fn Selection.forget_character(edit self) { @character = none }

pub fn Selection.select_episode(edit self, state: State, episode: Name) {
  shots.check_episode(state, episode)
  self = Selection { episode }
}

pub fn Selection.select_shot(edit self, state: State, name: Name) -> Shot {
  shot = shots.get(state, (@episode_name(), name))
  self = Selection { episode: @episode, shot: name }
  shot
}

pub fn Selection.select_character(edit self, state: State, character: Name) -> Shot {
  shot = shots.get(state, @shot_id())
  check_is_in(shot, character)
  @character = character
  shot
}

pub fn Selection.episode_name(self) -> Name {
  @episode else fail Rejection(:select, "select an EPISODE first")
}

pub fn Selection.shot_id(self) -> ShotId {
  (@episode_name(), @shot else fail Rejection(:select, "select a SHOT first"))
}

pub spec fn Selection.is_on(self, id: ShotId) -> Bool { @episode == id.0 and @shot == id.1 }

// The palette that the selected shot has for the selected character.
pub spec fn Selection.palette_in(self, state: State) -> PaletteId? {
  state.shots.row((try @episode, try @shot))?.palette_id(try @character)
}

// A planned shot has no colors, since they could still change before it opens.
pub fn Selection.palette_id(self, state: State) -> PaletteId {
  claim if @palette_in(state) is some(id) { succeeds and result == id } else { fails }

  shot = shots.get(state, @shot_id())
  character = @character else fail Rejection(:select, "select a CHARACTER first")
  check_is_in(shot, character)
  shot.palette_id(character) else fail Rejection(:stage, "OPEN the shot first")
}

fn check_is_in(shot: Shot, character: Name) {
  if not shot.plan.costumes.has(character) {
    fail Rejection(:missing, "{character} isn't in this shot")
  }
}

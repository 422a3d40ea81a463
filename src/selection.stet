// The episode, shot and character that a painter has selected. It holds only their names, so each
// request sees the shot as it's saved.
import ./book { PaletteId }
import ./name { Name }
import ./protocol { Question, Verb }
import ./rejection { Rejection }
import ./shot { Shot }
import ./shots
import ./state { ShotId, State }

pub type Selection {
  pub readonly episode: Name? = none,
  pub readonly shot: Name? = none,
  pub readonly character: Name? = none,
}

pub fn Selection.new() -> Selection { Selection {} }

// ## Choosing

// This comes before a line is parsed. A client may send more lines before it sees that a choice was
// refused, and they mustn't go to what it had chosen before. A plural with words after it was meant
// as a choice.
pub fn Selection.forget_choice(edit self, verb: Verb, arguments: [Text]) {
  match verb {
    :episodes | :shots | :characters if arguments.is_empty() => {}
    :episode | :episodes => self = Selection {}
    :shot | :shots => self = Selection { episode: @episode }
    :character | :characters => @character = none
    else => {}
  }
}

pub fn Selection.select_episode(edit self, state: State, episode: Name) {
  shots.check_episode(state, episode)
  self = Selection { episode }
}

pub fn Selection.select_shot(edit self, state: State, name: Name) -> Shot {
  shot = shots.get(state, (@episode_name(), name))
  self = Selection { episode: @episode, shot: name }
  shot
}

pub fn Selection.select_character(edit self, state: State, character: Name) -> Shot {
  shot = shots.get(state, @shot_id())
  check_is_in(shot, character)
  @character = character
  shot
}

// ## What's selected

pub fn Selection.episode_name(self) -> Name {
  @episode else fail Rejection(:select, "select an EPISODE first")
}

pub fn Selection.shot_id(self) -> ShotId {
  (@episode_name(), @shot else fail Rejection(:select, "select a SHOT first"))
}

pub spec fn Selection.is_on(self, id: ShotId) -> Bool { @episode == id.0 and @shot == id.1 }

// The palette that the selected shot has for the selected character.
pub spec fn Selection.palette_in(self, state: State) -> PaletteId? {
  state.shots.row((try @episode, try @shot))?.palette_id(try @character)
}

// A planned shot has no colors, since they could still change before it opens.
pub fn Selection.palette_id(self, state: State) -> PaletteId {
  claim if @palette_in(state) is some(id) { succeeds and result == id } else { fails }

  shot = shots.get(state, @shot_id())
  character = @character else fail Rejection(:select, "select a CHARACTER first")
  check_is_in(shot, character)
  shot.palette_id(character) else fail Rejection(:stage, "OPEN the shot first")
}

fn check_is_in(shot: Shot, character: Name) {
  if not shot.plan.costumes.has(character) {
    fail Rejection(:missing, "{character} isn't in this shot")
  }
}

// ## What a line may do to a selection
// `Session.respond` claims these of the line that it has split and parsed.

// A choice replaces the one at its level and clears those below, and nothing else changes any.
pub spec fn Selection.is_after(self, was: Selection, question: Question) -> Bool {
  match question {
    :select_episode(name) => @episode == name and @shot is none and @character is none
    :select_shot(name) => @episode == was.episode and @shot == name and @character is none
    :select_character(name) => @episode == was.episode and @shot == was.shot and @character == name
    else => self == was
  }
}

pub spec fn Selection.follows_request(self, was: Selection) -> Bool {
  any protocol.parse returned request {
    if request is :ask(question) { @is_after(was, question) }
  }
}

// Only a choice, or its plural with words after it, changes the selection. Unless it's an accepted
// choice, it leaves nothing selected at its level or below.
pub spec fn Selection.follows_words(self, was: Selection, is_accepted: Bool) -> Bool {
  every protocol.split returned words {
    match words.0 {
      :episode | :shot | :character => is_accepted or @is_cleared_by(was, words.0)
      :episodes | :shots | :characters if not words.1.is_empty() => @is_cleared_by(was, words.0)
      else => self == was
    }
  }
}

spec fn Selection.is_cleared_by(self, was: Selection, verb: Verb) -> Bool {
  @character is none
    and @shot == (if verb is :character | :characters { was.shot } else { none })
    and @episode == (if verb is :episode | :episodes { none } else { was.episode })
}

// Once a line has named an episode, a shot or a character, no other is left selected.
pub spec fn Selection.has_no_other_choice(self) -> Bool {
  every protocol.split returned words {
    if words.1.first() is some(word) and @chosen_by(words.0) is some(chosen) {
      name.parse(word) == chosen
    }
  }
}

// What's selected of the kind that the command chooses or lists.
spec fn Selection.chosen_by(self, verb: Verb) -> Name? {
  match verb {
    :episode | :episodes => @episode
    :shot | :shots => @shot
    :character | :characters => @character
    else => none
  }
}

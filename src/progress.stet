// The two changes that a painter may make. Each returns its reply.
import ./outdated
import ./reply
import ./shots
import ./state { ShotId, State }

pub fn open(edit state: State, id: ShotId) -> Text {
  shots.open(edit state, id)
  reply.ok()
}

pub fn finish(edit state: State, id: ShotId) -> Text {
  shots.finish(edit state, id)
  characters = outdated.characters(state.book, shots.get(state, id))
  reply.ok(if characters.is_empty() { "" } else { "outdated {characters.join(" ")}" })
}

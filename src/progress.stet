// The two changes that a painter may make. Each returns its reply.
import ./outdated
import ./reply
import ./shots
import ./state { ShotId, State }

pub fn open(edit state: State, id: ShotId) -> Text {
  shots.open(edit state, id)
  reply.ok()
}

pub fn finish(edit state: State, id: ShotId) -> Text {
  // **Finished shots.** The reply names each character whose colors have changed, and no other.
  claim if succeeds {
    any outdated.characters returned names {
      state.shots.row(id) is some(shot)
        and shot.stage is :finished
        and outdated.is_full_cast(names, state.book, shot)
        and if names.is_empty() {
          result == "OK\n"
        } else {
          result == "OK outdated {names.join(" ")}\n"
        }
    }
  }

  shots.finish(edit state, id)
  characters = outdated.characters(state.book, shots.get(state, id))
  reply.ok(if characters.is_empty() { "" } else { "outdated {characters.join(" ")}" })
}

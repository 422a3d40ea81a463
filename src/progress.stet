// The two changes that a painter may make. Each returns its reply.
import ./outdated
import ./reply
import ./shots
import ./state { ShotId, State }

// **Roles.** Whether nothing has changed but this one shot, which has kept its plan.
spec fn changes_only_shot(before: State, after: State, id: ShotId) -> Bool {
  identical(after, State { ..before, shots: after.shots })
    and after.shots.differs_only_at(before.shots, id)
    and identical(after.shots.row(id)?.plan, before.shots.row(id)?.plan)
}

pub fn open(edit state: State, id: ShotId) -> Text {
  claim if succeeds { changes_only_shot(old state, state, id) }
  claim if succeeds { result == "OK\n" and state.shots.row(id)?.stage == :open }

  shots.open(edit state, id)
  reply.ok()
}

pub fn finish(edit state: State, id: ShotId) -> Text {
  claim if succeeds { changes_only_shot(old state, state, id) }

  // **Finished shots.** The reply names each character whose colors have changed, and no other.
  claim if succeeds {
    any outdated.characters returned names {
      state.shots.row(id) is some(shot)
        and shot.stage is :finished
        and outdated.is_full_cast(names, state.book, shot)
        and if names.is_empty() {
          result == "OK\n"
        } else {
          result == "OK outdated {names.join(" ")}\n"
        }
    }
  }

  shots.finish(edit state, id)
  characters = outdated.characters(state.book, shots.get(state, id))
  reply.ok(if characters.is_empty() { "" } else { "outdated {characters.join(" ")}" })
}

// The table of shots.
import ./book { Book }
import ./name { Name }
import ./rejection { Rejection }
import ./shot { Plan, Shot }
import ./state { ShotId, State }

const max_shots = 250_000

pub fn get(state: State, id: ShotId) -> Shot {
  state.shots.get(id) else fail Rejection(:missing, "episode {id.0} has no shot {id.1}")
}

pub fn check_episode(state: State, episode: Name) {
  if state.shots.count_under(episode) == 0 {
    fail Rejection(:missing, "there's no episode {episode}")
  }
}

// **Finished shots.** Until it's reopened or retaken, one stays as it is, or approval would stop
// listing it.
spec fn keeps_finished_shots(before: State, after: State) -> Bool {
  every id: ShotId {
    if before.shots.row(id) is some(shot) and shot.stage is :finished {
      identical(after.shots.row(id), some(shot))
    }
  }
}

pub fn plan(edit state: State, id: ShotId, new_plan: Plan) {
  claim if succeeds { keeps_finished_shots(old state, state) }

  if state.shots.has(id) {
    return update(edit state, id, (shot, book) => shot.replan(new_plan, book))
  }

  if state.shots.size() >= max_shots {
    fail Rejection(:full, "there can be at most {max_shots} shots")
  }

  state.shots.insert(id, Shot(new_plan))
}

pub fn unplan(edit state: State, id: ShotId) {
  claim if succeeds { keeps_finished_shots(old state, state) }

  if get(state, id).stage is not :planned { fail Rejection(:stage, "the shot has been opened") }
  state.shots.remove(id)
}

pub fn open(edit state: State, id: ShotId) {
  claim if succeeds { state.shots.row(id)?.stage == :open }
  claim if succeeds { keeps_finished_shots(old state, state) }

  update(edit state, id, (shot, book) => shot.open(book))
}

pub fn finish(edit state: State, id: ShotId) {
  claim if succeeds { state.shots.row(id)?.stage == :finished }
  claim if succeeds { keeps_finished_shots(old state, state) }

  update(edit state, id, (shot, _) => shot.finish())
}

pub fn reopen(edit state: State, id: ShotId) {
  // **Reopened shots.** Any finished shot can be reopened, with the plan and palettes that it had.
  claim succeeds == ((old state).shots.row(id)?.stage == :finished)
  claim if succeeds {
    (old state).shots.row(id) is some(was)
      and state.shots.row(id) is some(now)
      and now.stage is :open
      and identical(now.plan, was.plan)
      and every character: Name { now.palette_id(character) == was.palette_id(character) }
  }

  claim if succeeds { state.shots.differs_only_at(old state.shots, id) }

  update(edit state, id, (shot, _) => shot.reopen())
}

pub fn retake(edit state: State, id: ShotId) { update(edit state, id, (shot, _) => shot.retake()) }

fn update(edit state: State, id: ShotId, make_edit: fn(edit Shot, Book) fails Rejection) {
  var shot = get(state, id)
  make_edit(edit shot, state.book)
  state.shots.put(id, shot)
}

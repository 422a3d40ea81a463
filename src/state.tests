// These tests break the rules about shots on purpose, which the commands never do.
import ./palette { Tones }
import ./color { Color }
import ./rejection { Rejection }
import ./shot { Plan }
import ./shots

const aoi = Look { character: "aoi", costume: "uniform" }
const shot_id: ShotId = ("3", "010")

fn approve_hair(edit state: State, base: Int) {
  var design = Design()
  tones = Tones { base: Color(base), shadow: Color(1), highlight: Color(2) }
  design.apply(:set_part("hair", tones), shared: Design(), is_approved: _ => false)
  _ = state.book.approve(aoi, design)
}

fn new_shot() -> Shot {
  Shot(Plan { lighting: "normal", costumes: Map.of_pairs([("aoi", "uniform")]) })
}

// Returns whether the rules allow this edit, starting from a shot that's open with an old palette.
fn is_allowed(make_edit: fn(edit State) fails Rejection) -> Bool {
  var before = State {}
  approve_hair(edit before, 3)
  before.shots.insert(shot_id, new_shot())
  shots.open(edit before, shot_id)
  approve_hair(edit before, 4)

  var after = copy before, tx = saved_state.fake_tx("", Moment.epoch())
  make_edit(edit after)
  saved_state.run_rules(before, after, edit tx)
  tx.broken_rule is none
}

test "an open shot can be finished, and its costume can be approved again" {
  expect is_allowed(state => shots.finish(edit state, shot_id))
  expect is_allowed(state => approve_hair(edit state, 5))
}

test "an open shot can't be removed, planned afresh or given the newest palette" {
  expect not is_allowed(state => state.shots.remove(shot_id))
  expect not is_allowed(state => state.shots.put(shot_id, new_shot()))
  expect not is_allowed(state => {
    state.shots.put(shot_id, new_shot())
    shots.open(edit state, shot_id)
  })
}

test "an approved palette can't be removed or replaced" {
  expect not is_allowed(state => { state.book = Book() })
  expect not is_allowed(state => {
    state.book = Book()
    for base in [5, 4] { approve_hair(edit state, base) }
  })
}

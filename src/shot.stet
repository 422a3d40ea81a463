// One shot: who is in it, and which version of each one's palette it's painted with.
import server/store
import ./book { Book, PaletteId, Version }
import ./name { Look, Name }
import ./rejection { Rejection }

const finished_message =
  "the shot is finished, but a designer can REOPEN it with its colors or RETAKE it with the newest"

pub type Stage = planned | open | finished

// The scene's lighting, and each character's costume.
pub data Plan { lighting: Name, costumes: Map<Name, Name> }

pub type Shot {
  pub readonly stage: Stage = :planned,
  pub readonly plan: Plan,
  versions: Map<Name, Version> = Map(),  // by character, and empty until the shot opens
}

pub Shot is store.Row

pub fn Shot.new(take plan: Plan) -> Shot { Shot { plan } }

// Returns none if the shot hasn't opened, or the character isn't in it.
pub fn Shot.palette_id(self, character: Name) -> PaletteId? {
  look = Look { character, costume: try @plan.costumes.get(character) }
  PaletteId { look, lighting: @plan.lighting, version: try @versions.get(character) }
}

// Whether everyone who had a palette in `earlier` still has the same one.
pub fn Shot.keeps_palettes_of(self, earlier: Shot) -> Bool {
  every character, _ in earlier.plan.costumes {
    earlier.palette_id(character) is none or @palette_id(character) == earlier.palette_id(character)
  }
}

// Whether each character who has gained a palette since `earlier` got the newest one for their
// costume and the shot's lighting.
pub spec fn Shot.gained_the_newest(self, earlier: Shot?, book: Book) -> Bool {
  every character, costume in @plan.costumes {
    if @palette_id(character) is some(id) and id != earlier?.palette_id(character) {
      id.look == Look { character, costume }
        and id.lighting == @plan.lighting
        and book.newest.row((id.look, id.lighting)) == id.version
    }
  }
}

// A planned shot has no palettes, and any other has one for just the characters in its plan.
pub spec fn Shot.is_whole(self) -> Bool {
  every character: Name {
    @versions.has(character) == (@stage is not :planned and @plan.costumes.has(character))
  }
}

// Opening an open shot does nothing, since several painters may share it.
pub fn Shot.open(edit self, book: Book) {
  // Everyone in the shot starts with the newest palette for their costume and its lighting.
  claim if succeeds and old @stage is :planned {
    every character, costume in @plan.costumes {
      @palette_id(character) is some(id)
        and id.look == Look { character, costume }
        and id.lighting == @plan.lighting
        and book.newest.row((id.look, id.lighting)) == id.version
    }
  }

  match @stage {
    :planned => {
      @versions = with_newest(Map(), @plan, book)
      @stage = :open
    }
    :open => {}
    :finished => fail Rejection(:stage, finished_message)
  }
}

pub fn Shot.finish(edit self) {
  if @stage is :planned { fail Rejection(:stage, "the shot hasn't been opened") }
  @stage = :finished
}

pub fn Shot.reopen(edit self) {
  if @stage is not :finished {
    fail Rejection(:stage, "only a finished shot can be reopened")
  }

  @stage = :open
}

// Gives up the shot's palettes, so that it takes the newest ones when it opens again.
pub fn Shot.retake(edit self) {
  if @stage is not :finished {
    fail Rejection(:stage, "only a finished shot can be retaken")
  }

  @stage = :planned
  @versions = Map()
}

// An open shot can gain a character who was overlooked, but nothing else about it can change.
pub fn Shot.replan(edit self, plan: Plan, book: Book) {
  match @stage {
    :planned => {}
    :open => {
      if not plan.only_adds_to(@plan) {
        fail Rejection(:stage, "the shot is open, so its plan can only gain characters")
      }

      @versions = with_newest(@versions, plan, book)
    }
    :finished => fail Rejection(:stage, finished_message)
  }

  @plan = plan
}

fn Plan.only_adds_to(self, earlier: Plan) -> Bool {
  @lighting == earlier.lighting
    and earlier.costumes.all((character, costume) => @costumes.get(character) == costume)
}

// Adds the newest version for each of the plan's characters who doesn't have one yet.
fn with_newest(versions: Map<Name, Version>, plan: Plan, book: Book) -> Map<Name, Version> {
  claim if succeeds {
    every character, version in versions { result.get(character) == version }
  }

  claim if succeeds {
    every character, costume in plan.costumes {
      versions.has(character)
        or (result.get(character) is some(version)
          and book.newest.row((Look { character, costume }, plan.lighting)) == version)
    }
  }

  claim if succeeds {
    every character, _ in result { versions.has(character) or plan.costumes.has(character) }
  }

  var all = copy versions
  for character, costume in plan.costumes {
    if all.has(character) { continue }
    all[character] = book.newest_id(Look { character, costume }, plan.lighting).version
  }

  all
}

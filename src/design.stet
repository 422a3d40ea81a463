// All that the color designer decides about one character in one costume, apart from what it
// shares with the others. Hand-picked colors are kept apart from anything that's calculated.
import server/store
import ./color { Color }
import ./light { Light }
import ./name { Name }
import ./palette { Mark, Tone, Tones }
import ./rejection { Rejection }

const max_parts = 200
const max_lightings = 100
const max_picks = 10_000
const max_marks = 2_000

// Every design has this lighting, whose colors are the parts' own.
pub const normal: Name = "normal"

// One color's place in a design.
pub data Spot { lighting: Name, part: Name, tone: Tone }

// A pick may be in a shared lighting, and a mark may name a shared part.
pub type Design {
  pub readonly parts: Map<Name, Tones>,
  pub readonly lightings: Map<Name, Light>,
  pub readonly picks: Map<Spot, Color>,
  pub readonly marks: List<Mark>,
}
  claim every spot, _ in @picks { @parts.has(spot.part) }
  claim every spot, _ in @picks { spot.lighting != normal }
  claim @lightings.get(normal) == light.neutral

pub Design is store.Row

pub fn Design.new() -> Design {
  Design {
    parts: Map(),
    lightings: Map.of_pairs([(normal, light.neutral)]),
    picks: Map(),
    marks: [],
  }
}

pub spec fn Design.has_marked_parts(self, shared: Design) -> Bool {
  every mark in @marks {
    @has_part(mark.first, shared) and @has_part(mark.second, shared)
  }
}

// Whether each mark has its parts and each pick has its lighting, here or in the shared design.
pub spec fn Design.fits(self, shared: Design) -> Bool {
  @has_marked_parts(shared) and every spot, _ in @picks { @has_lighting(spot.lighting, shared) }
}

// Whether any part, light, pick or mark is different, or is in only one of the two.
pub spec fn Design.differs_from(self, other: Design) -> Bool {
  any part: Name { @parts.get(part) != other.parts.get(part) }
    or any lighting: Name { @lightings.get(lighting) != other.lightings.get(lighting) }
    or any spot: Spot { @picks.get(spot) != other.picks.get(spot) }
    or any mark: Mark { @marks.has(mark) != other.marks.has(mark) }
}

// `==` won't do, since it would count the order of the marks.
pub fn Design.is_same_as(self, other: Design) -> Bool {
  claim result != @differs_from(other)

  @parts == other.parts
    and @lightings == other.lightings
    and @picks == other.picks
    and Set.of(@marks) == Set.of(other.marks)
}

// ## Edits

pub type Edit =
  | set_part(part: Name, tones: Tones)
  | remove_part(part: Name)
  | derive(lighting: Name, light: Light)
  | remove_lighting(lighting: Name)
  | copy_lighting(from: Name, to: Name)
  | pick(spot: Spot, color: Color)
  | unpick(spot: Spot)
  | mark(Mark)
  | unmark(Mark)

// Whether the edit gives a costume its own part or lighting in place of one of these.
pub fn Edit.is_exception_to(self, shared: Design) -> Bool {
  match self {
    :set_part(part, _) => shared.parts.has(part)
    :derive(lighting, _) | :copy_lighting(_, lighting) => shared.lightings.has(lighting)
    else => false
  }
}

// Whether the designer is asking for the pick at this spot to be replaced or removed.
spec fn gives_up_pick(change: Edit, spot: Spot, shared: Design) -> Bool {
  match change {
    :pick(target, _) | :unpick(target) => target == spot
    :remove_part(part) => part == spot.part
    :remove_lighting(lighting) => lighting == spot.lighting and not shared.lightings.has(lighting)
    else => false
  }
}

spec fn gives_up_mark(change: Edit, mark: Mark, shared: Design) -> Bool {
  match change {
    :unmark(target) => target == mark
    :remove_part(part) => (part == mark.first or part == mark.second) and not shared.parts.has(part)
    else => false
  }
}

// Whether the edit copies a pick of this color to the spot.
spec fn Design.copies_pick(self, change: Edit, spot: Spot, color: Color) -> Bool {
  change is :copy_lighting(from, to)
    and spot.lighting == to
    and @picks.get(Spot { ..spot, lighting: from }) == color
}

// **Hand picks.** A pick is recorded, or copied to a spot that has none, and it stays until the
// designer gives it up. Nothing else becomes one.
spec fn Design.has_picks_after(self, earlier: Design, change: Edit, shared: Design) -> Bool {
  (if change is :pick(spot, color) { @picks.get(spot) == color })
    and every spot: Spot, color: Color {
      if earlier.copies_pick(change, spot, color) and not earlier.picks.has(spot) {
        @picks.get(spot) == color
      }
    }
    and every spot, color in earlier.picks {
      gives_up_pick(change, spot, shared) or @picks.get(spot) == color
    }
    and every spot, color in @picks {
      change == :pick(spot, color)
        or earlier.copies_pick(change, spot, color)
        or (earlier.picks.get(spot) == color and not gives_up_pick(change, spot, shared))
    }
}

// **Distinct parts.** The same goes for a mark.
spec fn Design.has_marks_after(self, earlier: Design, change: Edit, shared: Design) -> Bool {
  (if change is :mark(mark) { @marks.has(mark) })
    and every mark in earlier.marks { gives_up_mark(change, mark, shared) or @marks.has(mark) }
    and every mark in @marks {
      change == :mark(mark) or (earlier.marks.has(mark) and not gives_up_mark(change, mark, shared))
    }
}

// Only the edit that names a part or a light changes it.
spec fn Design.has_colors_after(self, earlier: Design, change: Edit, shared: Design) -> Bool {
  every name: Name {
    tones = match change {
      :set_part(part, given) if part == name => some(given)
      :remove_part(part) if part == name => none
      else => earlier.parts.get(name)
    }

    its_light = match change {
      :derive(lighting, given) if lighting == name => some(given)
      :remove_lighting(lighting) if lighting == name => none
      :copy_lighting(from, to) if to == name =>
        earlier.lightings.get(from) else shared.lightings.get(from)
      else => earlier.lightings.get(name)
    }

    @parts.get(name) == tones and @lightings.get(name) == its_light
  }
}

pub spec fn Design.is_after(self, earlier: Design, change: Edit, shared: Design) -> Bool {
  @has_picks_after(earlier, change, shared)
    and @has_marks_after(earlier, change, shared)
    and @has_colors_after(earlier, change, shared)
    and if change is :copy_lighting(from, _) { earlier.has_lighting(from, shared) }
}

// If a normal color or a light differs in the later design, it still has each pick and mark whose
// parts and lighting it has or shares. This is for a rule that can't see which edit was asked for.
pub spec fn Design.survives_recalculation(self, later: Design, shared: Design) -> Bool {
  (@parts == later.parts and @lightings == later.lightings)
    or (every spot, color in @picks {
      if later.parts.has(spot.part) and later.has_lighting(spot.lighting, shared) {
        later.picks.get(spot) == color
      }
    }
      and every mark in @marks {
        if later.has_part(mark.first, shared) and later.has_part(mark.second, shared) {
          later.marks.has(mark)
        }
      })
}

// `shared` is what the costume builds on, which an edit may refer to but never changes.
// `is_approved` says whether the costume has an approved palette for a lighting.
pub fn Design.apply(edit self, change: Edit, shared: Design, is_approved: fn(Name) -> Bool) {
  claim if succeeds { @is_after(old self, change, shared) }
  claim if fails { identical(self, old self) }
  claim if old @fits(shared) { @fits(shared) }
  claim (old self).survives_recalculation(self, shared)

  match change {
    :set_part(part, tones) => @set_part(part, tones)
    :remove_part(part) => @remove_part(part, shared)
    :derive(lighting, light) => @derive(lighting, light)
    :remove_lighting(lighting) => @remove_lighting(lighting, shared, is_approved(lighting))
    :copy_lighting(from, to) => @copy_lighting(from, to, shared)
    :pick(spot, color) => @pick(spot, color, shared)
    :unpick(spot) => @unpick(spot, shared)
    :mark(mark) => @mark(mark, shared)
    :unmark(mark) => @unmark(mark, shared)
  }
}

fn Design.set_part(edit self, part: Name, tones: Tones) {
  @check_room_for_part(part)
  @parts[part] = tones
}

fn Design.remove_part(edit self, part: Name, shared: Design) {
  @check_is_not_shared(part, shared)
  @check_has_part(part, shared)
  @picks.retain((spot, _) => spot.part != part)
  if not shared.parts.has(part) {
    @marks.retain(mark => mark.first != part and mark.second != part)
  }

  @parts.retain((each, _) => each != part)
}

fn Design.derive(edit self, lighting: Name, light: Light) {
  check_is_derived(lighting)
  @check_room_for_lighting(lighting)
  @lightings[lighting] = light
}

fn Design.remove_lighting(edit self, lighting: Name, shared: Design, is_approved: Bool) {
  // An exception can go even after approval, since the shared lighting takes its place.
  if is_approved and not shared.derives(lighting) {
    fail Rejection(:conflict, "{lighting} has been approved, and shots may need it")
  }

  check_is_derived(lighting)
  @check_has_lighting(lighting, shared)
  if not @lightings.has(lighting) { fail refuse_shared(lighting) }
  if not shared.lightings.has(lighting) { @picks.retain((spot, _) => spot.lighting != lighting) }

  @lightings.retain((each, _) => each != lighting)
}

fn Design.copy_lighting(edit self, from: Name, to: Name, shared: Design) {
  check_is_derived(to)
  if from == to { fail Rejection(:usage, "name two different lightings") }
  @check_has_lighting(from, shared)
  @check_room_for_lighting(to)
  gained = @picks_to_copy(from, to)
  @check_room_for_picks(gained.size)

  @lightings[to] = @lightings.get(from) else shared.lightings[from]
  add_picks(edit @picks, gained)
}

fn Design.pick(edit self, spot: Spot, color: Color, shared: Design) {
  check_is_derived(spot.lighting)
  @check_is_not_shared(spot.part, shared)
  @check_has_lighting(spot.lighting, shared)
  @check_has_part(spot.part, shared)
  if not @picks.has(spot) { @check_room_for_picks(1) }
  @picks[spot] = color
}

fn Design.unpick(edit self, spot: Spot, shared: Design) {
  @check_is_not_shared(spot.part, shared)
  if not @picks.has(spot) { fail Rejection(:missing, "that color isn't hand-picked") }
  @picks.retain((each, _) => each != spot)
}

fn Design.mark(edit self, mark: Mark, shared: Design) {
  @check_has_part(mark.first, shared)
  @check_has_part(mark.second, shared)
  @check_room_for_mark(mark)
  @marks.push_unique(mark)
}

fn Design.unmark(edit self, mark: Mark, shared: Design) {
  if not @marks.has(mark) {
    if shared.marks.has(mark) { fail refuse_shared("that mark") }
    fail Rejection(:missing, "those parts aren't marked as distinct")
  }

  @marks.retain(each => each != mark)
}

spec fn Design.pick_gained(self, spot: Spot, from: Name, to: Name) -> Color? {
  if spot.lighting != to or @picks.has(spot) { return none }
  @picks.get(Spot { ..spot, lighting: from })
}

// The picks that `to` gains, in the order that `from` has them. A copy recalculates `to`, so a pick
// that's already there has to survive it.
fn Design.picks_to_copy(self, from: Name, to: Name) -> Map<Spot, Color> {
  claim every spot: Spot { result.get(spot) == @pick_gained(spot, from, to) }

  var gained = Map<Spot, Color>()
  for spot, color in @picks {
    invariant every each: Spot {
      is_done = not _rest.has(Spot { ..each, lighting: from })
      gained.get(each) == if is_done { @pick_gained(each, from, to) } else { none }
    }

    if spot.lighting != from { continue }
    target = Spot { ..spot, lighting: to }
    if not @picks.has(target) { gained[target] = color }
  }

  gained
}

fn add_picks(edit picks: Map<Spot, Color>, added: Map<Spot, Color>) {
  claim every spot: Spot {
    picks.get(spot) == (added.get(spot) else (old picks).get(spot))
  }

  for spot, color in added { picks[spot] = color }
}

// ## What an edit checks first

pub fn Design.has_part(self, part: Name, shared: Design) -> Bool {
  @parts.has(part) or shared.parts.has(part)
}

pub fn Design.has_lighting(self, lighting: Name, shared: Design) -> Bool {
  @lightings.has(lighting) or shared.lightings.has(lighting)
}

// Only a shared lighting like this can have an exception. Every design has `normal`, so a costume's
// own replaces nothing.
pub fn Design.derives(self, lighting: Name) -> Bool {
  lighting != normal and @lightings.has(lighting)
}

fn Design.check_has_part(self, part: Name, shared: Design) {
  if not @has_part(part, shared) { fail Rejection(:missing, "the draft has no part {part}") }
}

pub fn Design.check_has_lighting(self, lighting: Name, shared: Design) {
  if not @has_lighting(lighting, shared) {
    fail Rejection(:missing, "the draft has no lighting {lighting}")
  }
}

fn Design.check_room_for_part(self, part: Name) {
  if @parts.size >= max_parts and not @parts.has(part) {
    fail Rejection(:full, "a costume can have at most {max_parts} parts")
  }
}

fn Design.check_room_for_lighting(self, lighting: Name) {
  if @lightings.size >= max_lightings and not @lightings.has(lighting) {
    fail Rejection(:full, "a costume can have at most {max_lightings} lightings")
  }
}

fn Design.check_room_for_picks(self, count: Size) {
  if @picks.size + count > max_picks {
    fail Rejection(:full, "a costume can have at most {max_picks} hand-picked colors")
  }
}

fn Design.check_room_for_mark(self, mark: Mark) {
  if @marks.size >= max_marks and not @marks.has(mark) {
    fail Rejection(:full, "a costume can have at most {max_marks} pairs of distinct parts")
  }
}

fn Design.check_is_not_shared(self, part: Name, shared: Design) {
  if shared.parts.has(part) and not @parts.has(part) { fail refuse_shared(part) }
}

fn refuse_shared(what: Str) -> Rejection {
  Rejection(:shared, "{what} is shared, so change it in the costume *")
}

fn check_is_derived(lighting: Name) {
  if lighting == normal { fail Rejection(:usage, "the normal colors are set by PART") }
}

// The color book: every palette that has been approved, and the colors that none of them may use.
// Only this module can write to it.
import server/store
import ./color { Color, Purpose, Reserved }
import ./conflicts
import ./design { Design }
import ./name { Look, Name }
import ./outfit { marks_hold_together, Outfit }
import ./palette { Palette, Tone }
import ./rejection { Rejection }

const max_reserved = 256

// Each palette's versions count from 1. An approval adds one only if that palette has changed.
pub type Version = Int where it >= 1

pub data PaletteId { look: Look, lighting: Name, version: Version }

pub PaletteId is Ordered

pub fn PaletteId.text(self) -> Text { "{@look.text()} {@lighting} v{@version}" }

pub type Book {
  pub readonly reserved: Reserved =
    Map.of_pairs([(color.black, Purpose.outline), (color.white, Purpose.transparency)]),

  // Each costume's design as it was last approved, which its next draft starts from.
  pub readonly designs: store.Table<Look, Design> = store.Table(),

  // The colors are stored and never calculated again, so a new formula can't change a shot.
  pub readonly palettes: store.Table<PaletteId, Palette> = store.Table(),
  pub readonly newest: store.Table<(Look, Name), Version> = store.Table(),
}

pub Book is store.Tables

pub fn Book.new() -> Book { Book {} }

// ## What costumes share

// The design that a costume builds on. That's the approved `*`, and never a draft of it.
pub fn Book.shared_with(self, look: Look) -> Design {
  if look.is_shared() { Design() } else { @designs.get(look.shared()) else Design() }
}

pub fn Book.outfit(self, look: Look, take own: Design) -> Outfit {
  Outfit { own, shared: @shared_with(look) }
}

// The costumes that approving this one recalculates, in order. For `*`, that's itself and each of
// the character's approved costumes.
pub fn Book.reached_by(self, look: Look) -> Set<Look> {
  claim every other: Look {
    result.has(other)
      == (other == look or (look.reach().has(other) and @designs.row(other) is not none))
  }

  if not look.is_shared() { return Set.of([look]) }
  approved = @designs.all().keys().filter(other => other.character == look.character)
  Set.of((approved + [look]).sorted())
}

// What one of those costumes is calculated from, once this design is approved for `look`.
pub fn Book.outfit_after(self, look: Look, design: Design, reached: Look) -> Outfit {
  if reached == look { return @outfit(look, design) }
  own = @designs.get(reached) else panic("approval reaches only approved costumes")
  Outfit { own, shared: design }
}

// ## Palettes

pub fn Book.newest_id(self, look: Look, lighting: Name) -> PaletteId {
  version = @newest.get((look, lighting))
    else fail Rejection(:missing, "{look.text()} has no approved {lighting} palette")
  PaletteId { look, lighting, version }
}

pub fn Book.palette(self, id: PaletteId) -> Palette {
  @palettes.get(id) else panic("an approved palette is never removed")
}

pub spec fn Book.newest_palette(self, look: Look, lighting: Name) -> Palette? {
  @palettes.row(PaletteId { look, lighting, version: try @newest.row((look, lighting)) })
}

// Each palette has every version from 1 to its newest, and no later one.
pub spec fn Book.is_numbered(self) -> Bool {
  every id: PaletteId {
    (@palettes.row(id) is not none)
      == (@newest.row((id.look, id.lighting)) is some(last) and id.version <= last)
  }
}

// Whether a shot that opens now gets this outfit's colors, with its picks and keeping its marks.
pub spec fn Book.follows(self, look: Look, outfit: Outfit, lighting: Name) -> Bool {
  @newest_palette(look, lighting) is some(palette)
    and outfit.gives(lighting, palette)
    and outfit.picks_are_in(lighting, palette)
    and outfit.marks_hold_in(palette)
}

pub spec fn Book.follows_all(self, look: Look, outfit: Outfit) -> Bool {
  every lighting: Name {
    if outfit.has_lighting(lighting) { @follows(look, outfit, lighting) }
  }
}

// **Hand picks** and **distinct parts.** A costume has a newest palette for just the lightings of
// its approved design and the shared one, and each follows those designs.
pub spec fn Book.follows_designs(self) -> Bool {
  every look: Look, lighting: Name {
    if @designs.row(look) is some(design) and @outfit(look, design).has_lighting(lighting) {
      @follows(look, @outfit(look, design), lighting)
    } else {
      @newest.row((look, lighting)) is none
    }
  }
}

// **Shared costumes.** This says what that means to a painter. It doesn't use the calculation.
pub proof fn shared_parts_match(book: Book, look: Look, lighting: Name, part: Name, tone: Tone) {
  require book.follows_designs()
  claim if book.designs.row(look) is some(own)
      and book.newest_palette(look.shared(), lighting) is some(shared)
      and shared.color(part, tone) is some(color)
      and not own.parts.has(part) {
    book.newest_palette(look, lighting)?.color(part, tone) == color
  }
}

// The shared design never loses a lighting, so no costume's palettes or picks are left without one.
pub proof fn shared_lightings_stay(before: Book, after: Book, look: Look, design: Design) {
  require before.follows_designs(), before.is_covered_by(look, design)
  require identical(after.designs.row(look), some(design))
  require after.designs.differs_only_at(before.designs, look)
  claim every other: Look, lighting: Name {
    if before.shared_with(other).lightings.has(lighting) {
      after.shared_with(other).lightings.has(lighting)
    }
  }
}

// Whether approving this design would leave none of the costume's newest palettes behind.
pub spec fn Book.is_covered_by(self, look: Look, design: Design) -> Bool {
  every lighting: Name {
    if @newest.row((look, lighting)) is not none { @outfit(look, design).has_lighting(lighting) }
  }
}

pub spec fn Book.keeps_palettes_of(self, earlier: Book) -> Bool {
  every id: PaletteId {
    if earlier.palettes.row(id) is some(palette) { identical(@palettes.row(id), some(palette)) }
  }
}

spec fn Book.changes_newest_only_in(self, earlier: Book, look: Look, outfit: Outfit) -> Bool {
  every other: Look, lighting: Name {
    (other == look and outfit.has_lighting(lighting))
      or @newest.row((other, lighting)) == earlier.newest.row((other, lighting))
  }
}

// Whether these are the versions that have been added since `earlier`, each one after the last.
pub spec fn Book.has_added(self, earlier: Book, added: [PaletteId]) -> Bool {
  every id in added {
    @newest.row((id.look, id.lighting)) == id.version
      and id.version == (earlier.newest.row((id.look, id.lighting)) else 0) + 1
  }
    and every look: Look, lighting: Name {
      @newest.row((look, lighting)) == earlier.newest.row((look, lighting))
        or (@newest.row((look, lighting)) is some(version)
          and added.has(PaletteId { look, lighting, version }))
    }
}

// Whether each costume that approving `look` reaches has the palettes of its approved designs.
pub spec fn Book.is_up_to_date(self, look: Look) -> Bool {
  every other: Look {
    if look.reach().has(other) and @designs.row(other) is some(own) {
      @follows_all(other, @outfit(other, own))
    }
  }
}

pub spec fn Book.would_break_a_rule(self, look: Look, design: Design) -> Bool {
  @outfit(look, design).breaks_a_rule(@reserved) or any other: Look {
    other != look
      and look.reach().has(other)
      and @designs.row(other) is some(own)
      and Outfit { own, shared: design }.breaks_a_rule(@reserved)
  }
}

// Approves every lighting of the design, in each costume that it reaches, and returns the palettes
// that got a new version. If this fails, discard the book, since some may have been added.
pub fn Book.approve(edit self, look: Look, design: Design) -> List<PaletteId> {
  // **Hand picks** and **distinct parts**, in what painters are given.
  claim if succeeds { @is_up_to_date(look) }
  claim if succeeds and old @follows_designs() and old @is_covered_by(look, design) {
    @follows_designs()
  }

  claim every other: Look, lighting: Name {
    @newest.row((other, lighting)) == (old self).newest.row((other, lighting))
      or (other == look and (old self).outfit(look, design).has_lighting(lighting))
      or (other != look
        and look.reach().has(other)
        and (old self).designs.row(other) is some(own)
        and own.has_lighting(lighting, design))
  }

  // A design that breaks no rule is approved.
  claim if fails { (old self).would_break_a_rule(look, design) }

  claim if succeeds { identical(@designs.row(look), some(design)) }
  claim if succeeds { @designs.differs_only_at(old @designs, look) }
  claim if succeeds { @has_added(old self, result) }
  claim if succeeds and old @is_numbered() { @is_numbered() }
  claim @keeps_palettes_of(old self)

  looks = @reached_by(look)
  var added = List<PaletteId>()
  for reached in looks {
    invariant every done in looks {
      _rest.has(done) or @follows_all(done, (old self).outfit_after(look, design, done))
    }

    invariant every other: Look, lighting: Name {
      @newest.row((other, lighting)) == (old self).newest.row((other, lighting))
        or (looks.has(other)
          and not _rest.has(other)
          and (old self).outfit_after(look, design, other).has_lighting(lighting))
    }

    invariant @has_added(old self, added)
    invariant every id in added { not _rest.has(id.look) }
    invariant if old @is_numbered() { @is_numbered() }
    invariant @keeps_palettes_of(old self)

    added.append(@publish_all(reached, @outfit_after(look, design, reached), approving: look))
  }

  @designs.put(look, design)
  added
}

// Publishes each of one costume's palettes. `approving` is that costume, or its `*`.
fn Book.publish_all(edit self, look: Look, outfit: Outfit, approving: Look) -> List<PaletteId> {
  claim if succeeds { @follows_all(look, outfit) }
  claim if fails { outfit.breaks_a_rule(old @reserved) }
  claim if succeeds { @has_added(old self, result) }
  claim if succeeds and old @is_numbered() { @is_numbered() }
  claim @keeps_palettes_of(old self)
  claim @changes_newest_only_in(old self, look, outfit)

  lightings = outfit.lightings()
  marks = outfit.marks()
  var added = List<PaletteId>()
  for lighting in lightings {
    invariant every done: Name {
      if outfit.has_lighting(done) and not _rest.has(done) { @follows(look, outfit, done) }
    }

    invariant @has_added(old self, added)
    invariant every id in added { not _rest.has(id.lighting) }
    invariant if old @is_numbered() { @is_numbered() }
    invariant @keeps_palettes_of(old self)
    invariant @changes_newest_only_in(old self, look, outfit)

    palette = outfit.calculate(lighting)
    proof marks_hold_together(outfit, marks, palette)
    if conflicts.find(palette, @reserved, marks).first() is some(conflict) {
      fail conflicts.refusal(conflict.row(approving, look, lighting))
    }

    if @publish(look, lighting, palette) is some(id) { added.push(id) }
  }

  added
}

// Makes this the newest palette. Returns none if it already is.
fn Book.publish(edit self, look: Look, lighting: Name, palette: Palette) -> PaletteId? {
  previous = @newest.get((look, lighting))
  if previous is some(version) and @palette(PaletteId { look, lighting, version }) == palette {
    return none
  }

  id = PaletteId { look, lighting, version: (previous else 0) + 1 }
  @palettes.insert(id, palette)
  @newest.put((look, lighting), id.version)
  id
}

// ## Reserved colors

// **Reserved colors.** This covers old versions too, since shots go on using them.
pub spec fn Book.avoids_reserved(self) -> Bool {
  every id: PaletteId {
    if @palettes.row(id) is some(palette) { palette.avoids(@reserved) }
  }
}

pub proof fn new_book_avoids_reserved() { claim Book().avoids_reserved() }

spec fn Book.reserves_others_as(self, earlier: Book, color: Color) -> Bool {
  every other: Color {
    other == color or @reserved.get(other) == earlier.reserved.get(other)
  }
}

pub fn Book.reserve(edit self, color: Color, purpose: Purpose) {
  // **Reserved colors.** A reservation is recorded, and it lasts until that color is unreserved.
  claim if succeeds { @reserved.get(color) == purpose }
  claim @reserves_others_as(old self, color)

  if @reserved.size >= max_reserved and not @reserved.has(color) {
    fail Rejection(:full, "at most {max_reserved} colors can be reserved")
  }

  if @palette_with(color) is some(id) {
    fail Rejection(:conflict, "{color.code()} is approved in {id.text()}")
  }

  @reserved[color] = purpose
}

pub fn Book.unreserve(edit self, color: Color) {
  claim not @reserved.has(color) and @reserves_others_as(old self, color)

  if not @reserved.has(color) { fail Rejection(:missing, "{color.code()} isn't reserved") }
  @reserved.retain((each, _) => each != color)
}

fn Book.palette_with(self, color: Color) -> PaletteId? {
  claim if result is none {
    every id: PaletteId {
      if @palettes.row(id) is some(palette) {
        every _, tones in palette.parts { not tones.has(color) }
      }
    }
  }

  @palettes.all().keys().first_where(id => not @palette(id).uses_of(color).is_empty())
}

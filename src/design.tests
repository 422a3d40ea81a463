import ./outfit { Outfit }
import ./palette { Palette }

// Edits a costume that was never approved. It shares nothing, unless the test says otherwise.
fn Design.make(edit self, change: Edit, shared: Design = Design()) {
  @apply(change, shared, is_approved: _ => false)
}

fn Design.calculate(self, lighting: Name) -> Palette {
  Outfit { own: self, shared: Design() }.calculate(lighting)
}

fn tones(base: Int, shadow: Int, highlight: Int) -> Tones {
  Tones { base: Color(base), shadow: Color(shadow), highlight: Color(highlight) }
}

// A light that removes all green and blue.
const red_light = Light { tint: Color(0xFF_0000), saturation: 100 }
const hair_shadow = Spot { lighting: "dusk", part: "hair", tone: :shadow }

fn design_with_pick() -> Design {
  var design = Design()
  design.make(:set_part("hair", tones(0x40_4040, 0x20_2020, 0x80_8080)))
  design.make(:derive("dusk", red_light))
  design.make(:pick(hair_shadow, Color(0x12_3456)))
  design
}

test "a pick changes one tone under one lighting" {
  design = design_with_pick()
  expect design.calculate("dusk").parts["hair"] == tones(0x40_0000, 0x12_3456, 0x80_0000)
  expect design.calculate("normal").parts["hair"] == tones(0x40_4040, 0x20_2020, 0x80_8080)
}

test "a pick survives a new light and new normal colors, until it's unpicked" {
  var design = design_with_pick()
  design.make(:derive("dusk", Light { tint: Color(0x00_00FF), saturation: 100 }))
  design.make(:set_part("hair", tones(0x55_5555, 0x33_3333, 0x99_9999)))
  expect design.calculate("dusk").parts["hair"] == tones(0x55, 0x12_3456, 0x99)

  design.make(:unpick(hair_shadow))
  expect design.calculate("dusk").parts["hair"] == tones(0x55, 0x33, 0x99)
}

test "removing a part or a lighting removes its picks" {
  var design = design_with_pick()
  design.make(each(Edit.remove_part("hair"), Edit.remove_lighting("dusk")))
  expect design.picks.is_empty()
}

test "an edit has to name what the design has" {
  var design = design_with_pick()
  change = each(
    Edit.remove_part("cape"),
    Edit.remove_lighting("night"),
    Edit.copy_lighting("night", "dusk"),
    Edit.pick(Spot { ..hair_shadow, part: "cape" }, Color(1)),
    Edit.pick(Spot { ..hair_shadow, lighting: "night" }, Color(1)),
    Edit.unpick(Spot { ..hair_shadow, tone: :base }),
  )
  expect design.make(change) fails Rejection { code: :missing, .. }
}

test "the normal lighting can't be derived, picked in or removed" {
  var design = design_with_pick()
  change = each(
    Edit.derive("normal", red_light),
    Edit.remove_lighting("normal"),
    Edit.pick(Spot { ..hair_shadow, lighting: "normal" }, Color(1)),
  )
  expect design.make(change) fails Rejection { code: :usage, .. }
}

test "a full design takes nothing new, but what it has can still be changed" {
  var design = design_with_pick()
  for i in 1..200 { design.make(:set_part("part{i}", tones(1, 2, 3))) }
  for i in 2..100 { design.make(:derive("light{i}", red_light)) }
  for i in 1..10_000 {
    spot = Spot { lighting: "light{2 + i / 199}", part: "part{1 + i % 199}", tone: :base }
    design.make(:pick(spot, Color(1)))
  }

  expect design.make(:set_part("cape", tones(1, 2, 3))) fails Rejection { code: :full, .. }
  expect design.make(:derive("night", red_light)) fails Rejection { code: :full, .. }
  expect design.make(:pick(Spot { ..hair_shadow, tone: :base }, Color(1))) fails Rejection {
    code: :full,
    ..,
  }

  design.make(:set_part("hair", tones(1, 2, 3)))
  design.make(:derive("dusk", light.neutral))
  design.make(:pick(hair_shadow, Color(9)))
  expect design.calculate("dusk").parts["hair"] == tones(1, 9, 3)
}

test "a mark has one spelling, and goes when either of its parts does" {
  var design = design_with_pick()
  design.make(:set_part("skin", tones(1, 2, 3)))
  design.make(:mark(Mark.between("skin", "hair") else panic("they differ")))
  design.make(:mark(Mark.between("hair", "skin") else panic("they differ")))
  expect design.marks == [Mark { first: "hair", second: "skin" }]

  design.make(:remove_part(each("hair", "skin")))
  expect design.marks.is_empty()
}

test "a design with 2,000 marks takes no more, but one that it has can be repeated" {
  var design = Design()
  for i in 0..50 {
    design.make(:set_part("a{i}", tones(1, 2, 3)))
    design.make(:set_part("b{i}", tones(4, 5, 6)))
  }

  for i in 0..2_000 {
    design.make(:mark(Mark { first: "a{i / 50}", second: "b{i % 50}" }))
  }

  expect design.make(:mark(Mark { first: "a0", second: "a1" })) fails Rejection { code: :full, .. }
  expect design.make(:mark(Mark { first: "a0", second: "b0" })) succeeds
}

test "what's shared counts toward no limit, and an exception does" {
  var shared = design_with_pick(), design = Design()
  shared.make(:set_part("skin", tones(1, 2, 3)))
  for i in 0..200 { design.make(:set_part("part{i}", tones(1, 2, 3)), shared) }
  for i in 1..100 { design.make(:derive("light{i}", red_light), shared) }
  expect Outfit { own: design, shared }.calculate("dusk").parts.size == 202

  change = each(Edit.set_part("hair", tones(1, 2, 3)), Edit.derive("dusk", red_light))
  expect design.make(change, shared) fails Rejection { code: :full, .. }
}

test "with 100 lightings, a copy can only go to one of them" {
  var design = design_with_pick(), shared = Design()
  shared.make(:derive("night", red_light))
  for i in 2..100 { design.make(:derive("light{i}", light.neutral)) }

  before = copy design
  change = Edit.copy_lighting("dusk", each("roof", "night"))
  expect design.make(change, shared) fails Rejection { code: :full, .. }
  expect design == before

  design.make(:copy_lighting("dusk", "light2"), shared)
  expect design.calculate("light2") == design.calculate("dusk")
}

test "a copy needs room for all the picks that it adds, and for no others" {
  var design = design_with_pick()
  design.make(:copy_lighting("dusk", "roof"))
  design.make(:derive("roof", light.neutral))
  design.make(:pick(Spot { ..hair_shadow, tone: :base }, Color(9)))
  for i in 0..199 { design.make(:set_part("part{i}", tones(1, 2, 3))) }
  for i in 0..51 { design.make(:derive("light{i}", light.neutral)) }
  for i in 3..9_999 {
    spot = Spot { lighting: "light{i / 199}", part: "part{i % 199}", tone: :base }
    design.make(:pick(spot, Color(1)))
  }

  // There's room for one of dusk's two picks, and only roof has the other.
  before = copy design
  for to in ["pier", "light0"] {
    expect design.make(:copy_lighting("dusk", to)) fails Rejection { code: :full, .. }
    expect design == before
  }

  design.make(:copy_lighting("dusk", "roof"))
  expect design.picks.size == 10_000
  expect design.calculate("roof") == design.calculate("dusk")
  expect design.make(:copy_lighting("dusk", "roof")) succeeds
  expect design.make(:copy_lighting("normal", "noon")) succeeds
}

// A slow, plain model of the studio, written from README.md and NOTES.md. It uses none of the
// server's code. It's given well-formed requests, mistyped commands, lines that have run together
// and blank lines, and returns the whole reply that the server should give, or just the code of a
// refusal.

pub const tones: List<Text> = ["base", "shadow", "highlight"]

data Refused { code: Text }

fn refuse_if(is_wrong: Bool, code: Str) {
  if is_wrong { fail Refused { code } }
}

fn list(rows: [Text], heading: Str = "") -> Text {
  (["LIST {rows.size} {heading}".trim_end()] + rows).join("\n")
}

// ## Colors

type Colors = Map<(Text, Text), Text>  // codes, by part and tone

fn channels(code: Str) -> List<Int> {
  [1, 3, 5].map(at => code[at..at + 2].parse_digits(16) else panic("a color is #RRGGBB"))
}

fn nearest(top: Int, bottom: Int) -> Int { (F64(top) / F64(bottom)).round().to_int_clamped(0, 999) }

fn lit(code: Str, tint: Str, saturation: Int) -> Text {
  (own, filter) = (channels(code), channels(tint))
  gray = nearest(299 * own[0] + 587 * own[1] + 114 * own[2], 1000)
  values =
    [0, 1, 2].map(i => nearest((100 * gray + (own[i] - gray) * saturation) * filter[i], 100 * 255))
  "#{values.map(value => value.hex(2).upper_ascii()).join("")}"
}

fn part_names(colors: Colors) -> List<Text> {
  colors.keys().filter(key => key.1 == "base").map(key => key.0)
}

fn codes(colors: Colors, part: Str) -> Text { tones.map(tone => colors[(part, tone)]).join(" ") }

fn show(colors: Colors, heading: Str) -> Text {
  list(part_names(colors).map(part => "{part} {codes(colors, part)}"), heading)
}

// ## Drafts

data Sheet {
  normal: Colors = Map(),
  lights: Map<Text, (Text, Int)> = Map.of_pairs([("normal", ("#FFFFFF", 100))]),
  picks: Map<(Text, Text, Text), Text> = Map(),
  marks: List<(Text, Text)> = [],
}

// `star` is the sheet of the character's approved `*`, or an empty one.
fn Sheet.all_lights(self, star: Sheet) -> List<Text> {
  star.lights.keys() + @lights.keys().filter(name => not star.lights.has(name))
}

fn Sheet.colors(self, lighting: Str, star: Sheet) -> Colors {
  (tint, saturation) = @lights.get(lighting) else star.lights[lighting]
  var colors = Colors()
  if not star.normal.is_empty() and star.lights.has(lighting) {
    colors = star.colors(lighting, Sheet {})
  } else {
    for key, code in star.normal { colors[key] = lit(code, tint, saturation) }
  }

  for (part, tone), code in @normal {
    colors[(part, tone)] = @picks.get((lighting, part, tone)) else lit(code, tint, saturation)
  }

  colors
}

fn Sheet.has_part(self, part: Str) -> Bool { @normal.has((part, "base")) }

fn is_marked(sheet: Sheet, a: Str, b: Str) -> Bool {
  sheet.marks.has((a, b)) or sheet.marks.has((b, a))
}

fn Sheet.change(edit self, words: [Text], star: Sheet) {
  refuse_if(words[1] == "normal", "usage")
  is_stars = match words {
    ["UNPART", part] | ["PICK" | "UNPICK", _, part, ..] =>
      star.has_part(part) and not @has_part(part)
    ["UNDERIVE", lighting] => star.lights.has(lighting) and not @lights.has(lighting)
    ["UNDISTINCT", a, b] => is_marked(star, a, b) and not is_marked(self, a, b)
    else => false
  }

  refuse_if(is_stars, "shared")
  match words {
    ["PART", part, _, _, _] => for i, tone in tones { @normal[(part, tone)] = words[2 + i] }
    ["UNPART", part] => {
      refuse_if(not @has_part(part), "missing")
      @normal.retain((key, _) => key.0 != part)
      @picks.retain((key, _) => key.1 != part)
      @marks.retain(pair => star.has_part(part) or (pair.0 != part and pair.1 != part))
    }
    ["DERIVE", "dusk"] => @lights["dusk"] = ("#F0B496", 90)
    ["DERIVE", "night"] => @lights["night"] = ("#6478B4", 60)
    ["DERIVE", lighting, tint, percent] =>
      @lights[lighting] = (tint, percent.to_int() else panic("a saturation is a number"))
    ["UNDERIVE", lighting] => {
      refuse_if(not @lights.has(lighting), "missing")
      @lights.retain((key, _) => key != lighting)
      @picks.retain((key, _) => star.lights.has(lighting) or key.0 != lighting)
    }
    ["PICK", lighting, part, tone, code] => {
      refuse_if(not @all_lights(star).has(lighting) or not @has_part(part), "missing")
      @picks[(lighting, part, tone)] = code
    }
    ["UNPICK", lighting, part, tone] => {
      refuse_if(not @picks.has((lighting, part, tone)), "missing")
      @picks.retain((key, _) => key != (lighting, part, tone))
    }
    ["DISTINCT", a, b] => {
      for part in [a, b] {
        refuse_if(not @has_part(part) and not star.has_part(part), "missing")
      }

      @marks.push_unique(if a < b { (a, b) } else { (b, a) })
    }
    ["UNDISTINCT", a, b] => {
      refuse_if(not is_marked(self, a, b), "missing")
      @marks.retain(pair => pair != (a, b) and pair != (b, a))
    }
    else => panic("the model has no such request")
  }
}

// A copy is the DERIVE and PICK lines of `from`, retyped with the other name, apart from any that
// would replace a pick.
fn Sheet.retype(edit self, from: Text, to: Text, star: Sheet) {
  refuse_if(to == "normal" or to == from, "usage")
  refuse_if(not @all_lights(star).has(from), "missing")
  (tint, saturation) = if @lights.has(from) { @lights[from] } else { star.lights[from] }
  @change(["DERIVE", to, tint, "{saturation}"], star)
  for (lighting, part, tone), code in copy @picks {
    if lighting == from and not @picks.has((to, part, tone)) {
      @change(["PICK", to, part, tone, code], star)
    }
  }
}

fn Sheet.preview(self, lighting: Str, star: Sheet) -> Text {
  refuse_if(not @all_lights(star).has(lighting), "missing")
  var colors = @colors(lighting, star)
  for (its, part, tone) in @picks.keys() + star.picks.keys().filter(key => not @has_part(key.1)) {
    if its == lighting { colors[(part, tone)].add("*") }
  }

  show(colors, "")
}

fn Sheet.review(self) -> Text {
  derived = @lights.keys()[1..].map(name => "DERIVE {name} {@lights[name].0} {@lights[name].1}")
  list(
    part_names(@normal).map(part => "PART {part} {codes(@normal, part)}")
      + derived
      + @picks.map((spot, code) => "PICK {spot.0} {spot.1} {spot.2} {code}")
      + @marks.map(pair => "DISTINCT {pair.0} {pair.1}")
  )
}

fn Sheet.sorted_review(self) -> Text { @review().lines().sorted().join("\n") }

fn Sheet.conflicts(self, reserved: Map<Text, Text>, star: Sheet) -> List<Text> {
  var rows = List<Text>()
  for lighting in @all_lights(star) {
    colors = @colors(lighting, star)
    for (part, tone), code in colors {
      if reserved.get(code) is some(purpose) {
        rows.push("{lighting} {code} {part} {tone} is {purpose}")
      }
    }

    for (a, b) in star.marks + @marks.filter(pair => not star.marks.has(pair)) {
      if not colors.has((a, "base")) or not colors.has((b, "base")) { continue }
      for tone in tones {
        code = colors[(a, tone)]
        for its in tones.filter(its => colors[(b, its)] == code) {
          rows.push("{lighting} {code} {a} {tone} equals {b} {its}")
        }
      }
    }
  }

  rows
}

// ## The studio

// A shot has its own copy of each character's colors. A look is "character costume".
data Painted { version: Int, colors: Colors }

data Cut {
  lighting: Text,
  looks: Map<Text, Text>,
  stage: Text = "planned",
  painted: Map<Text, Painted> = Map(),
}

// What one connection has selected, and whether another has since changed that draft.
data Desk {
  episode: Text? = none,
  cut: Text? = none,
  character: Text? = none,
  look: Text? = none,
  is_stale: Bool = false,
}

const painter_verbs: List<Text> = [
  "HELP", "QUIT", "EPISODES", "EPISODE", "SHOTS", "SHOT", "CHARACTERS", "CHARACTER", "OPEN",
  "FINISH", "COLOR", "WHICH", "PALETTE", "CHANGES", "OUTDATED", "PALETTES", "NEWEST", "RESERVED",
]

const designer_verbs: List<Text> = [
  "RESERVE", "UNRESERVE", "PLAN", "UNPLAN", "REOPEN", "RETAKE", "DRAFTS", "DRAFT", "PART", "UNPART",
  "DERIVE", "UNDERIVE", "PICK", "UNPICK", "DISTINCT", "UNDISTINCT", "PREVIEW", "REVIEW", "CHECK",
  "IMPACT", "APPROVE", "DISCARD", "LEAVE", "COPY",
]

const edit_verbs: List<Text> = [
  "PART", "UNPART", "DERIVE", "UNDERIVE", "COPY", "PICK", "UNPICK", "DISTINCT", "UNDISTINCT",
]

fn has_right_words(words: [Text]) -> Bool {
  count = words.size - 1
  match words[0] {
    "EPISODE" | "SHOT" | "CHARACTER" | "WHICH" | "UNRESERVE" | "UNPART" | "UNDERIVE" | "PREVIEW" =>
      count == 1
    "OUTDATED" | "RESERVE" | "UNPLAN" | "REOPEN" | "RETAKE" | "DRAFT" => count == 2
    "COPY" | "DISTINCT" | "UNDISTINCT" => count == 2
    "NEWEST" | "UNPICK" => count == 3
    "PART" | "PICK" => count == 4
    "COLOR" => count == 1 or count == 2
    "DERIVE" => count == 1 or (count == 3 and words[2].starts_with("#"))
    "PLAN" => count >= 5 and count % 2 == 1
    else => count == 0
  }
}

pub type Studio {
  reserved: Map<Text, Text> = Map.of_pairs([("#000000", "outline"), ("#FFFFFF", "transparency")]),
  ever_approved: Set<Text> = Set(),
  drafts: Map<Text, Sheet> = Map(),
  approved: Map<Text, Sheet> = Map(),
  newest: Map<(Text, Text), Painted> = Map(),  // by look and lighting
  cuts: Map<(Text, Text), Cut> = Map(),
  desk: Desk = Desk {},  // that of the connection that's being answered
  other_desks: Map<Text, Desk> = Map(),
}

pub fn Studio.new() -> Studio { Studio {} }

// A connection is a painter's if its name starts with "painter".
pub fn Studio.answer(edit self, connection: Str, request: Str) -> Text {
  words: List<Text> = request.words().map(word => "{word}")
  verb = words.first() else return "ERR unknown"
  if connection.starts_with("painter") and designer_verbs.has(verb) { return "ERR denied" }
  @desk = @other_desks.swap_remove(connection) else Desk {}
  reply = @run(words) catch refused {
    if refused.code is "unknown" | "usage" { @desk.look = none }
    if edit_verbs.has(verb) and refused.code != "stale" { @desk.look = none }
    "ERR {refused.code}"
  }

  @other_desks[connection] = @desk
  reply
}

// A restart loses the connections, and nothing else.
pub fn Studio.restart(edit self) { @other_desks.clear() }

fn Studio.run(edit self, words: [Text]) -> Text {
  refuse_if(not painter_verbs.has(words[0]) and not designer_verbs.has(words[0]), "unknown")
  match words {
    ["EPISODE", ..] | ["EPISODES", _, ..] => @desk = Desk {
      ..@desk,
      episode: none,
      cut: none,
      character: none,
    }
    ["SHOT", ..] | ["SHOTS", _, ..] => @desk = Desk { ..@desk, cut: none, character: none }
    ["CHARACTER", ..] | ["CHARACTERS", _, ..] => @desk.character = none
    else => {}
  }

  refuse_if(not has_right_words(words), "usage")
  match words {
    ["RESERVED"] => return list(@reserved.map((code, purpose) => "{code} {purpose}"))
    ["RESERVE", code, purpose] => {
      refuse_if(@ever_approved.has(code), "conflict")
      @reserved[code] = purpose
    }
    ["UNRESERVE", code] => {
      refuse_if(not @reserved.has(code), "missing")
      @reserved.retain((key, _) => key != code)
    }
    ["PALETTES"] => return list(@newest.map((key, it) => "{key.0} {key.1} v{it.version}").sorted())
    ["NEWEST", character, costume, lighting] => {
      it = @newest_of("{character} {costume}", lighting)
      return show(it.colors, "{character} {costume} {lighting} v{it.version}")
    }
    ["OUTDATED", character, costume] => return @outdated("{character} {costume}")
    ["PLAN", episode, name, lighting, ..] => @plan((episode, name), lighting, words[4..])
    ["UNPLAN", episode, name] => {
      refuse_if(@cut((episode, name)).stage != "planned", "stage")
      @cuts.swap_remove((episode, name))
    }
    ["REOPEN", episode, name] => {
      refuse_if(@cut((episode, name)).stage != "finished", "stage")
      @cuts[(episode, name)].stage = "open"
    }
    ["RETAKE", episode, name] => {
      cut = @cut((episode, name))
      refuse_if(cut.stage != "finished", "stage")
      @cuts[(episode, name)] = Cut { lighting: cut.lighting, looks: cut.looks }
    }
    ["DRAFTS"] => return list(@drafts.keys().sorted())
    ["DRAFT", character, costume] => {
      look = "{character} {costume}"
      if not @drafts.has(look) { @drafts[look] = @approved.get(look) else Sheet {} }
      @desk = Desk { ..@desk, look, is_stale: false }
      is_same = @drafts[look].sorted_review() == (@approved.get(look) else Sheet {}).sorted_review()
      return if is_same { "OK drafting {look}" } else { "OK drafting {look} resumed" }
    }
    ["EPISODES" | "EPISODE" | "SHOTS" | "SHOT", ..] => return @browse(words)
    ["CHARACTERS" | "CHARACTER" | "OPEN" | "FINISH", ..] => return @in_shot(words)
    ["COLOR" | "WHICH" | "PALETTE" | "CHANGES", ..] => return @look_up(words)
    else => return @in_draft(words)
  }

  "OK"
}

fn Studio.in_draft(edit self, words: [Text]) -> Text {
  look = copy @desk.look else fail Refused { code: "mode" }
  refuse_if(@desk.is_stale and words[0] != "LEAVE", "stale")
  star = @star_for(look)
  match words {
    ["LEAVE"] => @desk.look = none
    ["PREVIEW", lighting] => return @drafts[look].preview(lighting, star)
    ["REVIEW"] => return @drafts[look].review()
    ["CHECK"] => return list(@check(look))
    ["IMPACT"] => {
      var trial = copy self
      return trial.approve(look, "trial")
    }
    ["APPROVE"] => return @approve(look, "approved")
    ["DISCARD"] => @end_draft(look)
    ["COPY", from, to] => {
      @drafts[look].retype(from, to, star)
      @make_stale(look)
      shown = [from, to].map(name => @drafts[look].preview(name, star).replace("*", ""))
      reply = if star.lights.has(to) { "OK exception" } else { "OK" }
      return if shown[0] == shown[1] { reply } else { "{reply} differs" }
    }
    else => {
      is_shared_light = words[1] != "normal" and star.lights.has(words[1])
      if words[0] == "UNDERIVE" and not is_shared_light {
        refuse_if(@newest.has((look, words[1])), "conflict")
      }

      @drafts[look].change(words, star)
      @make_stale(look)
      if words[0] == "PART" and star.has_part(words[1]) { return "OK exception" }
      if words[0] == "DERIVE" and is_shared_light { return "OK exception" }
    }
  }

  "OK"
}

fn Studio.end_draft(edit self, look: Str) {
  @drafts.swap_remove(look)
  @desk.look = none
  @make_stale(look)
}

fn Studio.make_stale(edit self, look: Str) {
  for _, edit desk in @other_desks {
    if desk.look == look { desk.is_stale = true }
  }
}

fn character_of(look: Str) -> Text { look.cut(' ').0 }

fn costume_of(look: Str) -> Text { look.cut(' ').1 else panic("a look is two words") }

fn Studio.star_for(self, look: Str) -> Sheet {
  if costume_of(look) == "*" {
    Sheet {}
  } else {
    @approved.get("{character_of(look)} *") else Sheet {}
  }
}

// The approved looks that are recalculated along with this one.
fn Studio.family(self, look: Str) -> List<Text> {
  @approved.keys().sorted().filter(other => other == look or "{character_of(other)} *" == look)
}

fn Studio.check(self, look: Str) -> List<Text> {
  if costume_of(look) != "*" { return @drafts[look].conflicts(@reserved, @star_for(look)) }

  var trial = copy self, needs = Set<Text>(), losses = Set<Text>()
  trial.approved[look] = @drafts[look]
  for sheets in [@approved, @drafts] {
    for other, sheet in sheets {
      if other == look or character_of(other) != character_of(look) { continue }
      for part in sheet.marks.flat_map(pair => [pair.0, pair.1]) {
        if sheet.has_part(part) or @drafts[look].has_part(part) { continue }
        needs.add("{costume_of(other)} needs {part}")
      }

      for (a, b) in @star_for(other).marks {
        lacking = [a, b].filter(part => not @drafts[look].has_part(part))
        if lacking.is_empty() or is_marked(sheet, a, b) { continue }
        if lacking.all(part => sheet.has_part(part)) {
          losses.add("{costume_of(other)} loses {a} {b}")
        }
      }
    }
  }

  needs.keys().sorted() + losses.keys().sorted() + trial.family(look).flat_map(other => {
    rows = trial.approved[other].conflicts(@reserved, trial.star_for(other))
    rows.map(row => "{costume_of(other)} {row}")
  })
}

fn Studio.approve(edit self, look: Str, label: Str) -> Text {
  refuse_if(@drafts[look].normal.is_empty(), "missing")
  refuse_if(not @check(look).is_empty(), "conflict")
  @approved[look] = @drafts[look]
  @end_draft(look)

  before = copy @newest
  is_star = costume_of(look) == "*"
  var heading = "{label}", exceptions = "", rows = List<Text>()
  for other in @family(look) {
    (sheet, star) = (@approved[other], @star_for(other))
    prefix = if is_star { "{costume_of(other)}/" } else { "" }
    for lighting in sheet.all_lights(star) {
      colors = sheet.colors(lighting, star)
      previous = before.get((other, lighting))
      if previous?.colors == colors { continue }
      version = (previous?.version else 0) + 1
      @newest[(other, lighting)] = Painted { version, colors }
      @ever_approved.extend(colors.values())
      heading.add(" {prefix}{lighting}:v{version}")
    }

    for part in part_names(star.normal) {
      if sheet.has_part(part) { exceptions.add(" {prefix}{part}") }
    }

    for lighting in star.lights.keys()[1..] {
      if sheet.lights.has(lighting) { exceptions.add(" {prefix}{lighting}") }
    }

    for id in @outdated_cuts(other, "finished") {
      cut = @cuts[id]
      (was, now) = (before[(other, cut.lighting)].colors, @newest[(other, cut.lighting)].colors)
      is_new = @wrong_colors(cut, other).any(key => was.get(key) != now.get(key))
      row = "{@describe_use(id, other)} {if is_new { "new" } else { "earlier" }}"
      rows.push(if is_star { "{row} {costume_of(other)}" } else { row })
    }
  }

  if is_star and exceptions != "" { heading.add(" except{exceptions}") }
  list(rows.sorted(), heading)
}

fn Studio.newest_of(self, look: Str, lighting: Str) -> Painted {
  @newest.get((look, lighting)) else fail Refused { code: "missing" }
}

// ## Shots

fn Studio.cut(self, id: (Text, Text)) -> Cut { @cuts.get(id) else fail Refused { code: "missing" } }

fn Studio.plan(edit self, id: (Text, Text), lighting: Str, cast: [Text]) {
  var cut = Cut { lighting, looks: Map() }
  for pair in cast.chunks(2) { cut.looks[pair[0]] = pair.join(" ") }
  if @cuts.get(id) is some(earlier) and earlier.stage != "planned" {
    refuse_if(earlier.stage == "finished" or earlier.lighting != lighting, "stage")
    refuse_if(earlier.looks.values().any(look => not cut.looks.values().has(look)), "stage")
    cut = @opened(Cut { ..cut, painted: earlier.painted })
  }

  @cuts[id] = cut
}

fn Studio.opened(self, cut: Cut) -> Cut {
  var opened = Cut { ..cut, stage: "open" }
  for _, look in cut.looks {
    if not cut.painted.has(look) { opened.painted[look] = @newest_of(look, cut.lighting) }
  }

  opened
}

// The parts and tones that a shot has in a color that isn't the newest.
fn Studio.wrong_colors(self, cut: Cut, look: Str) -> List<(Text, Text)> {
  colors = cut.painted.get(look)?.colors else return []
  colors.keys().filter(key => @newest[(look, cut.lighting)].colors.get(key) != colors[key])
}

fn Studio.outdated_cuts(self, look: Str, stage: Str) -> List<(Text, Text)> {
  @cuts.keys().sorted().filter(id => {
    @cuts[id].stage == stage and not @wrong_colors(@cuts[id], look).is_empty()
  })
}

fn Studio.describe_use(self, id: (Text, Text), look: Str) -> Text {
  "{id.0} {id.1} {@cuts[id].lighting} v{@cuts[id].painted[look].version}"
}

fn Studio.outdated(self, look: Str) -> Text {
  refuse_if(not @approved.has(look), "missing")
  list(["open", "finished"].flat_map(stage => {
    @outdated_cuts(look, stage).map(id => "{@describe_use(id, look)} {stage}")
  }))
}

fn Cut.describe(self, look: Str) -> Text {
  "{look} {@lighting} {@painted.get(look).map(it => "v{it.version}") else "-"}"
}

// ## Selections and lookups

fn chosen(choice: Text?) -> Text { choice else fail Refused { code: "select" } }

fn Studio.browse(edit self, words: [Text]) -> Text {
  ids = @cuts.keys().sorted()
  match words {
    ["EPISODES"] => list(Set.of(ids.map(id => id.0)).keys())
    ["EPISODE", episode] => {
      refuse_if(not ids.any(id => id.0 == episode), "missing")
      @desk.episode = episode
      "OK {episode}"
    }
    ["SHOT", name] => {
      cut = @cut((chosen(@desk.episode), name))
      @desk.cut = name
      "OK {name} {cut.stage} {cut.lighting}"
    }
    else => {
      episode = chosen(@desk.episode)
      in_episode = ids.filter(id => id.0 == episode)
      list(in_episode.map(id => "{id.1} {@cuts[id].stage} {@cuts[id].lighting}"))
    }
  }
}

fn Studio.in_shot(edit self, words: [Text]) -> Text {
  id = (chosen(@desk.episode), chosen(@desk.cut))
  cut = @cut(id)
  match words {
    ["CHARACTERS"] => list(cut.looks.values().map(look => cut.describe(look)))
    ["CHARACTER", character] => {
      refuse_if(not cut.looks.has(character), "missing")
      @desk.character = character
      "OK {cut.describe(cut.looks[character])}"
    }
    ["OPEN"] => {
      refuse_if(cut.stage == "finished", "stage")
      @cuts[id] = @opened(cut)
      "OK"
    }
    else => {
      refuse_if(cut.stage == "planned", "stage")
      @cuts[id].stage = "finished"
      changed = cut.looks.keys().filter(who => not @wrong_colors(cut, cut.looks[who]).is_empty())
      if changed.is_empty() { "OK" } else { "OK outdated {changed.join(" ")}" }
    }
  }
}

fn Studio.look_up(self, words: [Text]) -> Text {
  cut = @cut((chosen(@desk.episode), chosen(@desk.cut)))
  look = cut.looks.get(chosen(@desk.character)) else fail Refused { code: "missing" }
  colors = cut.painted.get(look)?.colors else fail Refused { code: "stage" }
  refuse_if(words[0] == "COLOR" and not colors.has((words[1], "base")), "missing")
  match words {
    ["COLOR", part] => "OK {codes(colors, part)}"
    ["COLOR", part, tone] => "OK {colors[(part, tone)]}"
    ["WHICH", code] => list(
      colors.keys().filter(key => colors[key] == code).map(key => "{key.0} {key.1}"),
      @reserved.get(code) else "",
    )
    ["PALETTE"] => show(colors, cut.describe(look))
    else => list(@wrong_colors(cut, look).map(key => {
      now = @newest[(look, cut.lighting)].colors.get(key) else "removed"
      "{key.0} {key.1} {colors[key]} {now}"
    }))
  }
}

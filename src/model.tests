// A slow, plain model of the studio, which uses none of the server's code. Each of its methods
// returns the reply that the server should give, or just the code of a refusal.
//
// It has one character, and its lights only mask channels, so that colors often collide.

pub const tones: List<Text> = ["base", "shadow", "highlight"]

type Colors = Map<(Text, Text), Int>  // by part and tone

data Sheet {
  normal: Colors = Map(),
  masks: Map<Text, Int> = Map.of_pairs([("normal", 0xFF_FFFF)]),
  picks: Map<(Text, Text, Text), Int> = Map(),
  distinct_parts: Set<(Text, Text)> = Set(),
}

// A shot has its own copy of its colors.
data Cut { costume: Text, lighting: Text, stage: Text = "planned", colors: Colors = Map() }

pub type Studio {
  reserved: Set<Int> = Set.of([0x00_0000, 0xFF_FFFF]),
  ever_approved: Set<Int> = Set(),
  drafts: Map<Text, Sheet> = Map(),
  approved: Map<Text, Sheet> = Map(),
  cuts: Map<Text, Cut> = Map(),
}

pub fn Studio.new() -> Studio { Studio {} }

pub fn code(color: Int) -> Text { "#{color.hex(6).upper_ascii()}" }

fn Sheet.colors(self, lighting: Str) -> Colors {
  var colors = Colors()
  for (part, tone), color in @normal {
    colors[(part, tone)] = @picks.get((lighting, part, tone)) else (color & @masks[lighting])
  }

  colors
}

fn Sheet.has_part(self, part: Str) -> Bool { @normal.has((part, "base")) }

fn Studio.draft(edit self, costume: Str) -> edit Sheet {
  @drafts.get_or_insert(costume, @approved.get(costume) else Sheet {})
}

pub fn Studio.part(edit self, costume: Str, part: Str, colors: [Int]) -> Text {
  for i, tone in tones { @draft(costume).normal[(part, tone)] = colors[i] }
  "OK"
}

pub fn Studio.unpart(edit self, costume: Str, part: Str) -> Text {
  edit sheet = @draft(costume)
  if not sheet.has_part(part) { return "missing" }
  sheet.normal.retain((key, _) => key.0 != part)
  sheet.picks.retain((key, _) => key.1 != part)
  sheet.distinct_parts.retain(pair => pair.0 != part and pair.1 != part)
  "OK"
}

pub fn Studio.derive(edit self, costume: Str, lighting: Str, mask: Int) -> Text {
  @draft(costume).masks[lighting] = mask
  "OK"
}

pub fn Studio.pick(edit self, costume: Str, spot: (Text, Text, Text), color: Int) -> Text {
  edit sheet = @draft(costume)
  if not sheet.masks.has(spot.0) or not sheet.has_part(spot.1) { return "missing" }
  sheet.picks[spot] = color
  "OK"
}

pub fn Studio.mark(edit self, costume: Str, a: Str, b: Str) -> Text {
  edit sheet = @draft(costume)
  if a == b { return "usage" }
  if not sheet.has_part(a) or not sheet.has_part(b) { return "missing" }
  sheet.distinct_parts.add((a, b))
  "OK"
}

pub fn Studio.discard(edit self, costume: Str) -> Text {
  @drafts.swap_remove(costume)
  "OK"
}

// An approval's reply is given as "LIST" and the names of the shots.
pub fn Studio.approve(edit self, costume: Str) -> Text {
  sheet = copy @draft(costume)
  if sheet.normal.is_empty() { return "missing" }
  palettes = sheet.masks.keys().map(lighting => sheet.colors(lighting))
  for colors in palettes {
    for (part, _), color in colors {
      if @reserved.has(color) { return "conflict" }
      for (other, _), its in colors {
        if color == its and sheet.distinct_parts.has((part, other)) { return "conflict" }
      }
    }
  }

  for colors in palettes { @ever_approved.extend(colors.values()) }
  @approved[costume] = sheet
  @drafts.swap_remove(costume)

  var reply = "LIST"
  for name in @cuts.keys().sorted() {
    cut = @cuts[name]
    if cut.stage == "finished" and cut.costume == costume and @is_outdated(cut) {
      reply.add(" {name}")
    }
  }

  reply
}

fn Studio.is_outdated(self, cut: Cut) -> Bool {
  newest = @approved[cut.costume].colors(cut.lighting)
  cut.colors.any((key, color) => newest.get(key) != color)
}

pub fn Studio.reserve(edit self, color: Int) -> Text {
  if @ever_approved.has(color) { return "conflict" }
  @reserved.add(color)
  "OK"
}

pub fn Studio.plan(edit self, name: Str, costume: Str, lighting: Str) -> Text {
  if @cuts.get(name) is some(cut) and cut.stage != "planned" {
    is_same = cut.stage == "open" and cut.costume == costume and cut.lighting == lighting
    return if is_same { "OK" } else { "stage" }
  }

  @cuts[name] = Cut { costume, lighting }
  "OK"
}

pub fn Studio.open(edit self, name: Str) -> Text {
  edit cut = @cuts[name]
  if cut.stage == "finished" { return "stage" }
  if cut.stage == "open" { return "OK" }
  sheet = @approved.get(cut.costume) else return "missing"
  if not sheet.masks.has(cut.lighting) { return "missing" }
  cut.colors = sheet.colors(cut.lighting)
  cut.stage = "open"
  "OK"
}

pub fn Studio.finish(edit self, name: Str) -> Text {
  if @cuts[name].stage == "planned" { return "stage" }
  @cuts[name].stage = "finished"
  if @is_outdated(@cuts[name]) { "OK outdated aoi" } else { "OK" }
}

pub fn Studio.retake(edit self, name: Str) -> Text {
  if @cuts[name].stage != "finished" { return "stage" }
  @cuts[name].stage = "planned"
  "OK"
}

pub fn Studio.color(self, name: Str, part: Str) -> Text {
  cut = @cuts[name]
  if cut.stage == "planned" { return "stage" }
  codes = tones.filter_map(tone => cut.colors.get((part, tone)).map(color => code(color)))
  if codes.is_empty() { "missing" } else { "OK {codes.join(" ")}" }
}

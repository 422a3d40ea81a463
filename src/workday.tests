// Makes up a day's requests at the studio, and plays them. There are few names and colors, and some
// lights only mask a channel, so that requests often meet and colors often collide.
import random
import ./main { restart, send, with_server }
import ./model

const episodes: List<Text> = ["1", "10"]
const cuts: List<Text> = ["001", "002"]
const characters: List<Text> = ["aoi", "ren"]
const costumes: List<Text> = ["uniform", "uniform", "uniform", "yukata"]
const parts: List<Text> = ["hair", "skin", "eyes"]
const derived: List<Text> = ["dusk", "dusk", "night"]
const lightings: List<Text> = ["normal", "dusk", "dusk", "night"]
const tints: List<Text> = ["#FFFFFF", "#FFFF00", "#00FFFF", "#FF00FF", "#C08040"]
const saturations: List<Text> = ["100", "100", "0", "35"]

const paints: List<Text> = [
  "#111111", "#111122", "#221111", "#334455", "#667788", "#99AABB", "#000044", "#FE8001",
]

type Dice { rng: random.Rng }

fn Dice.pick(edit self, choices: [Text]) -> Text { choices[@rng.below(choices.size)] }

fn Dice.look(edit self) -> Text { "{@pick(characters)} {@pick(costumes)}" }

fn Dice.shot(edit self) -> Text { "{@pick(episodes)} {@pick(cuts)}" }

fn Dice.spot(edit self) -> Text { "{@pick(derived)} {@pick(parts)} {@pick(model.tones)}" }

fn Dice.pair(edit self) -> Text { @pick(["hair skin", "skin hair", "eyes hair", "skin eyes"]) }

fn Dice.part(edit self) -> Text {
  "PART {@pick(parts)} {@pick(paints)} {@pick(paints)} {@pick(paints)}"
}

fn Dice.cast(edit self) -> Text {
  (aoi, ren) = ("aoi {@pick(costumes)}", "ren {@pick(costumes)}")
  @pick([aoi, ren, "{aoi} {ren}", "{ren} {aoi}"])
}

fn Dice.in_draft(edit self) -> Text {
  match @rng.below(22) {
    0..=2 => @part()
    3 => "UNPART {@pick(parts)}"
    4 => "DERIVE {@pick(derived)}"
    5 | 6 => "DERIVE {@pick(derived)} {@pick(tints)} {@pick(saturations)}"
    7 => "UNDERIVE {@pick(derived)}"
    8..=10 => "PICK {@spot()} {@pick(paints)}"
    11 | 12 => "UNPICK {@spot()}"
    13 => "DISTINCT {@pair()}"
    14 | 15 => "UNDISTINCT {@pair()}"
    16 => "PREVIEW {@pick(lightings)}"
    17 | 18 => "COPY {@pick(lightings)} {@pick(lightings + ["roof"])}"
    else => @pick(["REVIEW", "CHECK", "IMPACT"])
  }
}

fn Dice.lookup(edit self) -> Text {
  match @rng.below(6) {
    0 => "COLOR {@pick(parts)}"
    1 => "COLOR {@pick(parts)} {@pick(model.tones)}"
    2 | 3 => "WHICH {@pick(paints)}"
    else => @pick(["PALETTE", "CHANGES"])
  }
}

fn Dice.selection(edit self) -> List<Text> {
  ["EPISODE {@pick(episodes)}", "SHOT {@pick(cuts)}", "CHARACTER {@pick(characters)}"]
}

// Copies between lightings that may both have picks, which are often for the same tone.
fn Dice.copying(edit self) -> List<Text> {
  var lines: List<Text> = ["DRAFT {@look()}", "DERIVE night"]
  for _ in 0..3 {
    lines.push("PICK {@pick(derived)} hair {@pick(model.tones)} {@pick(paints)}")
  }

  lines + ["COPY {@pick(["dusk night", "night dusk", "dusk roof"])}", "REVIEW"]
}

// A few requests that someone might send together.
fn Dice.task(edit self) -> List<Text> {
  match @rng.below(26) {
    0..=4 => ["DRAFT {@look()}", @in_draft(), @in_draft(), @in_draft(), "APPROVE"]
    5 => ["DRAFT {@look()}", @in_draft()]
    6 | 7 => [@in_draft(), @pick(["APPROVE", "DISCARD", "LEAVE", "DRAFTS"])]
    8 => ["RESERVE {@pick(paints)} {@pick(["outline", "transparency"])}"]
    9 => ["UNRESERVE {@pick(paints)}", "RESERVED"]
    10 | 11 => ["PLAN {@shot()} {@pick(lightings)} {@cast()}"]
    12 => ["{@pick(["UNPLAN", "RETAKE", "RETAKE"])} {@shot()}"]
    13..=16 => @selection() + ["OPEN", @lookup()]
    17 | 18 => @selection() + ["FINISH", @lookup()]
    19 => [@selection()[@rng.below(3)], @lookup()]
    20 | 21 => [@lookup(), @lookup()]
    22 => [@pick(["EPISODES", "SHOTS", "CHARACTERS", "PALETTES"])]
    23 => ["REOPEN {@shot()}"]
    24 => @copying()
    else => ["OUTDATED {@look()}", "NEWEST {@look()} {@pick(lightings)}"]
  }
}

// Now and then, a line is blank, or has its first letter twice, or has lost its first space, or has
// a plural for a choice, or runs into a DRAFT. A PLAN doesn't, since that can read as a real plan.
fn Dice.typed(edit self, line: Str) -> Text {
  (verb, rest) = line.cut(' ')
  match @rng.below(60) {
    0 => ""
    1 => "{line[..1]}{line}"
    2 => "{verb}{rest else ""}"
    3 | 4 if verb is "DRAFT" | "EPISODE" | "SHOT" | "CHARACTER" => "{verb}S {rest else ""}"
    5 | 6 if verb != "PLAN" => "{line}DRAFT {@look()}"
    else => line
  }
}

// Any line after a task's DRAFT may end drafting mode, so the DRAFT is usually sent again.
// Otherwise few drafts would be approved.
fn Dice.resuming(edit self, lines: [Text]) -> List<Text> {
  var sent = List<Text>(), entered_at: Int? = none
  for at, line in lines {
    if line.starts_with("DRAFT ") { entered_at = at }
    if entered_at is some(entry) and at > entry + 1 and @rng.below(4) > 0 {
      sent.push(lines[entry])
    }

    sent.push(line)
  }

  sent
}

pub type Event = request(connection: Text, line: Text) | power_loss

const connections: List<Text> = ["designer", "designer2", "painter"]

fn sent_by(connection: Str, lines: [Text]) -> List<Event> {
  lines.map(line => Event.request(connection, line))
}

// One designer edits a draft that the other is in.
fn Dice.overlap(edit self) -> List<Event> {
  entry = "DRAFT {@look()}"
  sent_by("designer", [entry])
    + sent_by("designer2", [entry, @in_draft()])
    + sent_by("designer", [@typed(@in_draft())])
}

// Finishes a shot afresh, in any of the character's costumes.
fn Dice.repaint(edit self, character: Str) -> List<Text> {
  (episode, cut) = (@pick(episodes), @pick(cuts))
  plan = "PLAN {episode} {cut} {@pick(lightings)} {character} {@pick(["*", "uniform", "yukata"])}"
  ["EPISODE {episode}", "SHOT {cut}", "FINISH", "RETAKE {episode} {cut}", plan, "OPEN", "FINISH"]
}

// Edits to what a character's costumes share, and to a costume that relies on it.
fn Dice.sharing(edit self) -> List<Text> {
  (character, part) = (@pick(characters), @pick(parts))
  (star, costume) = ("DRAFT {character} *", "DRAFT {character} {@pick(costumes)}")
  ending = @pick(["APPROVE", "APPROVE", "IMPACT"])
  match @rng.below(10) {
    0 | 1 => [star, @part(), @in_draft(), "CHECK", ending]
    2 => [star, @in_draft(), @in_draft(), "CHECK", ending]
    3 => [star, "UNPART {part}", "CHECK", ending, "DISCARD"]
    4 => [costume, "UNPART {part}", "UNDERIVE {@pick(derived)}", @in_draft(), "REVIEW", ending]
    5 => [costume, "DISTINCT {@pair()}", "UNPART {part}", "PREVIEW {@pick(lightings)}", ending]
    6..=8 => @repaint(character) + [star, @part(), ending, "OUTDATED {character} *"]
    else => ["DRAFT {character} {@pick(["*", "(old)"])}", @part(), @in_draft(), ending]
  }
}

// Drops a part of a mark in `*`, which a costume may have its own of, or have marked itself.
fn Dice.unsharing(edit self) -> List<Text> {
  (character, pair) = (@pick(characters), @pair())
  (star, costume) = ("DRAFT {character} *", "DRAFT {character} {@pick(costumes)}")
  (a, b) = (pair.cut(' ').0, pair.cut(' ').1 else panic("a pair is two words"))
  shared: List<Text> = [
    star,
    "PART {a} #A01010 #A02020 #A03030",
    "PART {b} #10A010 #20A020 #30A030",
    "DISTINCT {pair}",
    "APPROVE",
  ]
  own: List<Text> = [
    costume,
    "PART {a} #1010A0 #2020A0 #3030A0",
    "{@pick(["DISTINCT", "UNDISTINCT"])} {pair}",
    @pick(["APPROVE", "LEAVE"]),
  ]
  shared + own + [star, "UNPART {a}", "CHECK", "APPROVE", "DISCARD"]
}

// On a day with no sharing, no character has a `*`.
pub fn events(seed: Int, has_sharing: Bool) -> List<Event> {
  var dice = Dice { rng: random.new(seed) }, day = List<Event>()
  for look in ["aoi uniform", "aoi yukata", "ren uniform"] {
    edits: List<Text> = ["PART hair #111111 #111122 #334455", "DERIVE dusk #FFFF00 100"]
    day.append(sent_by("designer", ["DRAFT {look}"] + edits + ["APPROVE"]))
  }

  for episode in episodes {
    day.append(sent_by("designer", cuts.map(cut => "PLAN {episode} {cut} dusk {dice.cast()}")))
  }

  for _ in 0..200 {
    lines = dice.task().map(line => dice.typed(line))
    day.append(sent_by(dice.pick(connections), dice.resuming(lines)))
    if has_sharing and dice.rng.below(4) == 0 {
      sharing = if dice.rng.below(12) == 0 { dice.unsharing() } else { dice.sharing() }
      day.append(sent_by(dice.pick(["designer", "designer2"]), dice.resuming(sharing)))
    }

    if dice.rng.below(40) == 0 { day.append(dice.overlap()) }
    if dice.rng.below(60) == 0 { day.push(:power_loss) }
  }

  // The day ends with a look at every shot's colors.
  for episode in episodes {
    for cut in cuts {
      palettes = characters.flat_map(character => ["CHARACTER {character}", "PALETTE"])
      day.append(sent_by("painter", ["EPISODE {episode}", "SHOT {cut}"] + palettes))
    }
  }

  day
}

// Plays a day on a new server. Returns the reply to each request, in order.
pub fn play(day: [Event]) -> List<Text> {
  var replies = List<Text>()
  with_server(() => {
    for event in day {
      match event {
        :request(connection, line) => replies.push(send(connection, line))
        :power_loss => restart()
      }
    }
  })

  replies
}

// Parses a line into a request.
import unicode
import ./color { Color, Purpose }
import ./design { Edit, Spot }
import ./light { Light, Percent }
import ./name { Look, Name }
import ./palette { Mark, Tone, Tones }
import ./rejection { Rejection }
import ./shot { Plan }
import ./staff { Role }
import ./state { ShotId }

const max_characters = 100  // in one shot

// A designer may also do all that a painter may.
pub table Verb | role: Role | arguments: Str {
  help         | :painter   | ""
  quit         | :painter   | ""
  episodes     | :painter   | ""
  episode      | :painter   | "episode"
  shots        | :painter   | ""
  shot         | :painter   | "shot"
  characters   | :painter   | ""
  character    | :painter   | "character"
  open         | :painter   | ""
  finish       | :painter   | ""
  color        | :painter   | "part [tone]"
  which        | :painter   | "color"
  palette      | :painter   | ""
  changes      | :painter   | ""
  outdated     | :painter   | "character costume"
  palettes     | :painter   | ""
  newest       | :painter   | "character costume lighting"
  reserved     | :painter   | ""
  reserve      | :designer  | "color outline|transparency"
  unreserve    | :designer  | "color"
  plan         | :designer  | "episode shot lighting character costume [character costume ...]"
  unplan       | :designer  | "episode shot"
  reopen       | :designer  | "episode shot"
  retake       | :designer  | "episode shot"
  drafts       | :designer  | ""
  draft        | :designer  | "character costume"
  part         | :designer  | "part base shadow highlight"
  unpart       | :designer  | "part"
  derive       | :designer  | "lighting [tint saturation]"
  underive     | :designer  | "lighting"
  copy         | :designer  | "from to"
  pick         | :designer  | "lighting part tone color"
  unpick       | :designer  | "lighting part tone"
  distinct     | :designer  | "part part"
  undistinct   | :designer  | "part part"
  preview      | :designer  | "lighting"
  review       | :designer  | ""
  check        | :designer  | ""
  impact       | :designer  | ""
  approve      | :designer  | ""
  discard      | :designer  | ""
  leave        | :designer  | ""
}

pub fn Verb.usage(self) -> Text { "{@name.upper_ascii()} {@arguments}".trim_end() }

pub fn Verb.is_allowed(self, role: Role) -> Bool { role is :designer or @role is :painter }

pub type Request = help | quit | ask(Question) | open | finish | designing(DesignRequest)

// The requests that anyone may make, and that only read what's saved.
pub type Question =
  | list_episodes
  | select_episode(Name)
  | list_shots
  | select_shot(Name)
  | list_characters
  | select_character(Name)
  | look_up(Lookup)
  | list_outdated(Look)
  | list_palettes
  | show_newest(look: Look, lighting: Name)
  | list_reserved

// The questions about the selected character in the selected shot.
pub type Lookup = color(part: Name, tone: Tone?) | which(Color) | palette | changes

// The requests that only a designer may make.
pub type DesignRequest =
  | reserve(Color, Purpose)
  | unreserve(Color)
  | plan(ShotId, Plan)
  | unplan(ShotId)
  | reopen(ShotId)
  | retake(ShotId)
  | list_drafts
  | enter_draft(Look)
  | in_draft(DraftRequest)

// The requests of drafting mode.
pub type DraftRequest =
  | change(Edit)
  | preview(lighting: Name)
  | review
  | check
  | impact
  | approve
  | discard
  | leave

// Returns the token from a connection's first line.
pub fn parse_login(line: [u8]) -> Text? {
  [verb, token] = unicode.words(try line.utf8())[..] else return none
  if fold(verb) == "login" { token } else { none }
}

// Splits a line into its verb and its arguments.
pub fn split(line: [u8]) -> (Verb, List<Text>) {
  var words = words_in(line)
  verb = Verb.from_name(words.first() else "")
    else fail Rejection(:unknown, "there's no such command, and HELP lists them")
  (verb, words.split_off(1))
}

pub fn has_words(line: [u8]) -> Bool { not words_in(line).is_empty() }

fn words_in(line: [u8]) -> List<Text> {
  unicode.words(line.utf8_lossy()).map(word => fold(word)).filter(word => word != "")
}

// Gives a word one spelling, whatever its case and width, and without any invisible characters.
fn fold(word: Str) -> Text { unicode.name_key(word.char_list().map(usual_form).join("")) }

// NFKC can't be used on every character, since it would make shot 12① the same as shot 121.
fn usual_form(c: Char) -> Text {
  if unicode.is_default_ignorable(c) { return "" }
  match c {
    // NFKC would put a space before each of these.
    '゛' => "\u{3099}"
    '゜' => "\u{309A}"
    '￣' => "¯"
    '\u{FF00}'..='\u{FFEF}' => unicode.nfkc("{c}")  // full-width and half-width forms
    '\u{3130}'..='\u{318F}' => unicode.nfkc("{c}")  // full-width Korean letters
    '\u{2E80}'..='\u{2FDF}' => unicode.nfkc("{c}")  // radicals, which look just like their kanji
    else => "{c}"
  }
}

// Whether this is the request that a lookup's or a selection's words ask for.
spec fn is_asked_for(request: Request, verb: Verb, arguments: [Text]) -> Bool {
  named = arguments.first().map(word => name.parse(word)) else none
  match verb {
    :episode => request is :ask(:select_episode(episode)) and named == episode
    :shot => request is :ask(:select_shot(shot)) and named == shot
    :character => request is :ask(:select_character(character)) and named == character
    :color => request is :ask(:look_up(:color(part, tone))) and named == part and match tone {
      some(chosen) => arguments.size == 2 and arguments[1] == chosen.name
      none => arguments.size == 1
    }
    :which => request is :ask(:look_up(:which(asked)))
      and arguments.size == 1
      and color.parse(arguments[0]) == asked
    :palette => request is :ask(:look_up(:palette))
    else => request is not :ask(:select_episode(_) | :select_shot(_) | :select_character(_))
  }
}

pub fn parse(verb: Verb, arguments: [Text]) -> Request {
  claim if succeeds { is_asked_for(result, verb, arguments) }
  claim if verb.arguments.is_empty() and not arguments.is_empty() {
    fails Rejection { code: :usage, .. }
  }

  match (verb, arguments) {
    (:help, []) => :help
    (:quit, []) => :quit
    (:episodes, []) => :ask(:list_episodes)
    (:episode, [episode]) => :ask(:select_episode(parse_name(episode)))
    (:shots, []) => :ask(:list_shots)
    (:shot, [shot]) => :ask(:select_shot(parse_name(shot)))
    (:characters, []) => :ask(:list_characters)
    (:character, [character]) => :ask(:select_character(parse_name(character)))
    (:open, []) => :open
    (:finish, []) => :finish
    (:color, [part]) => :ask(:look_up(:color(parse_name(part), none)))
    (:color, [part, tone]) => :ask(:look_up(:color(parse_name(part), parse_tone(tone))))
    (:which, [color]) => :ask(:look_up(:which(parse_color(color))))
    (:palette, []) => :ask(:look_up(:palette))
    (:changes, []) => :ask(:look_up(:changes))
    (:outdated, [character, costume]) => :ask(:list_outdated(parse_look(character, costume)))
    (:palettes, []) => :ask(:list_palettes)
    (:newest, [character, costume, lighting]) =>
      :ask(:show_newest(parse_look(character, costume), parse_name(lighting)))
    (:reserved, []) => :ask(:list_reserved)
    else => :designing(parse_designing(verb, arguments))
  }
}

fn parse_designing(verb: Verb, arguments: [Text]) -> DesignRequest {
  match (verb, arguments) {
    (:reserve, [color, purpose]) => :reserve(parse_color(color), parse_purpose(purpose))
    (:unreserve, [color]) => :unreserve(parse_color(color))
    (:plan, [episode, shot, lighting, _, _, ..]) =>
      :plan(parse_shot_id(episode, shot), parse_plan(lighting, arguments[3..]))
    (:unplan, [episode, shot]) => :unplan(parse_shot_id(episode, shot))
    (:reopen, [episode, shot]) => :reopen(parse_shot_id(episode, shot))
    (:retake, [episode, shot]) => :retake(parse_shot_id(episode, shot))
    (:drafts, []) => :list_drafts
    (:draft, [character, costume]) => :enter_draft(parse_look(character, costume))
    (:preview, [lighting]) => :in_draft(:preview(parse_name(lighting)))
    (:review, []) => :in_draft(:review)
    (:check, []) => :in_draft(:check)
    (:impact, []) => :in_draft(:impact)
    (:approve, []) => :in_draft(:approve)
    (:discard, []) => :in_draft(:discard)
    (:leave, []) => :in_draft(:leave)
    else => :in_draft(:change(parse_edit(verb, arguments)))
  }
}

fn parse_edit(verb: Verb, arguments: [Text]) -> Edit {
  match (verb, arguments) {
    (:part, [part, base, shadow, highlight]) => :set_part(parse_name(part), Tones {
      base: parse_color(base),
      shadow: parse_color(shadow),
      highlight: parse_color(highlight),
    })
    (:unpart, [part]) => :remove_part(parse_name(part))
    (:derive, [lighting]) => :derive(parse_name(lighting), parse_preset(lighting))
    (:derive, [lighting, tint, saturation]) =>
      :derive(parse_name(lighting), parse_light(tint, saturation))
    (:underive, [lighting]) => :remove_lighting(parse_name(lighting))
    (:copy, [from, to]) => :copy_lighting(parse_name(from), parse_name(to))
    (:pick, [lighting, part, tone, color]) =>
      :pick(parse_spot(lighting, part, tone), parse_color(color))
    (:unpick, [lighting, part, tone]) => :unpick(parse_spot(lighting, part, tone))
    (:distinct, [a, b]) => :mark(parse_mark(a, b))
    (:undistinct, [a, b]) => :unmark(parse_mark(a, b))
    else => fail Rejection(:usage, verb.usage())
  }
}

fn parse_name(word: Str) -> Name {
  name.parse(word)
    else fail Rejection(:usage, "a name is 1 to {name.max_size} bytes of printable UTF-8")
}

fn parse_look(character: Str, costume: Str) -> Look {
  Look { character: parse_name(character), costume: parse_name(costume) }
}

fn parse_shot_id(episode: Str, shot: Str) -> ShotId { (parse_name(episode), parse_name(shot)) }

fn parse_plan(lighting: Str, cast: [Text]) -> Plan {
  var costumes = Map<Name, Name>()
  for pair in cast.chunks(2) {
    [character, costume] = pair else fail Rejection(:usage, "each character needs a costume")
    look = parse_look(character, costume)
    if costumes.has(look.character) { fail Rejection(:usage, "{look.character} is named twice") }
    costumes[look.character] = look.costume
  }

  if costumes.size > max_characters {
    fail Rejection(:full, "a shot can have at most {max_characters} characters")
  }

  Plan { lighting: parse_name(lighting), costumes }
}

fn parse_spot(lighting: Str, part: Str, tone: Str) -> Spot {
  Spot { lighting: parse_name(lighting), part: parse_name(part), tone: parse_tone(tone) }
}

fn parse_mark(a: Str, b: Str) -> Mark {
  Mark.between(parse_name(a), parse_name(b)) else fail Rejection(:usage, "name two different parts")
}

fn parse_tone(word: Str) -> Tone {
  Tone.from_name(word) else fail Rejection(:usage, "a tone is base, shadow or highlight")
}

fn parse_preset(lighting: Str) -> Light {
  light.preset(lighting)
    else fail Rejection(:usage, "only dusk and night have a standard tint and saturation")
}

fn parse_light(tint: Str, saturation: Str) -> Light {
  if saturation.parse_digits(10) is some(number) and Percent.of(number) is some(percent) {
    return Light { tint: parse_color(tint), saturation: percent }
  }

  fail Rejection(:usage, "a saturation is from 0 to 100")
}

fn parse_color(word: Str) -> Color {
  color.parse(word) else fail Rejection(:usage, "a color is written #RRGGBB")
}

fn parse_purpose(word: Str) -> Purpose {
  Purpose.from_name(word) else fail Rejection(:usage, "a purpose is outline or transparency")
}

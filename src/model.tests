// Compares the whole program with a plain model, on generated dictionaries and examples. The model
// follows README.md and NOTES.md, thinks in left and right hands, and uses none of the program's
// code.
import server/scenarios { run_command }
import ./main

type Shape = flat | fist | hook
type Place = chest | ipsi | contra
type Move = tap | toward | away
type Face = question | sad | neutral
type Length = Int where 1 <= it <= 2000

data Entry { shape: Shape, place: Place, move: Move?, ms: Length?, other: Other, face: Face? }
type Other = unused | mirror | base(Base)
data Base { shape: Shape, place: Place?, move: Move? }

// It has an entry for each Gloss. The rest are its defaults.
data Dictionary { entries: [Entry; 3], ms: Length?, face: Face?, gaze: Place? }

table Gloss | text: Str {
  me        | "ME"
  house     | "HOUSE"
  bank      | "#BANK"
}

table Count | suffix: Str {
  usual     | ""
  one       | "/1h"
  two       | "/2h"
}

type Hand = left | right

// If the example has already given the name, it stands for the place that it was given then.
data Location { place: Place, name: Name? }
type Name = home | school

data Sign {
  gloss: Gloss,
  count: Count,
  is_weak: Bool,
  location: Location?,
  shape: Shape?,
  move: Move?,
  has_length: Bool,
}

type Signs = List<Sign> where it.size <= 4

// A step with no signs is a pause. The marks come before it. `ms` is what's written for a length.
data Step { signs: Signs, ms: Length?, marks: List<Mark> }
type Mark = swap | hold(Hand) | face(Face) | gaze(Location?)

// This is written where a length is needed, and none was drawn.
const spare_ms = 400

// What each row shows during one step, with the chart's marks.
data Column { start: Int, end: Int, rows: Map<Text, Text> }

type Model {
  dictionary: Dictionary,
  dominant: Hand,
  lead: Hand,
  held: List<Hand> = [],
  faces: List<Text> = [],
  gaze: Text? = none,
  names: Map<Name, Place> = Map(),
  text: Text = "",
  columns: List<Column> = [],
  conflicts: Int = 0,
  has_empty_hold: Bool = false,
}

fn option<T: Shown>(key: Str, value: T?) -> Text { value.map(given => "{key}{given}") else "" }

fn Dictionary.text(self) -> Text {
  var text = "shapes flat fist hook\nplaces chest ipsi/contra\n"
  for gloss in Gloss.all {
    entry = @entry(gloss)
    text.add("sign {gloss.text} shape={entry.shape} place={entry.place}")
    text.add(option(" move=", entry.move) + option(" face=", entry.face))
    text.add(option(" ms=", if @ms is none { @length(gloss) } else { entry.ms }))
    match entry.other {
      :unused => {}
      :mirror => text.add(" mirror")
      :base(base) => {
        text.add(" base-shape={base.shape}")
        text.add(option(" base-place=", base.place) + option(" base-move=", base.move))
      }
    }

    text.add("\n")
  }

  defaults = option(" ms=", @ms) + option(" face=", @face) + option(" gaze=", @gaze)
  if defaults != "" { text.add("default{defaults}\n") }
  text + "moves tap toward/away\nfaces question sad neutral\n"
}

fn Dictionary.entry(self, gloss: Gloss) -> Entry { @entries[Int(gloss)] }

fn Dictionary.length(self, gloss: Gloss) -> Length { @entry(gloss).ms else @ms else spare_ms }

fn opposite(hand: Hand) -> Hand {
  if hand == :left { :right } else { :left }
}

table reflected(name: Str) -> Str {
  "ipsi"   => "contra"
  "contra" => "ipsi"
  "toward" => "away"
  "away"   => "toward"
  else     => name
}

fn bare(caption: Str) -> Str {
  caption.trim_prefix("(").trim_suffix(")").trim_prefix("~").trim_prefix("=")
}

fn inherited(name: Str, is_reflected: Bool) -> Text {
  "({if is_reflected { reflected(name) } else { name }})"
}

// A mirror image doesn't keep a location's name.
fn mirrored(caption: Str) -> Text {
  "(~{reflected(bare(caption).cut('=').1 else bare(caption))})"
}

fn toggle<T: Equal + Copy>(edit items: List<T>, item: T) {
  from item

  if items.find(item) is some(at) { _ = items.remove(at) } else { items.push(item) }
}

// Each mark turns something on or off. If any holds or faces change, all of that kind are closed
// and opened again, which leaves what's shown at each moment the same.
fn Model.mark(edit self, marks: [Mark]) {
  var held = copy @held, faces = copy @faces
  if marks.has(:swap) {
    @lead = opposite(@lead)
    @text.add(" /swap")
  }

  for mark in marks {
    if mark is :hold(hand) { toggle(edit held, hand) }
    if mark is :face(face) { toggle(edit faces, "{face}") }
  }

  if held != @held {
    @text.add("}".repeat(@held.size))
    for hand in held {
      @text.add(if hand == @lead { ` {d` } else { ` {nd` })
    }
  }

  if faces != @faces {
    @text.add("]".repeat(@faces.size))
    for face in faces { @text.add(" [{face}") }
  }

  if marks.first_where(mark => mark is :gaze(_)) is some(:gaze(target)) {
    if @gaze is not none { @text.add(">") }
    @gaze = target.map(location => @locate(" <", location))
  }

  @held = held
  @faces = faces
}

// Writes the location, and returns how it's shown.
fn Model.locate(edit self, prefix: Str, location: Location) -> Text {
  @text.add(prefix)
  name = location.name else {
    @text.add("{location.place}")
    return "{location.place}"
  }

  place = @names.get(name) else location.place
  @names[name] = place
  @text.add("{name}")
  if place == location.place { @text.add("={place}") }
  "{name}={place}"
}

// Writes the sign, and returns the rows that it asks for.
fn Model.sign(edit self, sign: Sign, ms: Length?) -> Map<Text, Text> {
  (gloss, entry) = (sign.gloss.text, @dictionary.entry(sign.gloss))
  @text.add(gloss)
  location = sign.location.map(given => @locate("@", given))
  @text.add(option("/shape=", sign.shape))
  if sign.has_length { @text.add(option("/", ms)) }
  if sign.is_weak { @text.add("/nd") }
  @text.add(option("/move=", sign.move) + sign.count.suffix)

  hand = if sign.is_weak { opposite(@lead) } else { @lead }
  is_reflected = hand != @dominant
  shape = sign.shape.map(given => "{given}") else "({entry.shape})"
  place = location else inherited(entry.place.name, is_reflected)
  move = sign.move.map(given => "{given}")
    else entry.move.map(usual => inherited(usual.name, is_reflected))

  var rows = Map<Text, Text>()
  rows["{hand} sign"] = gloss
  rows["{hand} shape"] = shape
  rows["{hand} place"] = place
  if move is some(made) { rows["{hand} move"] = made }

  other = opposite(hand)
  if sign.count == :two or (sign.count == :usual and entry.other is :mirror) {
    rows["{other} sign"] = if sign.count == :two { "{gloss}" } else { "({gloss})" }
    rows["{other} shape"] = mirrored(shape)
    rows["{other} place"] = mirrored(place)
    if move is some(made) { rows["{other} move"] = mirrored(made) }
  } else if sign.count == :usual and entry.other is :base(base) {
    rows["{other} sign"] = "({gloss})"
    rows["{other} shape"] = "({base.shape})"
    rows["{other} place"] = base.place.map(own => inherited(own.name, is_reflected)) else place
    if base.move is some(own) { rows["{other} move"] = inherited(own.name, is_reflected) }
  }

  rows
}

fn Model.step(edit self, step: Step) {
  @mark(step.marks)
  signs = step.signs
  written_ms = if signs.is_empty() and @dictionary.ms is none {
    some(step.ms else spare_ms)
  } else if signs.is_empty() or signs.any(sign => sign.has_length) {
    step.ms
  } else {
    none
  }

  length = written_ms
    else signs.map(sign => @dictionary.length(sign.gloss)).max()
    else @dictionary.ms
    else panic("a pause has a length")
  var rows = Map<Text, Text>()
  rows["length"] = if written_ms is none { "({length})" } else { "{length}" }
  if (@gaze else @dictionary.gaze.map(usual => "({usual})")) is some(gaze) { rows["gaze"] = gaze }
  if signs.is_empty() {
    @text.add(" _" + option("/", written_ms))
  } else {
    rows["gloss"] = signs.map(sign => sign.gloss.text).join(" & ")
  }

  var faces = copy @faces
  for face in signs.filter_map(sign => @dictionary.entry(sign.gloss).face) {
    if not faces.has("{face}") { faces.push_unique("({face})") }
  }

  if faces.is_empty() and @dictionary.face is some(usual) { faces.push("({usual})") }
  if not faces.is_empty() { rows["face"] = faces.join(" & ") }

  for hand in @held {
    for row in ["{hand} sign", "{hand} shape", "{hand} place"] {
      if @columns.last() is some(last) and last.rows.get(row) is some(before) {
        rows[row] = "(={bare(before)})"
      } else {
        @has_empty_hold = true
      }
    }
  }

  var not_made = List<Text>()
  for i, sign in signs {
    @text.add(if i == 0 { " " } else { " & " })
    wanted = @sign(sign, step.ms)
    if Hand.all.any(
      hand => wanted.has("{hand} sign") and (@held.has(hand) or rows.has("{hand} sign"))
    ) {
      not_made.push(sign.gloss.text)
    } else {
      for row, caption in wanted { rows[row] = caption }
    }
  }

  if not not_made.is_empty() { rows["not made"] = not_made.join(" & ") }
  @conflicts += not_made.size
  start = @columns.last()?.end else 0
  @columns.push(Column { start, end: start + length, rows })
}

// What the CSV has at one moment. Two shapes at once would show up as both, joined by &.
fn csv_at(output: Str, moment: Int) -> Map<Text, Text> {
  var rows = Map<Text, Text>()
  for line in output.lines()[1..] {
    fields = line.split(',').list()
    [_, _, row, start, end, detail, origin, name] = fields else panic("eight fields")
    value = if name == "" { "{detail}" } else { "{name}={detail}" }
    if not (number(start) <= moment < number(end)) { continue }
    caption = match origin {
      "written" => "{value}"
      "dictionary" => "({value})"
      "mirrored" => "(~{value})"
      "held" => "(={value})"
      else => panic("an origin")
    }

    rows[row] = if rows.get(row) is some(other) { "{other} & {caption}" } else { caption }
  }

  rows
}

// Reads a chart as a person would, by looking down from each time on the ruler.
fn chart_columns(output: Str) -> List<Column> {
  var columns = List<Column>()
  for block in output.split_text("\nms ").list()[1..] {
    lines = "ms {block}".lines().map(line => "{line}")
    ruler = lines[0]
    times = ruler.words().list()[1..].map(number)
    for i in 1..times.size {
      edge = (ruler.find_bytes(" {times[i - 1]} ") else panic("it's on the ruler")) + 1
      var rows = Map<Text, Text>()
      for line in lines[1..] {
        if line.size <= edge + 1 { continue }
        opening = line.bytes[..edge + 1].find_last_where(b => b == '|' or b == '>') else continue
        caption = line[opening + 1..].cut('|').0.cut('>').0.trim_chars(ascii_set(" -"))
        if caption != "" { rows[line.cut_text("  ").0] = caption }
      }

      columns.push(Column { start: times[i - 1], end: times[i], rows })
    }
  }

  columns
}

fn number(text: Str) -> Int { text.to_int() else panic("a number") }

test "the chart and the CSV match the model" (
  dictionary: Dictionary,
  first: Step,
  rest: List<Step>,
  dominant: Hand,
  width: u8,
) with scenarios {
  var model = Model { dictionary, dominant, lead: dominant }
  model.step(first)
  for step in rest { model.step(step) }
  example = model.text
    + "}".repeat(model.held.size)
    + "]".repeat(model.faces.size)
    + if model.gaze is none { "" } else { ">" }

  scenarios.run(main.main, autostart: false, files: [("dict", dictionary.text())], () => {
    csv = run_command("dict --dominant {dominant} --format csv", input: example)
    for column in model.columns {
      expect csv_at(csv.stdout, column.start) == column.rows
      expect csv_at(csv.stdout, column.end - 1) == column.rows
    }

    expect csv_at(csv.stdout, model.columns[model.columns.size - 1].end).is_empty()
    expect csv.stderr.count(" needs the ") == model.conflicts
    expect csv.stderr.contains("no shape to hold") == model.has_empty_hold
    expect csv.exit_code == if model.conflicts > 0 or model.has_empty_hold { 1 } else { 0 }

    chart = run_command("dict --dominant {dominant} --width {Int(width) + 1}", input: example)
    expect chart_columns(chart.stdout) == model.columns
  })
}
